// Adds runs to the first one, until the maintainer has enough or another wouldn't help.
import ./cover
import ./form { Form, Job, Minutes, Pair }
import ./next_run
import ./selection { Selection }
import ./terms {
  are_later_runs, is_permitted, is_tested, is_usable, jobs_of, leaves_no_room, machine_time,
  must_runs_take_at_least, no_run_would_help,
}

pub data Rotation {
  runs: List<List<Job>>,
  // Every run's jobs, in order.
  jobs: List<Job>,
  // The search for some run, or for one more, ran out of steps.
  was_cut_short: Bool,
}

pub fn of_one(only: Selection) -> Rotation {
  claim result.runs == [only.jobs] and result.jobs == only.jobs == jobs_of(result.runs)
  claim result.was_cut_short == only.was_cut_short

  Rotation { runs: [only.jobs], jobs: only.jobs, was_cut_short: only.was_cut_short }
}

// A run depends only on those before it, so raising the most runs can't change it.
pub fn starting_with(
  form: Form,
  first: Selection,
  usable: [Pair],
  candidates: [Job],
  allowance: Minutes,
  steps: Size,
) -> Rotation {
  proved require every job in first.jobs { is_permitted(form, job) }
  proved require every job in candidates { is_permitted(form, job) }
  proved require every pair: Pair { usable.has(pair) == is_usable(form, pair) }
  proved require first.was_cut_short or leaves_no_room(form, [first.jobs], allowance)
  proved require first.was_cut_short
    or machine_time(form, first.jobs) <= allowance
    or must_runs_take_at_least(form, machine_time(form, first.jobs))
  claim 1 <= result.runs.size <= form.most_runs and result.runs[0] == first.jobs
  claim result.jobs == jobs_of(result.runs) and every job in result.jobs { is_permitted(form, job) }
  claim result.runs.size == 1 or machine_time(form, first.jobs) <= allowance
  claim are_later_runs(form, result.runs, allowance)
  claim result.was_cut_short
    or (not first.was_cut_short and leaves_no_room(form, result.runs, allowance))
  claim if result.runs.size < form.most_runs and not result.was_cut_short {
    no_run_would_help(form, result.jobs, allowance)
  }

  var rotation = of_one(first)
  if form.total_minutes(first.jobs) > allowance { return rotation }
  var untested = usable.filter(pair => not cover.any_tests(first.jobs, pair))
  while rotation.runs.size < form.most_runs and not untested.is_empty() {
    invariant every pair: Pair {
      untested.has(pair) == (is_usable(form, pair) and not is_tested(rotation.jobs, pair))
    }

    match next_run.find(form, rotation.jobs, untested, candidates, allowance, steps) {
      :found(run) => {
        rotation.add(run)
        untested.retain(pair => not cover.any_tests(run.jobs, pair))
      }
      :none_fits => return rotation
      :cut_short => return Rotation { ..rotation, was_cut_short: true }
    }
  }

  rotation
}

fn Rotation.add(edit self, run: Selection) {
  @runs.push(run.jobs)
  @jobs.extend(run.jobs)
  @was_cut_short = @was_cut_short or run.was_cut_short
}
