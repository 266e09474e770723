// Chooses the jobs to keep when the full list takes too long.
import ./cover
import ./form { Form, Job, Minutes, Pair }
import ./idle
import ./must_run
import ./quickest
import ./regroup
import ./tally { Tally }
import ./terms {
  are_all_needed, is_acceptable, is_permitted, machine_time, minutes_for, must_runs_take_at_least,
  is_tested, is_usable, has_pair, no_candidate_fits, nothing_new_fits, pair_takes_over,
}

// How long a search for quicker jobs may go on. That's about half a second on a large form. It's a
// count and not a time, so that the same answers give the same list.
pub const search_steps: Size = 500_000

pub data Selection {
  jobs: List<Job>,
  // A search ran out of steps, so it may have missed something that fits.
  was_cut_short: Bool = false,
}

// Returns the must-run jobs, and other jobs that fit beside them. Must-run jobs that test many
// pairs can be so slow that quick ones leave time to test more, so both are tried.
pub fn fit(
  form: Form,
  candidates: [Job],
  allowance: Minutes,
  steps: Size = search_steps,
) -> Selection {
  proved require every job in candidates { is_permitted(form, job) }
  claim is_acceptable(form, result.jobs)
  claim if machine_time(form, result.jobs) > allowance { is_least_overrun(form, result) }
  claim no_candidate_fits(
    form,
    result.jobs,
    candidates,
    allowance - machine_time(form, result.jobs),
  )
  claim result.was_cut_short
    or nothing_new_fits(form, result.jobs, allowance - machine_time(form, result.jobs))

  // Neither start, if it fits, would have got more pairs tested.
  claim every start in [
    usual_start(form, allowance, steps).jobs,
    must_run.make_jobs(form, :least_time),
  ] {
    if machine_time(form, start) <= allowance {
      machine_time(form, result.jobs) <= allowance
        and cover.count_tested(form, result.jobs) >= cover.count_tested(
          form,
          spend_the_rest(form, [], start, candidates, allowance, steps).jobs,
        )
    }
  }

  required = usual_start(form, allowance, steps)
  if form.total_minutes(required.jobs) > allowance { return required }
  usual = spend_the_rest(form, [], required.jobs, candidates, allowance, steps)
  quick = must_run.make_jobs(form, :least_time)
  if quick == required.jobs or form.total_minutes(quick) > allowance { return usual }
  thrifty = spend_the_rest(form, [], quick, candidates, allowance, steps)
  if cover.count_tested(form, thrifty.jobs) > cover.count_tested(form, usual.jobs) {
    thrifty
  } else {
    usual
  }
}

// Adds as many of the candidates as fit, the best value first. Any time that's left goes to quick
// jobs for the pairs that are still untested. What the `earlier` runs' jobs test counts as tested.
pub fn spend_the_rest(
  form: Form,
  earlier: [Job],
  required: [Job],
  candidates: [Job],
  allowance: Minutes,
  steps: Size,
) -> Selection {
  proved require every job in candidates { is_permitted(form, job) }
  proved require every job in earlier { is_permitted(form, job) }
  proved require is_acceptable(form, required) and machine_time(form, required) <= allowance
  claim is_acceptable(form, result.jobs) and machine_time(form, result.jobs) <= allowance
  claim required.is_prefix_of(result.jobs)
  claim no_candidate_fits(
    form,
    earlier + result.jobs,
    candidates,
    allowance - machine_time(form, result.jobs),
  )
  claim result.was_cut_short
    or nothing_new_fits(form, earlier + result.jobs, allowance - machine_time(form, result.jobs))

  var jobs = copy required
  add_candidates(form, earlier, candidates, allowance, edit jobs)
  var steps_left = steps
  top_up(form, earlier, allowance, edit jobs, edit steps_left)
  Selection { jobs, was_cut_short: steps_left == 0 }
}

fn add_candidates(
  form: Form,
  earlier: [Job],
  candidates: [Job],
  allowance: Minutes,
  edit jobs: List<Job>,
) {
  proved require every job in earlier { is_permitted(form, job) }
  proved require every job in candidates { is_permitted(form, job) }
  proved require is_acceptable(form, jobs) and machine_time(form, jobs) <= allowance
  claim is_acceptable(form, jobs) and machine_time(form, jobs) <= allowance
  claim (old jobs).is_prefix_of(jobs)
  claim no_candidate_fits(form, earlier + jobs, candidates, allowance - machine_time(form, jobs))

  var tally = Tally.new(form)
  for job in earlier + jobs { tally.record(job) }

  while best_value(form, candidates, tally, allowance - form.total_minutes(jobs)) is some(job) {
    invariant wants_the_untested(tally, form, earlier + jobs)

    tally.record(job)
    jobs.push(job)
  }
}

spec fn wants_the_untested(tally: Tally, form: Form, jobs: [List<Size>]) -> Bool {
  tally.is_for(form) and every pair: Pair {
    if is_usable(form, pair) { tally.wants(pair) or is_tested(jobs, pair) }
  }
}

// The candidates were built to test many pairs, so all of them can be too slow when other jobs fit.
fn top_up(
  form: Form,
  earlier: [Job],
  allowance: Minutes,
  edit jobs: List<Job>,
  edit steps_left: Size,
) {
  proved require is_acceptable(form, jobs) and machine_time(form, jobs) <= allowance
  claim is_acceptable(form, jobs) and machine_time(form, jobs) <= allowance
  claim (old jobs).is_prefix_of(jobs) and machine_time(form, jobs) >= machine_time(form, old jobs)
  claim steps_left == 0
    or nothing_new_fits(form, earlier + jobs, allowance - machine_time(form, jobs))

  var minutes_left = allowance - form.total_minutes(jobs)
  pairs = cover.all_pairs(form)
  for at, pair in pairs {
    invariant 0 <= minutes_left == allowance - machine_time(form, jobs)
    invariant machine_time(form, jobs) >= machine_time(form, old jobs)
    invariant steps_left == 0 or every done in pairs[..at] {
      is_tested(earlier, done) or is_tested(jobs, done) or pair_takes_over(form, done, minutes_left)
    }

    if steps_left == 0 or minutes_left < form.base_minutes { return }
    if cover.any_tests(earlier, pair) or cover.any_tests(jobs, pair) { continue }
    if quickest.job(form, form.picks_for(pair), minutes_left + 1, edit steps_left) is some(job) {
      minutes_left -= form.job_minutes(job)
      jobs.push(job)
    }
  }
}

spec fn is_least_overrun(form: Form, selection: Selection) -> Bool {
  are_all_needed(form, selection.jobs)
    and (selection.was_cut_short
      or must_runs_take_at_least(form, machine_time(form, selection.jobs)))
}

// Returns the must-run jobs that the usual list starts from. They give up testing new pairs only if
// they wouldn't fit otherwise.
fn usual_start(form: Form, allowance: Minutes, steps: Size) -> Selection {
  claim is_acceptable(form, result.jobs)
  claim if machine_time(form, result.jobs) > allowance { is_least_overrun(form, result) }

  useful = must_run.make_jobs(form, :most_pairs)
  if form.total_minutes(useful) <= allowance { return Selection { jobs: useful } }
  quick = must_run.make_jobs(form, :least_time)
  if form.total_minutes(quick) <= allowance { return Selection { jobs: quick } }

  var jobs = if form.total_minutes(quick) < form.total_minutes(useful) { quick } else { useful }
  var steps_left = steps
  regroup.improve(form, edit jobs, edit steps_left)
  idle.drop_jobs(form, edit jobs, keep_for: :must_runs)
  Selection { jobs, was_cut_short: steps_left == 0 }
}

// Returns the job that tests the most new pairs per minute, of those that test any and fit.
fn best_value(form: Form, candidates: [Job], tally: Tally, minutes_left: Int) -> Job? {
  claim if result is some(job) {
    candidates.has(job) and minutes_for(form, job) <= minutes_left
  } else {
    every job in candidates {
      minutes_for(form, job) > minutes_left
        or every pair: Pair { not (tally.wants(pair) and has_pair(job, pair)) }
    }
  }

  var best: Job? = none, best_rate = 0.0
  for job in candidates {
    minutes = form.job_minutes(job)
    if minutes > minutes_left { continue }
    new_pairs = tally.count_new_pairs(job)
    if new_pairs == 0 { continue }
    rate = F64(new_pairs) / F64(minutes)
    if best is none or rate > best_rate { (best, best_rate) = (job, rate) }
  }

  best
}
