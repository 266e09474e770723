// Builds a run that tests some of what the earlier runs of a rotation left.
import ./cover
import ./form { Form, Job, Minutes, Pair }
import ./idle
import ./must_run
import ./refine
import ./regroup
import ./selection { Selection }
import ./terms {
  are_new_in, has_new_pairs, has_no_idle_job, is_acceptable, is_later_run, is_out_of_reach,
  is_permitted, is_tested, machine_time, no_change_tests_more, nothing_new_fits, tests_as_much,
}

pub type Outcome = found(Selection) | none_fits | cut_short

// `earlier` is the jobs of the runs so far, and `untested` is the pairs that they left.
pub fn find(
  form: Form,
  earlier: [Job],
  untested: [Pair],
  candidates: [Job],
  allowance: Minutes,
  steps: Size,
) -> Outcome {
  proved require every job in earlier { is_permitted(form, job) }
  proved require every job in candidates { is_permitted(form, job) }
  proved require every pair in untested { not is_tested(earlier, pair) }
  claim if result is :found(run) {
    is_later_run(form, earlier, run.jobs, allowance) and is_filled_up(form, earlier, run, allowance)
  }

  claim if result is :none_fits {
    every pair in untested { is_out_of_reach(form, pair, allowance) }
  }

  var starts: List<List<Job>> = [must_run.make_jobs(form, :most_pairs, earlier)]
  starts.push_unique(must_run.make_jobs(form, :least_time))
  var best: Selection? = none, most_pairs = 0
  for start in starts {
    invariant most_pairs >= 0
    invariant if best is some(run) {
      is_later_run(form, earlier, run.jobs, allowance)
        and is_filled_up(form, earlier, run, allowance)
    }

    if form.total_minutes(start) > allowance { continue }
    run = fill_up(form, earlier, start, candidates, allowance, steps)
    new_pairs = untested.count(pair => cover.any_tests(run.jobs, pair))
    if new_pairs > most_pairs { (best, most_pairs) = (run, new_pairs) }
  }

  if best is some(run) { return :found(run) }

  // A new pair may still fit if the must-runs are filled in or shared out in some other way.
  var steps_left = steps
  start = regroup.make_room(form, untested, allowance, edit steps_left)
    else return if steps_left == 0 { :cut_short } else { :none_fits }
  run = fill_up(form, earlier, start, candidates, allowance, steps)
  proof still_tests_a_new_pair(earlier, start, run.jobs)
  :found(run)
}

proof fn still_tests_a_new_pair(earlier: List<Job>, start: List<Job>, run: List<Job>) {
  require tests_as_much(earlier, run, start)
  require any pair: Pair { is_tested(start, pair) and not is_tested(earlier, pair) }
  claim any pair: Pair { is_tested(run, pair) and not is_tested(earlier, pair) }

  prove every pair: Pair {
    if is_tested(start, pair) and not is_tested(earlier, pair) { has_new_pairs(earlier, start, 1) }
  } by {
    prove are_new_in(earlier, start, [pair])
  }
}

spec fn is_filled_up(form: Form, earlier: [List<Size>], run: Selection, allowance: Int) -> Bool {
  run.was_cut_short
    or nothing_new_fits(form, earlier + run.jobs, allowance - machine_time(form, run.jobs))
}

// A job that's added can have the must-runs of one that only repeats an earlier run. That one is
// then dropped, and its time is spent again. Refining can also leave a job idle, free some time or
// give up a pair, so it all goes round until nothing changes.
fn fill_up(
  form: Form,
  earlier: [Job],
  start: [Job],
  candidates: [Job],
  allowance: Minutes,
  steps: Size,
) -> Selection {
  proved require every job in earlier { is_permitted(form, job) }
  proved require every job in candidates { is_permitted(form, job) }
  proved require is_acceptable(form, start) and machine_time(form, start) <= allowance
  claim is_acceptable(form, result.jobs) and machine_time(form, result.jobs) <= allowance
  claim has_no_idle_job(form, earlier, result.jobs)
    and is_filled_up(form, earlier, result, allowance)
  claim no_change_tests_more(form, earlier, result.jobs, allowance)
  claim tests_as_much(earlier, result.jobs, start)

  var jobs = copy start
  loop {
    run = selection.spend_the_rest(form, earlier, jobs, candidates, allowance, steps)
    jobs = copy run.jobs
    idle.drop_jobs(form, edit jobs, keep_for: :must_runs_or_new_pairs(earlier))
    if jobs != run.jobs { continue }
    jobs = refine.improved_run(form, earlier, jobs, allowance)
    if jobs == run.jobs { return run }
  }
}
