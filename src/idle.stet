// Drops the jobs that a run has no use for.
import ./cover
import ./form { Form, Job, Pair }
import ./must_run
import ./terms {
  are_all_needed, has_no_idle_job, is_acceptable, is_needed, is_tested, machine_time,
  tests_new_pair,
}

// What a job is kept for. A must-run counts if no other job of the run has it, and a pair counts if
// no job before it does, in this run or in the `earlier` ones.
pub type Purpose = must_runs | must_runs_or_new_pairs(earlier: [Job])

pub fn drop_jobs(form: Form, edit run: List<Job>, keep_for: Purpose) {
  proved require is_acceptable(form, run)
  claim is_acceptable(form, run) and machine_time(form, run) <= machine_time(form, old run)
  claim if keep_for is :must_runs { are_all_needed(form, run) }
  claim if keep_for is :must_runs_or_new_pairs(earlier) {
    has_no_idle_job(form, earlier, run) and keeps_new_pairs(earlier, old run, run)
  }

  while find_job(form, run, keep_for) is some(at) {
    invariant is_acceptable(form, run) and machine_time(form, run) <= machine_time(form, old run)

    _ = run.remove(at)
  }
}

spec fn keeps_new_pairs(earlier: [List<Size>], before: [List<Size>], after: [List<Size>]) -> Bool {
  every pair: Pair {
    if is_tested(before, pair) { is_tested(earlier, pair) or is_tested(after, pair) }
  }
}

fn find_job(form: Form, run: [Job], purpose: Purpose) -> Size? {
  claim if result is some(at) {
    at < run.size and not serves(form, run, at, purpose)
  } else {
    every at in 0..run.size { serves(form, run, at, purpose) }
  }

  for at, job in run {
    if has_own_must_run(form, run, at) { continue }
    if purpose is :must_runs_or_new_pairs(earlier) and cover.adds_pair(earlier + run[..at], job) {
      continue
    }

    return at
  }

  none
}

spec fn serves(form: Form, run: [List<Size>], at: Int, purpose: Purpose) -> Bool {
  is_needed(form, run, at)
    or (purpose is :must_runs_or_new_pairs(earlier)
      and 0 <= at < run.size
      and tests_new_pair(earlier + run[..at], run[at]))
}

fn has_own_must_run(form: Form, run: [Job], at: Size) -> Bool {
  require at < run.size
  claim result == is_needed(form, run, at)

  form.must_runs.any(picks => must_run.is_only_in(picks, run, at))
}
