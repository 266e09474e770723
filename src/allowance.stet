// Chooses the jobs to keep when the full list takes too long.
import ./form { Form, Job, Minutes }
import ./must_run
import ./tally { Tally }
import ./terms { includes_must_runs, is_must_run_job, is_permitted, machine_time, minutes_for }

// Returns the must-run jobs, and as many of the candidates as fit beside them, the best value
// first.
pub fn fit(form: Form, candidates: [Job], allowance: Minutes) -> List<Job> {
  proved require every job in candidates { is_permitted(form, job) }
  claim every job in result { is_permitted(form, job) }
  claim includes_must_runs(form, result)
  claim machine_time(form, result) <= allowance
    or every job in result { is_must_run_job(form, job) }

  var jobs = must_run_jobs(form, allowance), tally = Tally.new(form)
  for job in jobs { tally.record(job) }
  while best_value(form, candidates, tally, allowance - form.total_minutes(jobs)) is some(job) {
    tally.record(job)
    jobs.push(job)
  }

  jobs
}

// Gives up testing new pairs in the must-run jobs only if they wouldn't fit otherwise.
fn must_run_jobs(form: Form, allowance: Minutes) -> List<Job> {
  useful = must_run.jobs(form, :most_pairs)
  if form.total_minutes(useful) <= allowance { return useful }
  quick = must_run.jobs(form, :least_time)
  if form.total_minutes(quick) < form.total_minutes(useful) { quick } else { useful }
}

// Returns the job that tests the most new pairs per minute, of those that test any and fit.
fn best_value(form: Form, candidates: [Job], tally: Tally, minutes_left: Int) -> Job? {
  claim if result is some(job) {
    candidates.has(job) and minutes_for(form, job) <= minutes_left
  }

  var best: Job? = none, best_rate = 0.0
  for job in candidates {
    minutes = form.job_minutes(job)
    if minutes > minutes_left { continue }
    rate = F64(tally.count_new_pairs(job)) / F64(minutes)
    if rate > best_rate { (best, best_rate) = (job, rate) }
  }

  best
}
