// Why JSON that has the plan's jobs is safe to run.
import ./export { ExportedJob, JobList }
import ./json_terms {
  avoids_forbidden_pairs, describes_all, in_run, is_safe_run, is_safe_to_run, is_the_plans,
}
import ./plan { Plan }
import ./terms { is_acceptable, machine_time, minutes_for }

pub proof fn the_plans_list_is_safe(list: JobList, plan: Plan) {
  require is_the_plans(list, plan)
  claim is_safe_to_run(list, plan.form)

  prove avoids_forbidden_pairs(list.jobs, plan.form)
  prove list.jobs.map(job => job.minutes) == plan.jobs.map(job => minutes_for(plan.form, job))
  prove every at, minutes in list.run_minutes {
    is_safe_run(in_run(list.jobs, at + 1), minutes, list.run_minutes.size, plan.form)
  } by {
    the_plans_run_is_safe(in_run(list.jobs, at + 1), plan, at)
  }
}

pub proof fn the_plans_run_is_safe(jobs: [ExportedJob], plan: Plan, at: Int) {
  require 0 <= at < plan.runs.size and describes_all(jobs, plan.form, plan.runs[at])
  claim is_safe_run(jobs, machine_time(plan.form, plan.runs[at]), plan.runs.size, plan.form)

  prove avoids_forbidden_pairs(jobs, plan.form)
  prove is_acceptable(plan.form, plan.runs[at])
}
