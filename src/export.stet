// Writes the whole job list to a file as JSON, for a build system to read.
import io
import json { Json }
import ./answers { by_name, pair_by_name, picks_by_name }
import ./answers_file { AnswersFile }
import ./form { Choice, Job }
import ./json_lemmas { the_plans_list_is_safe }
import ./json_terms { describes, describes_all, has_runs, is_the_plans, reports_job_list }
import ./plan { Coverage, Plan }
import ./terms { jobs_of }

// Runs are counted from 1.
pub data ExportedJob { run: Int, values: Map<Text, Text>, minutes: Int, must_run: Bool }

// What the list leaves out goes with it, so that nobody takes a partial list for a full one.
pub data JobList {
  coverage: Coverage,
  minutes: Int,
  run_minutes: List<Int>,
  allowance_minutes: Int?,
  search_cut_short: Bool,
  jobs: List<ExportedJob>,
  off_values: List<Map<Text, Text>>,
  impossible_values: List<Map<Text, Text>>,
  untested_values: List<Map<Text, Text>>,
  untested_pairs: List<Map<Text, Text>>,
  invalid_must_runs: List<Map<Text, Text>>,
}

JobList is Json

pub fn encode(plan: Plan) -> Text {
  claim reports_job_list(result, plan)

  list = job_list(plan)
  proof the_plans_list_is_safe(list, plan)
  "{json.pretty(json.encode(list))}\n"
}

fn job_list(plan: Plan) -> JobList {
  claim is_the_plans(result, plan)

  JobList {
    coverage: plan.coverage(),
    minutes: plan.minutes,
    run_minutes: plan.run_minutes(),
    allowance_minutes: plan.form.allowance,
    search_cut_short: plan.was_cut_short,
    jobs: exported_jobs(plan),
    off_values: plan.off_values.map(choice => by_name(plan.form, [choice])),
    impossible_values: plan.impossible_values.map(choice => by_name(plan.form, [choice])),
    untested_values: plan.untested_values.map(choice => by_name(plan.form, [choice])),
    untested_pairs: plan.untested.map(pair => pair_by_name(plan.form, pair)),
    invalid_must_runs: plan.invalid_must_runs.map(picks => picks_by_name(plan.form, picks)),
  }
}

fn exported_jobs(plan: Plan) -> List<ExportedJob> {
  claim describes_all(result, plan.form, plan.jobs) and has_runs(result, plan.form, plan.runs)

  var jobs = List<ExportedJob>()
  for at in 0..plan.runs.size {
    invariant describes_all(jobs, plan.form, jobs_of(plan.runs[..at]))
    invariant has_runs(jobs, plan.form, plan.runs[..at])

    jobs.append(exported_run(plan, at))
  }

  jobs
}

pub fn exported_run(plan: Plan, at: Size) -> List<ExportedJob> {
  require at < plan.runs.size
  claim describes_all(result, plan.form, plan.runs[at])
    and every job in result { job.run == at + 1 }

  plan.runs[at].map(job => exported(plan, job, at + 1))
}

fn exported(plan: Plan, job: Job, run: Int) -> ExportedJob {
  claim describes(result, plan.form, job) and result.run == run

  choices = List.filled_by(job.size, dimension => Choice { dimension, value: job[dimension] })
  ExportedJob {
    run,
    values: by_name(plan.form, choices),
    minutes: plan.form.job_minutes(job),
    must_run: plan.is_must_run(job),
  }
}

pub data NotExported { reason: Text }

pub fn save(plan: Plan, out: Path, file: AnswersFile) {
  // All that's written is the plan's list, only to a file that isn't the answers, and only while
  // nothing else has changed those.
  claim before io.save(path, text, _) {
    path == out
      and reports_job_list(text, plan)
      and AnswersFile.would_be_replaced_by(file, out) returned false
      and last AnswersFile.is_changed_elsewhere(file) returned false
  }

  claim never uses files except [files.read, io.save]
  claim if succeeds { io.save returned _ }

  if plan.jobs.is_empty() { fail NotExported { reason: "there are no jobs." } }
  {
    if file.would_be_replaced_by(out) {
      fail NotExported { reason: "that file holds the answers. Name another with --out." }
    }

    text = encode(plan)
    if file.is_changed_elsewhere() {
      fail NotExported {
        reason: "something else has changed the answers file.\nQuit, and start the form again.",
      }
    }

    io.save(out, text)
  } catch io.Error(e) {
    fail NotExported { reason: "{e}" }
  }
}
