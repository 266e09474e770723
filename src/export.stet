// The job list as a JSON file, for a build system to read.
import io
import json { Json }
import ./answers { by_name }
import ./form { Choice, Job, choices_in }
import ./plan { Coverage, Plan }

data ExportedJob { values: Map<Text, Text>, minutes: Int, must_run: Bool }

// What the list leaves out goes with it, so that nobody takes a partial list for a full one.
data JobList {
  coverage: Coverage,
  minutes: Int,
  allowance_minutes: Int?,
  jobs: List<ExportedJob>,
  untested_pairs: List<Map<Text, Text>>,
  invalid_must_runs: List<Map<Text, Text>>,
}

JobList is Json

pub fn encode(plan: Plan) -> Text {
  list = JobList {
    coverage: plan.coverage(),
    minutes: plan.minutes,
    allowance_minutes: plan.form.allowance,
    jobs: plan.jobs.map(job => exported(plan, job)),
    untested_pairs: plan.untested.map(pair => by_name(plan.form, [pair.first, pair.second])),
    invalid_must_runs: plan.invalid_must_runs.map(picks => by_name(plan.form, choices_in(picks))),
  }

  "{json.pretty(json.encode(list))}\n"
}

fn exported(plan: Plan, job: Job) -> ExportedJob {
  choices = List.filled_by(job.size, dimension => Choice { dimension, value: job[dimension] })
  ExportedJob {
    values: by_name(plan.form, choices),
    minutes: plan.form.job_minutes(job),
    must_run: plan.is_must_run(job),
  }
}

pub data NotExported { reason: Text }

pub fn save(plan: Plan, out: Path, answers_path: Path) {
  if plan.jobs.is_empty() { fail NotExported { reason: "there are no jobs." } }
  {
    if io.is_same_file(out, answers_path) {
      fail NotExported { reason: "that file holds the answers. Name another with --out." }
    }

    io.save(out, encode(plan))
  } catch io.Error(e) {
    fail NotExported { reason: "{e}" }
  }
}
