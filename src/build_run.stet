// What `--build` prints: one run as JSON, for a build server that has no terminal and knows only
// its build number.
import io
import json { Json }
import system
import ./answers { picks_by_name }
import ./export { ExportedJob, exported_run }
import ./json_lemmas { the_plans_run_is_safe }
import ./json_terms { reports_build_run }
import ./plan { Plan }
import ./summary

pub type BuildNumber = Int where 1 <= it <= 1_000_000_000_000

// `runs` is how many there are. The allowance and the must-runs that are left out go with the jobs,
// so that a script can tell when its run falls short.
pub data BuildRun {
  run: Int,
  runs: Int,
  minutes: Int,
  allowance_minutes: Int?,
  jobs: List<ExportedJob>,
  invalid_must_runs: List<Map<Text, Text>>,
}

BuildRun is Json

// Returns the exit code.
pub fn print(path: Path, build: BuildNumber) -> u8 {
  claim never uses files except [files.read]

  form = answers.decode(io.read(path)) catch e {
    return io.report(1, "build-matrix: can't read the answers in {path.display()}: {e}")
  }

  print_from_plan(Plan(form), build)
}

fn print_from_plan(plan: Plan, build: BuildNumber) -> u8 {
  claim before io.write_stdout(text) { reports_build_run(text, plan, build) }
  claim if result == 0 { io.write_stdout returned _ }

  if plan.jobs.is_empty() {
    why = summary.why_no_jobs(plan)
    return io.report(1, "build-matrix: there are no jobs. {system.unquoted_line(why)}")
  }

  io.print_error(summary.in_full(plan))
  io.write_stdout(encode(plan, build)) catch e {
    return io.report(1, "build-matrix: can't print the run: {e}")
  }

  0
}

pub fn encode(plan: Plan, build: BuildNumber) -> Text {
  claim reports_build_run(result, plan, build)

  at = (build - 1) % plan.runs.size
  printed = BuildRun {
    run: at + 1,
    runs: plan.runs.size,
    minutes: plan.form.total_minutes(plan.runs[at]),
    allowance_minutes: plan.form.allowance,
    jobs: exported_run(plan, at),
    invalid_must_runs: plan.invalid_must_runs.map(picks => picks_by_name(plan.form, picks)),
  }

  proof the_plans_run_is_safe(printed.jobs, plan, at)
  "{json.pretty(json.encode(printed))}\n"
}
