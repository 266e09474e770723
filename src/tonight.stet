// Prints one run for a build server, which has no terminal and knows only its build number.
import io
import system
import ./answers
import ./export { BuildNumber, reports_turn }
import ./plan { Plan }
import ./summary

// Returns the exit code.
pub fn print_run(path: Path, build: BuildNumber) -> u8 {
  claim never uses files except [files.read]

  form = answers.decode(io.read(path)) catch e {
    return io.report(1, "build-matrix: can't read the answers in {path.display()}: {e}")
  }

  print_turn(Plan(form), build)
}

fn print_turn(plan: Plan, build: BuildNumber) -> u8 {
  claim before io.write_stdout(text) { reports_turn(text, plan, build) }
  claim if result == 0 { io.write_stdout returned _ }

  if plan.jobs.is_empty() {
    why = summary.why_no_jobs(plan)
    return io.report(1, "build-matrix: there are no jobs. {system.unquoted_line(why)}")
  }

  io.print_error(summary.in_full(plan))
  io.write_stdout(export.encode_turn(plan, build)) catch e {
    return io.report(1, "build-matrix: can't print the run: {e}")
  }

  0
}
