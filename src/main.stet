// build-matrix [FILE] [--out JOBS | --build N]
//
// Shows the Build Matrix Request Form on the terminal until the user quits. The answers are saved
// in FILE as they change, and if FILE is already there, the form starts from it. With --build, it
// only prints that build's run.
import cli
import io
import screen_io { ScreenIo }
import tasks
import terminal
import extra/term_ui as ui
import ./answers
import ./answers_file { AnswersFile }
import ./app { App }
import ./build_run
import ./export
import ./form { Form }
import ./planner { Planner }
import ./view

// Only a save of the answers and an export can change a file.
claim never uses files except [files.read, AnswersFile.save, export.save]

// Turns a project's platforms and options into a small set of test jobs.
data Options {
  file: cli.File?,                // where the answers are kept (default: matrix.json)
  out: cli.File?,                 // where the job list is exported to (default: jobs.json)
  build: build_run.BuildNumber?,  // print this build's run as JSON, and show no form
} where build is none or out is none, "--build can't be used with --out"

Options is cli.Cli { file as "FILE", out as "-o --out JOBS", build as "--build N" }

// How long the program has to finish after a signal such as SIGTERM.
const time_to_stop = 5s
const save_retry_interval = 5s

// `last_tried` is the form that was last saved, or that last failed to be.
type State { app: App, file: AnswersFile, last_tried: Form }

fn autosave(edit state: State) {
  is_retry_due = state.app.save_problem is not none and ui.every("retry", save_retry_interval)
  if state.app.form == state.last_tried and not is_retry_due { return }
  state.last_tried = state.app.form
  state.app.save_problem = none
  state.file.save(state.app.form) catch e { state.app.save_problem = "{e}" }
}

fn run_view(edit state: State, out: Path) -> ui.Ending {
  options = ui.Options { redraw_on: Planner.notifier() }
  ui.run(edit state, options, (edit draft, edit provider) => with ui.View = edit provider {
    autosave(edit draft)
    plan = Planner.plan_for(draft.app.form)
    view.show(edit draft.app, plan, ready => export.save(ready, out, draft.file))
  })
}

// Takes over the terminal, runs the view until it ends, and then puts the terminal back.
fn run_on_screen(edit state: State, out: Path) -> ui.Ending {
  (ending, received) = terminal.full_screen(time_to_stop, screen => with ScreenIo = screen.io() {
    with Planner = planner.Desk.new() {
      tasks.cancel_when(() => run_view(edit state, out), () => planner.serve())
    }
  })

  // If a signal stopped the program, it exits by that signal once main has returned.
  if received is some(signal) { Signals.exit_with_signal(signal) }
  ending
}

fn main() -> u8 {
  options = cli.read<Options>("build-matrix") catch e { return cli.report(e) }
  path: Path = options.file?.path() else "matrix.json"
  if options.build is some(build) { return build_run.print(path, build) }
  out: Path = options.out?.path() else "jobs.json"
  (file, form) = answers_file.open(path) catch e {
    return io.report(1, "build-matrix: can't read the answers in {path.display()}: {e}")
  }

  var state = State {
    app: App(form, answers_name: path.display(), export_name: out.display()),
    file,
    last_tried: form,
  }

  ending = run_on_screen(edit state, out) catch e {
    return io.report(1, "build-matrix: can't use the terminal: {e}")
  }

  state.file.save(state.app.form) catch e {
    Console.print(answers.encode(state.app.form))
    return io.report(1, "build-matrix: can't save the answers, so they're printed above: {e}")
  }

  match ending {
    :quit => 0
    :interrupted => 130  // as a shell reports Ctrl-C
  }
}
