// build-matrix
//
// Shows the Build Matrix Request Form on the terminal until the user quits.
import cli
import io
import screen_io { ScreenIo }
import tasks
import terminal
import extra/term_ui as ui
import ./app { App }
import ./form { Form }
import ./planner { Planner }
import ./view

// Turns a project's platforms and options into a small set of test jobs.
data Options is cli.Cli {}

// How long the program has to finish after a signal such as SIGTERM.
const time_to_stop = 5s

fn run_view(edit app: App) -> ui.Ending {
  options = ui.Options { redraw_on: Planner.notifier() }
  ui.run(edit app, options, (edit draft, edit provider) => with ui.View = edit provider {
    plan = Planner.plan_for(draft.form)
    view.show(edit draft, plan)
  })
}

// Takes over the terminal, runs the view until it ends, and then puts the terminal back.
fn run_on_screen(edit app: App) -> ui.Ending {
  (ending, received) = terminal.full_screen(time_to_stop, screen => with ScreenIo = screen.io() {
    with Planner = planner.Desk.new() {
      tasks.cancel_when(() => run_view(edit app), () => planner.serve())
    }
  })

  // If a signal stopped the program, it exits by that signal once main has returned.
  if received is some(signal) { Signals.exit_with_signal(signal) }
  ending
}

fn main() -> u8 {
  _ = cli.read<Options>("build-matrix") catch e { return cli.report(e) }
  var app = App { form: Form.new() }
  ending = run_on_screen(edit app) catch e {
    return io.report(1, "build-matrix: can't use the terminal: {e}")
  }

  match ending {
    :quit => 0
    :interrupted => 130  // as a shell reports Ctrl-C
  }
}
