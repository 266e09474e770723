// What the form has worked out: a summary, the jobs, and the pairs that they leave out.
import unicode
import extra/term_ui as ui
import extra/tui { Style }
import ./app { App }
import ./form { Dimension, Pair, max_minutes }
import ./plan { Plan }
import ./styles

pub fn status(plan: Frozen<Plan>?) {
  if plan is some(ready) { summary(ready.value) } else { ui.spinner(title: "Working out the jobs") }
}

fn summary(plan: Plan) {
  size = "{plan.jobs.size.with_noun("job", "jobs")}, {plan.minutes} min."
  usable = plan.usable.size.with_noun("usable pair", "usable pairs")
  match plan.coverage() {
    :too_few_dimensions =>
      ui.text("It takes at least two dimensions to make pairs.", style: styles.hint)
    :no_job_possible =>
      ui.text("No job is possible: every combination has a forbidden pair.", style: styles.bad)
    :full => ui.text("{size} Full coverage of {usable}.", style: styles.good)
    :partial => ui.text(
      "{size} Partial coverage: {plan.untested.size.with_commas()} of {usable} untested.",
      style: styles.caution,
    )
  }

  if plan.minutes_over_allowance() is some(over) {
    ui.text("The must-run jobs alone are {over} min over the allowance.", style: styles.bad)
  }

  if plan.was_cut_short {
    ui.text("The search was cut short, so there may be quicker jobs.", style: styles.caution)
  }

  if not plan.invalid_must_runs.is_empty() {
    count = plan.invalid_must_runs.size.with_noun("must-run is", "must-runs are")
    ui.text("{count} left out, because the forbidden pairs allow no such job.", style: styles.bad)
  }
}

pub fn jobs(edit app: App, plan: Plan) {
  if plan.jobs.is_empty() {
    return ui.text(
      if plan.coverage() is :partial {
        "No job on the list fits within the allowance."
      } else {
        "There are no jobs."
      }
    )
  }

  ui.with_size((columns, _) => {
    first = min(app.first_column, plan.form.dimensions.size - 1)
    shown = plan.form.dimensions[first..]
    header = row_start(plan, "Job", "Min", "")
    room = columns - header.size
    table_row(header, shown, room, styles.heading, at => shown[at].name)
    app.row = ui.list("jobs", plan.jobs.size, app.row, row => {
      job = plan.jobs[row]
      mark = if plan.is_must_run(job) { "*" } else { "" }
      start = row_start(plan, "{row + 1}", "{plan.form.job_minutes(job)}", mark)
      table_row(start, shown, room, Style {}, at => shown[at].values[job[first + at]].name)
    })

    if plan.jobs.any(job => plan.is_must_run(job)) {
      ui.label("* has a must-run", style: styles.hint)
    }

    if first > 0 and ui.is_pressed(:char('<'), help: "earlier columns") {
      app.first_column = first - 1
    }

    is_cut_off = shown.size > 1 and unicode.display_width(cells(shown, _ => "")) >= room
    if is_cut_off and ui.is_pressed(:char('>'), help: "later columns") {
      app.first_column = first + 1
    }
  })
}

// Lays out the part of a row that doesn't scroll sideways.
fn row_start(plan: Plan, number: Str, minutes: Str, mark: Str) -> Text {
  number_width = max("{plan.jobs.size}".size, 3)
  minutes_width = max("{plan.minutes}".size, 3)
  "{number.pad_start(number_width)}{mark.pad_end(1)} {minutes.pad_start(minutes_width)}  "
}

// Draws a row with a cell for each of the dimensions. If the first leaves no room for the scroll
// bar and an ellipsis, scrolling could never show all of it, so it's wrapped and shown alone.
fn table_row(start: Str, shown: [Dimension], room: Int, style: Style, cell: fn(Size) -> Text) {
  ui.row(() => {
    ui.label(start, style, width: :fixed(start.size))
    if column_width(shown[0]) + 2 > room {
      ui.text(cell(0), style, width: :fill)
    } else {
      ui.label(cells(shown, cell), style, width: :fill)
    }
  })
}

fn cells(shown: [Dimension], cell: fn(Size) -> Text) -> Text {
  List.filled_by(shown.size, at => unicode.pad_end(cell(at), column_width(shown[at]))).join("  ")
}

fn column_width(dimension: Dimension) -> Int {
  var width = unicode.display_width(dimension.name)
  for value in dimension.values { width = max(width, unicode.display_width(value.name)) }
  width
}

pub fn coverage(plan: Plan) {
  match plan.coverage() {
    :too_few_dimensions | :no_job_possible => return ui.text("There are no pairs to test.")
    :full => ui.text("Every usable pair is in a job.")
    :partial if plan.full_minutes > max_minutes =>
      ui.text("Clear the allowance to test every usable pair, in {plan.full_minutes} min.")
    :partial => ui.text("An allowance of {plan.full_minutes} min would test every usable pair.")
  }

  untested_rows = section_size(plan.untested)
  ui.scroll_list("pairs", untested_rows + section_size(plan.ruled_out), at => {
    if at < untested_rows {
      section_row(plan, "Untested within the allowance", plan.untested, at)
    } else {
      section_row(
        plan,
        "Not usable, because any job with one would have a forbidden pair",
        plan.ruled_out,
        at - untested_rows,
      )
    }
  })
}

// A section is a title and then its pairs, or nothing if it has no pairs.
fn section_size(pairs: [Pair]) -> Size {
  if pairs.is_empty() { 0 } else { pairs.size + 1 }
}

fn section_row(plan: Plan, title: Str, pairs: [Pair], row: Size) {
  if row == 0 {
    ui.text("\n{title} ({pairs.size.with_commas()})", style: styles.heading)
  } else {
    ui.text("    {plan.form.describe_pair(pairs[row - 1])}")
  }
}
