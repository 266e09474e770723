// What the form has worked out: a summary, the jobs, and the pairs that they leave out.
import unicode
import extra/term_ui as ui
import ./app { App }
import ./form { Dimension, Pair, max_minutes }
import ./plan { Plan }
import ./styles

pub fn status(plan: Frozen<Plan>?) {
  if plan is some(ready) { summary(ready.value) } else { ui.spinner(title: "Working out the jobs") }
}

fn summary(plan: Plan) {
  size = "{plan.jobs.size.with_noun("job", "jobs")}, {plan.minutes} min."
  usable = plan.usable.size.with_noun("usable pair", "usable pairs")
  match plan.coverage() {
    :too_few_dimensions =>
      ui.text("It takes at least two dimensions to make pairs.", style: styles.hint)
    :no_job_possible =>
      ui.text("No job is possible: every combination has a forbidden pair.", style: styles.bad)
    :full => ui.text("{size} Full coverage of {usable}.", style: styles.good)
    :partial => ui.text(
      "{size} Partial coverage: {plan.untested.size.with_commas()} of {usable} untested.",
      style: styles.caution,
    )
  }

  if plan.minutes_over_allowance() is some(over) {
    ui.text("The must-run jobs alone are {over} min over the allowance.", style: styles.bad)
  }

  if plan.was_cut_short {
    ui.text("The search was cut short, so there may be quicker jobs.", style: styles.caution)
  }

  if not plan.invalid_must_runs.is_empty() {
    count = plan.invalid_must_runs.size.with_noun("must-run is", "must-runs are")
    ui.text("{count} left out, because the forbidden pairs allow no such job.", style: styles.bad)
  }
}

pub fn jobs(edit app: App, plan: Plan) {
  if plan.jobs.is_empty() {
    return ui.text(
      if plan.coverage() is :partial {
        "No job on the list fits within the allowance."
      } else {
        "There are no jobs."
      }
    )
  }

  ui.with_size((columns, _) => {
    first = min(app.first_column, plan.form.dimensions.size - 1)
    header = table_line(plan, first, "Job", "Min", "", at => plan.form.dimensions[at].name)
    ui.label(header, style: styles.heading)
    app.row = ui.list("jobs", plan.jobs.size, app.row, at => {
      job = plan.jobs[at]
      minutes = "{plan.form.job_minutes(job)}"
      mark = if plan.is_must_run(job) { "*" } else { "" }
      ui.label(table_line(plan, first, "{at + 1}", minutes, mark, dimension => {
        plan.form.dimensions[dimension].values[job[dimension]].name
      }))
    })

    if plan.jobs.any(job => plan.is_must_run(job)) {
      ui.label("* has a must-run", style: styles.hint)
    }

    if first > 0 and ui.is_pressed(:char('<'), help: "earlier columns") {
      app.first_column = first - 1
    }

    is_cut_off = unicode.display_width(header) >= columns and first + 1 < plan.form.dimensions.size
    if is_cut_off and ui.is_pressed(:char('>'), help: "later columns") {
      app.first_column = first + 1
    }
  })
}

// Lays out a line of the jobs table, with a cell for each dimension from `first` on.
fn table_line(
  plan: Plan,
  first: Size,
  number: Str,
  minutes: Str,
  mark: Str,
  cell: fn(Size) -> Text,
) -> Text {
  number_width = max("{plan.jobs.size}".size, 3)
  minutes_width = max("{plan.minutes}".size, 3)
  var line = "{number.pad_start(number_width)}{mark.pad_end(1)} {minutes.pad_start(minutes_width)}"
  for at in first..plan.form.dimensions.size {
    line.add("  {unicode.pad_end(cell(at), column_width(plan.form.dimensions[at]))}")
  }

  line
}

fn column_width(dimension: Dimension) -> Int {
  var width = unicode.display_width(dimension.name)
  for value in dimension.values { width = max(width, unicode.display_width(value.name)) }
  width
}

pub fn coverage(plan: Plan) {
  match plan.coverage() {
    :too_few_dimensions | :no_job_possible => return ui.text("There are no pairs to test.")
    :full => ui.text("Every usable pair is in a job.")
    :partial if plan.full_minutes > max_minutes =>
      ui.text("Clear the allowance to test every usable pair, in {plan.full_minutes} min.")
    :partial => ui.text("An allowance of {plan.full_minutes} min would test every usable pair.")
  }

  untested_rows = section_size(plan.untested)
  ui.scroll_list("pairs", untested_rows + section_size(plan.ruled_out), at => {
    if at < untested_rows {
      section_row(plan, "Untested within the allowance", plan.untested, at)
    } else {
      section_row(
        plan,
        "Not usable, because any job with one would have a forbidden pair",
        plan.ruled_out,
        at - untested_rows,
      )
    }
  })
}

// A section is a title and then its pairs, or nothing if it has no pairs.
fn section_size(pairs: [Pair]) -> Size {
  if pairs.is_empty() { 0 } else { pairs.size + 1 }
}

fn section_row(plan: Plan, title: Str, pairs: [Pair], row: Size) {
  if row == 0 {
    ui.text("\n{title} ({pairs.size.with_commas()})", style: styles.heading)
  } else {
    ui.text("    {plan.form.describe_pair(pairs[row - 1])}")
  }
}
