// What the form has worked out: a summary, the jobs, and what they leave out.
import unicode
import extra/term_ui as ui
import extra/tui { Style }
import ./app { App }
import ./form { Dimension, max_minutes }
import ./plan { Plan }
import ./styles
import ./summary

pub fn status(plan: Frozen<Plan>?) {
  if plan is some(ready) {
    show_summary(ready.value)
  } else {
    ui.spinner(title: "Working out the jobs")
  }
}

fn show_summary(plan: Plan) {
  verdict = summary.verdict(plan)
  ui.text(verdict.text, style: verdict.style)
  if summary.has_missing_values(plan) {
    ui.with_size(height: :fixed(1), children: (columns, _) => {
      ui.label(summary.missing_values_warning(plan, columns), style: styles.caution)
    })
  }

  for warning in summary.other_warnings(plan) { ui.text(warning.text, style: warning.style) }
}

pub fn jobs(edit app: App, plan: Plan) {
  if plan.jobs.is_empty() {
    return ui.text(
      if plan.coverage() is :partial {
        "No job on the list fits within the allowance."
      } else {
        "There are no jobs."
      }
    )
  }

  ui.with_size((columns, _) => {
    first = min(app.first_column, plan.form.dimensions.size - 1)
    shown = plan.form.dimensions[first..]
    header = row_start(plan, "Job", "Min", "")
    room = columns - header.size
    table_row(header, shown, room, styles.heading, at => shown[at].name)
    rows = job_rows(plan)
    app.row = ui.list("jobs", rows.size, app.row, row => match rows[row] {
      :run(at) => ui.text(run_title(plan, at), style: styles.heading)
      :job(position) => {
        job = plan.jobs[position]
        mark = if plan.is_must_run(job) { "*" } else { "" }
        start = row_start(plan, "{position + 1}", "{plan.form.job_minutes(job)}", mark)
        table_row(start, shown, room, Style {}, at => shown[at].values[job[first + at]].name)
      }
    })

    if plan.jobs.any(job => plan.is_must_run(job)) {
      ui.label("* has a must-run", style: styles.hint)
    }

    if first > 0 and ui.is_pressed(:char('<'), help: "earlier columns") {
      app.first_column = first - 1
    }

    is_cut_off = shown.size > 1 and unicode.display_width(cells(shown, _ => "")) >= room
    if is_cut_off and ui.is_pressed(:char('>'), help: "later columns") {
      app.first_column = first + 1
    }
  })
}

// A run's title or a job, by its position among the plan's runs or jobs.
type JobRow = run(Size) | job(Size)

// A lone run has no title.
fn job_rows(plan: Plan) -> List<JobRow> {
  var rows = List<JobRow>(), position: Size = 0
  for at, run in plan.runs {
    if plan.runs.size > 1 { rows.push(:run(at)) }
    for _ in run {
      rows.push(:job(position))
      position += 1
    }
  }

  rows
}

fn run_title(plan: Plan, at: Size) -> Text {
  run = plan.runs[at]
  "Run {at + 1}: {run.size.with_noun("job", "jobs")}, {plan.form.total_minutes(run)} min"
}

// Lays out the part of a row that doesn't scroll sideways.
fn row_start(plan: Plan, number: Str, minutes: Str, mark: Str) -> Text {
  number_width = max("{plan.jobs.size}".size, 3)
  minutes_width = max("{plan.minutes}".size, 3)
  "{number.pad_start(number_width)}{mark.pad_end(1)} {minutes.pad_start(minutes_width)}  "
}

// Draws a row with a cell for each of the dimensions. If the first leaves no room for the scroll
// bar and an ellipsis, scrolling could never show all of it, so it's wrapped and shown alone.
fn table_row(start: Str, shown: [Dimension], room: Int, style: Style, cell: fn(Size) -> Text) {
  ui.row(() => {
    ui.label(start, style, width: :fixed(start.size))
    if column_width(shown[0]) + 2 > room {
      ui.text(cell(0), style, width: :fill)
    } else {
      ui.label(cells(shown, cell), style, width: :fill)
    }
  })
}

fn cells(shown: [Dimension], cell: fn(Size) -> Text) -> Text {
  List.filled_by(shown.size, at => unicode.pad_end(cell(at), column_width(shown[at]))).join("  ")
}

fn column_width(dimension: Dimension) -> Int {
  var width = unicode.display_width(dimension.name)
  for value in dimension.values { width = max(width, unicode.display_width(value.name)) }
  width
}

pub fn coverage(plan: Plan) {
  match plan.coverage() {
    :too_few_dimensions | :no_job_possible => ui.text("There are no pairs to test.")
    :full if plan.runs.size > 1 => ui.text("Every usable pair is in a job of some run.")
    :full => ui.text("Every usable pair is in a job.")
    :partial if plan.full_minutes > max_minutes => ui.text(
      "Clear the allowance to test every usable pair in one run of {plan.full_minutes} min."
    )
    :partial =>
      ui.text("An allowance of {plan.full_minutes} min would test every usable pair in one run.")
  }

  if plan.is_beyond_more_runs() {
    ui.text("More runs wouldn't help: none has time for a pair that's untested.")
  }

  ui.scroll_list("left out", Section.all.sum(section => section_size(plan, section)), at => {
    var row = at
    for section in Section.all {
      size = section_size(plan, section)
      if row < size { return section_row(plan, section, row) }
      row -= size
    }
  })
}

type Section = off_values | impossible_values | untested_values | untested_pairs | ruled_out

fn section_title(plan: Plan, section: Section) -> Text {
  obstacle = summary.obstacle(plan)
  match section {
    :off_values => "Values that are off: press o on page 1 to switch one on"
    :impossible_values => "Impossible values: any job with one would have {obstacle}"
    :untested_values => "Untested values: the allowance leaves no time for a job with one"
    :untested_pairs => "Untested within the allowance"
    :ruled_out => "Not usable, because any job with one would have {obstacle}"
  }
}

fn count_items(plan: Plan, section: Section) -> Size {
  match section {
    :off_values => plan.off_values.size
    :impossible_values => plan.impossible_values.size
    :untested_values => plan.untested_values.size
    :untested_pairs => plan.untested.size
    // If no job is possible, that's every pair, and the summary has said so.
    :ruled_out => if plan.usable.is_empty() { 0 } else { plan.ruled_out.size }
  }
}

// A section is a title and then its items, or nothing if it has no items.
fn section_size(plan: Plan, section: Section) -> Size {
  count = count_items(plan, section)
  if count == 0 { 0 } else { count + 1 }
}

fn section_row(plan: Plan, section: Section, row: Size) {
  if row == 0 {
    count = count_items(plan, section).with_commas()
    return ui.text("\n{section_title(plan, section)} ({count})", style: styles.heading)
  }

  item = match section {
    :off_values => plan.form.describe([plan.off_values[row - 1]])
    :impossible_values => plan.form.describe([plan.impossible_values[row - 1]])
    :untested_values => plan.form.describe([plan.untested_values[row - 1]])
    :untested_pairs => plan.form.describe_pair(plan.untested[row - 1])
    :ruled_out => plan.form.describe_pair(plan.ruled_out[row - 1])
  }

  ui.text("    {item}")
}
