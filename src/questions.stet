// The pages that the maintainer fills in.
import extra/term_ui as ui
import ./app { App, Field }
import ./form { choices_in, max_minutes }
import ./plan { Plan }
import ./styles
import ./summary

pub fn dimensions(edit app: App) {
  if ui.is_pressed(:char('a'), help: "add") { app.ask(:new_dimension) }
  rows = app.dimension_rows()
  if rows.is_empty() {
    ui.text(
      "A dimension is something that varies between builds, such as the operating system, the processor family or the database.\n\nPress a to add one. The number keys, Left and Right change the page."
    )
    return
  }

  app.row = ui.list("dimensions", rows.size, app.row, at => field_row(app, rows[at]))
  field = rows[app.row]
  if ui.is_pressed(:char('v'), help: "add values") {
    if field is :name_of(dimension) { app.ask(:new_values(dimension)) }
    if field is :value(choice) { app.ask(:new_values(choice.dimension)) }
  }

  if ui.is_pressed(:enter, help: "edit") { app.ask(field) }
  if ui.is_pressed(:char('o'), help: "off/on") and field is :value(choice) {
    app.switch_value(choice)
  }

  if is_delete_pressed() {
    if field is :name_of(dimension) { app.remove_dimension(dimension) }
    if field is :value(choice) { app.remove_value(choice) }
  }
}

pub fn forbidden(edit app: App) {
  if ui.is_pressed(:char('a'), help: "add") { app.start_rule(:forbidden_pair) }
  pairs = app.form.forbidden
  if pairs.is_empty() {
    return ui.text(
      "A forbidden pair is two values that no job may have together.\n\nPress a to add one."
    )
  }

  app.row =
    ui.list("forbidden", pairs.size, app.row, at => ui.text(app.form.describe_pair(pairs[at])))
  if is_delete_pressed() { app.remove_rule(:forbidden_pair, app.row) }
}

pub fn must_runs(edit app: App, plan: Frozen<Plan>?) {
  if ui.is_pressed(:char('a'), help: "add") { app.start_rule(:must_run) }
  combinations = app.form.must_runs
  if combinations.is_empty() {
    return ui.text(
      "A must-run is a combination that has to be on the list, such as the one that you release. It can leave some dimensions open.\n\nPress a to add one."
    )
  }

  app.row = ui.list("must-runs", combinations.size, app.row, at => {
    description = app.form.describe(choices_in(combinations[at]))
    if plan is some(ready) and ready.invalid_must_runs.has(combinations[at]) {
      ui.text(
        "{description}  (left out: any such job has {summary.obstacle(ready.value)})",
        style: styles.bad,
      )
    } else {
      ui.text(description)
    }
  })

  if is_delete_pressed() { app.remove_rule(:must_run, app.row) }
}

fn is_delete_pressed() -> Bool {
  ui.is_pressed(:char('d'), help: "delete") or ui.is_pressed(:delete)
}

pub fn time(edit app: App) {
  fields: [Field; 3] = [:base_minutes, :allowance, :most_runs]
  app.row =
    ui.list("time", fields.size, app.row, height: :fixed(4), item: at => field_row(app, fields[at]))
  if ui.is_pressed(:enter, help: "edit") { app.ask(fields[app.row]) }
  ui.text(
    "A slow value can add to a job's time. Edit it on the Dimensions page, as in \"macos +15\".",
    style: styles.hint,
  )
}

fn field_row(app: App, field: Field) {
  match field {
    :name_of(dimension) => ui.text(app.form.dimensions[dimension].name, style: styles.heading)
    :value(choice) => {
      value = app.form.value(choice)
      extra = if value.extra_minutes > 0 { "  +{value.extra_minutes} min" } else { "" }
      mark = if value.is_off { "  (off)" } else { "" }
      ui.column(padding: (4, 0), children: () => ui.text("{value.name}{extra}{mark}"))
    }
    :base_minutes => answer_row("Each job takes", "{app.form.base_minutes} min")
    :allowance => {
      limit = app.form.allowance.map(minutes => "{minutes} min") else "no limit"
      answer_row("Allowance", limit)
    }
    :most_runs => answer_row("Most runs in the rotation", "{app.form.most_runs}")
    :new_dimension | :new_values(_) => panic("only a dialog shows what isn't on the form yet")
  }
}

const question_width = 28
const longest_answer = "{max_minutes} min".size

// The answers line up. On a narrow screen the questions give way, so that no answer is cut off.
fn answer_row(question: Str, answer: Str) {
  ui.with_size(height: :fixed(1), children: (columns, _) => ui.row(gap: 1, () => {
    room = max(columns - longest_answer - 1, 0)
    ui.label(question, width: :fixed(min(room, question_width)))
    ui.label(answer)
  }))
}
