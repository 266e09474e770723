// The boxes that open over a page to ask for one answer.
import extra/term_ui as ui
import ./app { App, Field, Picker, Rule }
import ./export { NotExported }
import ./form { Form }
import ./plan { Plan }
import ./results
import ./styles

const width: ui.Length = :fixed(70)

pub fn show(edit app: App, plan: Frozen<Plan>?, export: fn(Plan) fails NotExported) {
  edit dialog = app.dialog else return
  var is_submitted = false, is_canceled = false
  match edit dialog {
    :prompt(prompt) => ui.dialog("prompt", title(prompt.field), width, () => {
      ui.text(hint(prompt.field), style: styles.hint)
      ui.row(padding: (0, 1), children: () => {
        ui.label("> ")
        is_submitted = ui.text_input("line", edit prompt.line)
      })

      is_canceled = footer(app.problem)
    })
    :picker(picker) => ui.dialog("picker", rule_title(picker.rule), width, () => {
      ui.text(rule_hint(picker.rule), style: styles.hint)
      ui.column(padding: (0, 1), children: () => pick_values(edit picker, app.form))
      is_submitted = ui.is_pressed(:enter)
      is_canceled = footer(app.problem)
    })
    :export => ui.dialog("export", "Export", width, () => {
      ui.text("Write the job list to {app.export_name}, in place of any file of that name?")
      ui.column(padding: (0, 1), children: () => results.status(plan))
      is_submitted = ui.is_pressed(:enter)
      is_canceled = footer(app.problem)
    })
  }

  if is_submitted { submit(edit app, plan, export) }
  if is_canceled { app.close_dialog() }
}

fn submit(edit app: App, plan: Frozen<Plan>?, export: fn(Plan) fails NotExported) {
  dialog = app.dialog else return
  match dialog {
    :prompt(prompt) => app.submit_prompt(prompt)
    :picker(picker) => app.submit_picker(picker)
    :export => export_now(edit app, plan, export)
  }
}

fn pick_values(edit picker: Picker, form: Form) {
  columns = [
    ui.TableColumn { title: "Dimension", width: :at_most(20) },
    ui.TableColumn { title: "Value" },
  ]
  count = form.dimensions.size
  picker.row = ui.table_list(
    "picks",
    columns,
    count,
    picker.row,
    height: :at_most(11),
    cell: (row, column) => {
      dimension = form.dimensions[row]
      if column == 0 { return ui.text(dimension.name) }
      if picker.picks[row] is some(value) {
        ui.text("‹ {dimension.values[value].name} ›", style: styles.heading)
      } else {
        ui.label("‹ (any) ›", style: styles.hint)
      }
    },
  )

  if ui.is_pressed(:right) or ui.is_pressed(:char(' ')) { picker.step(form, 1) }
  if ui.is_pressed(:left) { picker.step(form, -1) }
}

fn export_now(edit app: App, plan: Frozen<Plan>?, export: fn(Plan) fails NotExported) {
  ready = plan else {
    app.problem = "Not exported: the jobs weren't ready yet."
    return
  }

  export(ready.value) catch e {
    app.problem = "Not exported: {e.reason}"
    return
  }

  app.notice = "Exported {ready.jobs.size.with_noun("job", "jobs")} to {app.export_name}."
  app.close_dialog()
}

// Returns true if the dialog is canceled.
fn footer(problem: Str) -> Bool {
  if not problem.is_empty() { ui.text(problem, style: styles.bad) }
  ui.label("Enter accepts, and Esc cancels.", style: styles.hint)
  ui.is_pressed(:escape)
}

table title(field: Field) -> Str {
  :new_dimension => "New dimension"
  :name_of(_)    => "Rename the dimension"
  :new_values(_) => "New values"
  :value(_)      => "Edit the value"
  :base_minutes  => "Time for each job"
  :allowance     => "Allowance"
  :most_runs     => "Most runs in the rotation"
}

table hint(field: Field) -> Str {
  :new_dimension => "Type a name and values, as in  os: linux, windows, macos +15\nThe +15 is optional. It's the minutes that macos adds to a job."
  :name_of(_)    => "Type its new name."
  :new_values(_) => "Type one or more values, as in  freebsd, macos +15"
  :value(_)      => "Type its name, and then the minutes that it adds to a job."
  :base_minutes  => "How many minutes does a job take, before any slow values?"
  :allowance     => "How many minutes of machine time may one run's jobs take together?\nLeave it blank for no limit."
  :most_runs     => "How many runs may take turns, from 1 to 31? Each one stays within the allowance, and tests pairs that the earlier ones don't."
}

table rule_title(rule: Rule) -> Str {
  :forbidden_pair => "New forbidden pair"
  :must_run       => "New must-run"
}

table rule_hint(rule: Rule) -> Str {
  :forbidden_pair => "Use the arrow keys to pick two values that can't go together."
  :must_run       => "Use the arrow keys to pick the values that have to run together."
}
