// The state of the interface, and what the maintainer can do to it. It uses no ports.
import ./form { Choice, Combination, Form, Refusal }
import ./typed

pub table Page | title: Str {
  dimensions   | "Dimensions"
  forbidden    | "Forbidden"
  must_run     | "Must run"
  time         | "Time"
  jobs         | "Jobs"
  coverage     | "Coverage"
}

// Something on the form that's filled in by typing a line.
pub type Field =
  | new_dimension
  | name_of(Size)
  | new_values(Size)
  | value(Choice)
  | base_minutes
  | allowance
  | most_runs

pub data Prompt { field: Field, line: Text }

pub type Rule = forbidden_pair | must_run

// A rule that's being put together. `row` is the dimension that the cursor is on.
pub data Picker { rule: Rule, picks: Combination, row: Size = 0 }

pub type Dialog = prompt(Prompt) | picker(Picker) | export

// Moves the pick through the dimension's values, with "any" between the last and the first.
pub fn Picker.step(edit self, form: Form, steps: Int) {
  count = form.dimensions[@row].values.size
  position = ((@picks[@row] else count) + steps).floor_mod(count + 1)
  @picks[@row] = if position < count { position } else { none }
}

pub type App {
  pub readonly form: Form,
  // The earlier forms, for undo.
  history: List<Frozen<Form>> = [],
  pub page: Page = :dimensions,
  pub row: Size = 0,
  // The first dimension that the jobs table shows.
  pub first_column: Size = 0,
  pub dialog: Dialog? = none,
  // Why the open dialog's answer was refused.
  pub problem: Text = "",
  // What the last action did, if that isn't obvious.
  pub notice: Text = "",
  // The file that the answers are saved in, and why the last save failed, if it did.
  pub readonly answers_name: Text,
  pub save_problem: Text? = none,
  pub readonly export_name: Text,
}
  // Whatever changes the answers keeps the earlier ones for undo, and nothing else is kept or lost.
  claim every method except [undo] {
    if @form == old @form {
      @history == old @history
    } else {
      @history.size == old @history.size + 1
        and (old @history).is_prefix_of(@history)
        and @history[@history.size - 1].value == old @form
    }
  }

pub fn App.new(form: Form, answers_name: Str = "", export_name: Str = "") -> App {
  App { form, answers_name, export_name }
}

pub fn App.go_to(edit self, page: Page) {
  @page = page
  @row = 0
  @first_column = 0
}

// The rows of the Dimensions page: each dimension's name, and then its values.
pub fn App.dimension_rows(self) -> List<Field> {
  var rows = List<Field>()
  for dimension, entry in @form.dimensions {
    rows.push(:name_of(dimension))
    for value in 0..entry.values.size { rows.push(:value(Choice { dimension, value })) }
  }

  rows
}

pub fn App.ask(edit self, field: Field) {
  line: Text = match field {
    :new_dimension | :new_values(_) => ""
    :name_of(dimension) => @form.dimensions[dimension].name
    :value(choice) => typed.line_for(@form.value(choice))
    :base_minutes => "{@form.base_minutes}"
    :allowance => if @form.allowance is some(allowance) { "{allowance}" } else { "" }
    :most_runs => "{@form.most_runs}"
  }

  @dialog = :prompt(Prompt { field, line })
}

pub fn App.start_rule(edit self, rule: Rule) {
  if @form.dimensions.size < 2 {
    @notice = "Add at least two dimensions first."
  } else {
    @dialog = :picker(Picker { rule, picks: @form.nothing_picked() })
  }
}

pub fn App.close_dialog(edit self) {
  @dialog = none
  @problem.clear()
}

// If the answer is refused, here or in a picker, the dialog stays open to be corrected.
pub fn App.submit_prompt(edit self, prompt: Prompt) {
  var changed = @form
  fill_in(edit changed, prompt) catch e {
    @problem = match e {
      Refusal(refusal) => refusal.message
      typed.Mistake(mistake) => mistake.message
    }

    return
  }

  @accept(changed)
}

pub fn App.submit_picker(edit self, picker: Picker) {
  var changed = @form
  match picker.rule {
    :forbidden_pair => changed.forbid(picker.picks)
    :must_run => changed.add_must_run(picker.picks)
  } catch refusal {
    @problem = refusal.message
    return
  }

  @accept(changed)
}

fn App.accept(edit self, take changed: Form) {
  @row = @row_added_in(changed) else @row
  @change_to(changed)
  @close_dialog()
}

// Returns the row at which the changed form has a new dimension or rule, so that it can be
// selected.
fn App.row_added_in(self, changed: Form) -> Size? {
  if changed.dimensions.size > @form.dimensions.size { return @dimension_rows().size }
  changed.forbidden.find_where(pair => not @form.forbidden.has(pair))
    else changed.must_runs.find_where(picks => not @form.must_runs.has(picks))
}

fn fill_in(edit form: Form, prompt: Prompt) {
  match prompt.field {
    :new_dimension => {
      (name, values) = typed.dimension(prompt.line)
      form.add_dimension(name, values)
    }
    :name_of(dimension) => form.rename_dimension(dimension, prompt.line)
    :new_values(dimension) => form.add_values(dimension, typed.values(prompt.line))
    :value(choice) => form.change_value(choice, typed.value(prompt.line))
    :base_minutes => form.base_minutes = typed.base_minutes(prompt.line)
    :allowance => form.allowance = typed.allowance(prompt.line)
    :most_runs => form.most_runs = typed.most_runs(prompt.line)
  }
}

pub fn App.switch_value(edit self, choice: Choice) {
  var changed = @form
  changed.switch_value(choice)
  @change_to(changed)
}

pub fn App.remove_dimension(edit self, dimension: Size) {
  var changed = @form
  changed.remove_dimension(dimension)
  @notice = lost_rules_notice(@form, changed)
  @change_to(changed)
}

pub fn App.remove_value(edit self, choice: Choice) {
  var changed = @form
  changed.remove_value(choice) catch refusal {
    @notice = refusal.message
    return
  }

  @notice = lost_rules_notice(@form, changed)
  @change_to(changed)
}

fn lost_rules_notice(before: Form, after: Form) -> Text {
  var lost = List<Text>()
  pairs = before.forbidden.size - after.forbidden.size
  if pairs > 0 {
    lost.push(pairs.with_noun("forbidden pair", "forbidden pairs"))
  }

  must_runs = before.must_runs.size - after.must_runs.size
  if must_runs > 0 { lost.push(must_runs.with_noun("must-run", "must-runs")) }
  if lost.is_empty() { "" } else { "That also deleted {lost.join(" and ")}. Press u to undo." }
}

pub fn App.remove_rule(edit self, rule: Rule, at: Size) {
  var changed = @form
  match rule {
    :forbidden_pair => changed.remove_forbidden(at)
    :must_run => changed.remove_must_run(at)
  }

  @change_to(changed)
}

fn App.change_to(edit self, take changed: Form) {
  if changed != @form { @history.push(Frozen.of(replace(edit @form, changed))) }
}

pub fn App.undo(edit self) {
  // The answers are again exactly what they were before the last change.
  claim if (old @history).last() is some(earlier) {
    @form == earlier.value and @history == (old @history)[..old @history.size - 1]
  } else {
    @form == old @form and @history.is_empty()
  }

  if @history.pop() is some(earlier) {
    @form = earlier.value
    @notice = "The last change was undone."
  } else {
    @notice = "There's nothing to undo."
  }
}
