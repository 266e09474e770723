// The words that sum a plan up, and its warnings.
import unicode
import extra/tui { Style }
import ./plan { Plan }
import ./styles

pub data Remark { text: Text, style: Style }

// The summary and all of its warnings, with no limit on a line's width.
pub fn in_full(plan: Plan) -> Text {
  var lines: List<Text> = [verdict(plan).text]
  if has_missing_values(plan) { lines.push(missing_values_warning(plan, Size.largest())) }
  for warning in other_warnings(plan) { lines.push(warning.text) }
  lines.join("\n")
}

pub fn why_no_jobs(plan: Plan) -> Text {
  if plan.coverage() is not :partial { return verdict(plan).text }
  if plan.was_cut_short {
    "The search was cut short before it found one that fits within the allowance."
  } else {
    "None fits within the allowance."
  }
}

// What any job has that isn't permitted.
pub fn obstacle(plan: Plan) -> Str {
  if plan.off_values.is_empty() {
    "a forbidden pair"
  } else {
    "a forbidden pair or a value that's off"
  }
}

pub fn verdict(plan: Plan) -> Remark {
  if plan.form.dimensions.first_where(dimension => dimension.count_on() == 0) is some(all_off) {
    text = "No job is possible: all of {all_off.name}'s values are off."
    return Remark { text, style: styles.bad }
  }

  size = size_of(plan)
  usable = plan.usable.size.with_noun("usable pair", "usable pairs")
  match plan.coverage() {
    :too_few_dimensions => Remark {
      text: "It takes at least two dimensions to make pairs.",
      style: styles.hint,
    }
    :no_job_possible => Remark {
      text: "No job is possible: every combination has {obstacle(plan)}.",
      style: styles.bad,
    }
    :full => Remark { text: "{size}Full coverage of {usable}.", style: styles.good }
    :partial => Remark {
      text: "{size}Partial coverage: {plan.untested.size.with_commas()} of {usable} untested.",
      style: styles.caution,
    }
  }
}

// Returns the words that lead up to the verdict.
fn size_of(plan: Plan) -> Text {
  count = plan.jobs.size.with_noun("job", "jobs")
  if plan.runs.size == 1 { return "{count}, {plan.minutes} min. " }
  longest = plan.run_minutes().max() else panic("a plan has a run")
  "{plan.runs.size} runs, {count}, longest run {longest} min. For the runs together, not one night:\n"
}

pub fn has_missing_values(plan: Plan) -> Bool {
  not (plan.off_values.is_empty()
    and plan.impossible_values.is_empty()
    and plan.untested_values.is_empty())
}

// Counts the values that are in no job, and names those that fit whole. The reasons are only given
// if there's room for them all.
pub fn missing_values_warning(plan: Plan, columns: Size) -> Text {
  off = plan.off_values.map(choice => plan.form.describe([choice]))
  impossible = plan.impossible_values.map(choice => plan.form.describe([choice]))
  untested = plan.untested_values.map(choice => plan.form.describe([choice]))
  names = off + impossible + untested
  explained = off.map(name => "{name} (off)")
    + impossible.map(name => "{name} (impossible)")
    + untested.map(name => "{name} (untested)")
  start = "{names.size.with_noun("value", "values")} in no job: "
  for whole in [start + explained.join(", "), start + names.join(", ")] {
    if unicode.display_width(whole) <= columns { return whole }
  }

  var line = start
  for name in names {
    if unicode.display_width("{line}{name}, …") <= columns { line.add("{name}, ") }
  }

  "{line}…"
}

pub fn other_warnings(plan: Plan) -> List<Remark> {
  var warnings = List<Remark>()
  if plan.minutes_over_allowance() is some(over) {
    text = "The must-run jobs alone are {over} min over the allowance."
    warnings.push(Remark { text, style: styles.bad })
  }

  if plan.was_cut_short {
    text = "The search was cut short, so there may be quicker jobs."
    warnings.push(Remark { text, style: styles.caution })
  }

  if not plan.invalid_must_runs.is_empty() {
    count = plan.invalid_must_runs.size.with_noun("must-run is", "must-runs are")
    why: Text = if plan.off_values.is_empty() {
      "the forbidden pairs allow no such job"
    } else {
      "any such job has {obstacle(plan)}"
    }

    warnings.push(Remark { text: "{count} left out, because {why}.", style: styles.bad })
  }

  warnings
}
