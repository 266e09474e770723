// The screen and the export have to agree.
import ./cover
import ./form { Form, RunCount }
import ./model
import ./plan { Plan }
import ./read_back { export_of }
import ./samples { Outage, Sketch, SpareMinutes, tight_allowance }
import ./typed
import ./visits { Columns, Visit, page_rows }

test "the screen and the export have the same runs" (
  sketch: Sketch,
  most_runs: RunCount,
  spare: SpareMinutes,
) {
  var form = sketch.form()
  form.allowance = tight_allowance(form, spare)
  form.most_runs = most_runs
  listed = export_of(Plan(form))
  if listed.jobs == [] { return }
  var expected = List<Text>(), number = 0
  for at, minutes in listed.run_minutes {
    jobs = listed.jobs.filter(job => job.run == at + 1)
    if listed.run_minutes.size > 1 {
      expected.push("Run {at + 1}: {jobs.size.with_noun("job", "jobs")}, {minutes} min")
    }

    for job in jobs {
      number += 1
      expected.push("{number} {job.minutes} {job.values.values().join(" ")}")
    }
  }

  var visit = Visit(form, (100, expected.size + 20))
  rows = page_rows(visit.press("5")).filter(row => row != "* has a must-run")
  expect rows[1..].map(row => row.replace("*", "")) == expected

  is_partial = visit.exported().coverage == "partial"
  expect visit.press("6").contains("More runs wouldn't help")
    == (is_partial and listed.run_minutes.size < most_runs)
}

test "the export gives a warning exactly when the screen does" (
  sketch: Sketch,
  steps: u8,
  most_runs: RunCount,
  outage: Outage,
) {
  var form = each(sketch.form(), outage.applied_to(sketch.form()))
  form.most_runs = each(1, most_runs)
  var visit = Visit(form)
  visit.search_steps = steps
  screen = visit.press("5")
  exported = visit.exported()
  expect exported.search_cut_short == screen.contains("cut short")
  expect (exported.coverage == "partial") == screen.contains("Partial coverage")
  expect (exported.invalid_must_runs != []) == screen.contains("left out")
  expect (exported.off_values + exported.impossible_values + exported.untested_values != [])
    == screen.contains("in no job")
  expect (exported.allowance_minutes is some(allowance)
      and exported.run_minutes.any(minutes => minutes > allowance))
    == screen.contains("over the allowance")
}

test "the export says that the search was cut short" {
  set_time_limit(120s)
  var form = Form.new()
  for dimension in 0..6 {
    form.add_dimension("d{dimension}", typed.values("a, b +5, c +15"))
  }

  for choice in cover.all_choices(form) {
    var alone = form.nothing_picked()
    alone[choice.dimension] = choice.value
    form.add_must_run(alone)
  }

  is_limited = each(true, false)
  if is_limited { form.allowance = 1 }
  var visit = Visit(form)
  screen = visit.press("")
  if is_limited { expect screen.contains("150 min.") }
  expect screen.contains("The search was cut short") == is_limited
  expect visit.exported().search_cut_short == is_limited
}

test "each value is in a job or is named with the right reason, on the screen and in the export" (
  sketch: Sketch,
  columns: Columns,
  most_runs: RunCount,
  outage: Outage,
) {
  var form = each(sketch.form(), outage.applied_to(sketch.form()))
  form.most_runs = each(1, most_runs)
  permitted = model.permitted_jobs(form)
  off = model.values_that_are_off(form)
  var missing = off, impossible = List<Text>()
  if form.dimensions.size >= 2 and permitted != [] {
    missing = model.values_missing_from(form, Plan(form).jobs)
    impossible = model.values_missing_from(form, permitted).filter(name => not off.has(name))
  }

  var visit = Visit(form, (100, 50))
  visit.expect_named(
    impossible,
    untested: missing.filter(name => not (off + impossible).has(name)),
    off: off,
  )

  visit = Visit(form, (columns, 50))
  screen = visit.press("5")
  warnings = screen.lines().filter(line => line.contains(" in no job: "))
  expect warnings.size == min(missing.size, 1)
  for warning in warnings {
    expect warning.starts_with("{missing.size} value")
    named = warning.words().filter(word => word.contains("=")).map(word => word.trim_suffix(","))
    expect named.all(name => missing.has(name))
    for name in missing {
      expect named.has(name) or "{warning}, {name}".char_count() > columns
    }
  }
}
