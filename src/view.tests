import ./cover
import ./form { Form, RunCount, Value }
import ./keyboard { down, left, right }
import ./model
import ./read_back { export_of }
import ./samples {
  Outage, Sketch, SpareMinutes, platforms, small_rotation, tight_allowance, values,
}
import ./typed
import ./visits { Columns, Visit, page_rows }

test "Left and Right go round the pages" {
  var visit = Visit(platforms())
  visit.press(left)
  expect visit.app.page == Page.all[Page.all.size - 1]
  visit.press(right)
  expect visit.app.page == :dimensions
}

type NameLength = Int where 1 <= it <= 100

// Only the long names have an X or a Z, so these count what's shown of them however they're
// wrapped.
test "names of any length are shown whole on every page" (
  dimension_length: NameLength,
  value_length: NameLength,
  columns: Columns,
) {
  var form = Form.new()
  form.add_dimension("X".repeat(dimension_length), [
    Value { name: "Z".repeat(value_length), extra_minutes: 987 },
    Value { name: "other" },
  ])
  form.add_dimension("cpu", values("x86 arm"))
  var visit = Visit(form, (columns, 60))
  expect visit.press("").contains("+987")

  // Some keys, and how many times the screen then has the dimension and the value.
  (keys, dimensions, slow_values) = each(
    ("1", 1, 1),
    ("2a ", 1, 1),
    ("2a {down} \r", 1, 1),
    ("3a ", 1, 1),
    ("3a \r", 1, 1),
    ("5", 1, 2),
    ("4{down}\r0\r6", 6, 3),
  )

  // The summary's warning is no part of a page, and leaves out the names that don't fit on its
  // line.
  screen = visit.press(keys).lines().filter(line => not line.contains(" in no job: ")).join("\n")
  expect screen.count("X") == dimensions * dimension_length
  expect screen.count("Z") == slow_values * value_length
}

test "no keys or clicks make the form panic, on a screen of any size" (
  columns: u8,
  rows: u8,
  choices: List<u8>,
) {
  var visit = Visit(each(platforms(), small_rotation()), (Int(columns), Int(rows)))
  visit.press("")
  for choice in choices.first_items(100) {
    events = visit.session.active_events()
    visit.session.send_event(events[choice % events.size])
    visit.press("")
    expect visit.app.form.must_runs.all(must_run => visit.app.form.can_pick(must_run))
  }
}

test "nothing is exported while the jobs are being worked out" {
  var app = App(platforms()), session = ui.Session.new((80, 24))
  session.send_keys("e\r")
  frame = session.render((edit provider) => with ui.View = edit provider {
    show(edit app, none, _ => panic("there's no plan to export"))
  })

  expect frame.text().contains("Working out the jobs") and frame.text().contains("Not exported")
}

test "each value is in a job or is named with the right reason, on the screen and in the export" (
  sketch: Sketch,
  columns: Columns,
  most_runs: RunCount,
  outage: Outage,
) {
  var form = each(sketch.form(), outage.applied_to(sketch.form()))
  form.most_runs = each(1, most_runs)
  permitted = model.permitted_jobs(form)
  off = model.values_that_are_off(form)
  var missing = off, impossible = List<Text>()
  if form.dimensions.size >= 2 and permitted != [] {
    missing = model.values_missing_from(form, Plan(form).jobs)
    impossible = model.values_missing_from(form, permitted).filter(name => not off.has(name))
  }

  var visit = Visit(form, (100, 50))
  visit.expect_named(
    impossible,
    untested: missing.filter(name => not (off + impossible).has(name)),
    off: off,
  )

  visit = Visit(form, (columns, 50))
  screen = visit.press("5")
  warnings = screen.lines().filter(line => line.contains(" in no job: "))
  expect warnings.size == min(missing.size, 1)
  for warning in warnings {
    expect warning.starts_with("{missing.size} value")
    named = warning.words().filter(word => word.contains("=")).map(word => word.trim_suffix(","))
    expect named.all(name => missing.has(name))
    for name in missing {
      expect named.has(name) or "{warning}, {name}".char_count() > columns
    }
  }
}

test "the export says that the search was cut short" {
  set_time_limit(120s)
  var form = Form.new()
  for dimension in 0..6 {
    form.add_dimension("d{dimension}", typed.values("a, b +5, c +15"))
  }

  for choice in cover.all_choices(form) {
    var alone = form.nothing_picked()
    alone[choice.dimension] = choice.value
    form.add_must_run(alone)
  }

  is_limited = each(true, false)
  if is_limited { form.allowance = 1 }
  var visit = Visit(form)
  screen = visit.press("")
  if is_limited { expect screen.contains("150 min.") }
  expect screen.contains("The search was cut short") == is_limited
  expect visit.exported().search_cut_short == is_limited
}

test "the export gives a warning exactly when the screen does" (
  sketch: Sketch,
  steps: u8,
  most_runs: RunCount,
  outage: Outage,
) {
  var form = each(sketch.form(), outage.applied_to(sketch.form()))
  form.most_runs = each(1, most_runs)
  var visit = Visit(form)
  visit.search_steps = steps
  screen = visit.press("5")
  exported = visit.exported()
  expect exported.search_cut_short == screen.contains("cut short")
  expect (exported.coverage == "partial") == screen.contains("Partial coverage")
  expect (exported.invalid_must_runs != []) == screen.contains("left out")
  expect (exported.off_values + exported.impossible_values + exported.untested_values != [])
    == screen.contains("in no job")
  expect (exported.allowance_minutes is some(allowance)
      and exported.run_minutes.any(minutes => minutes > allowance))
    == screen.contains("over the allowance")
}

test "the screen and the export have the same runs" (
  sketch: Sketch,
  most_runs: RunCount,
  spare: SpareMinutes,
) {
  var form = sketch.form()
  form.allowance = tight_allowance(form, spare)
  form.most_runs = most_runs
  listed = export_of(Plan(form))
  if listed.jobs == [] { return }
  var expected = List<Text>(), number = 0
  for at, minutes in listed.run_minutes {
    jobs = listed.jobs.filter(job => job.run == at + 1)
    if listed.run_minutes.size > 1 {
      expected.push("Run {at + 1}: {jobs.size.with_noun("job", "jobs")}, {minutes} min")
    }

    for job in jobs {
      number += 1
      expected.push("{number} {job.minutes} {job.values.values().join(" ")}")
    }
  }

  var visit = Visit(form, (100, expected.size + 20))
  rows = page_rows(visit.press("5")).filter(row => row != "* has a must-run")
  expect rows[1..].map(row => row.replace("*", "")) == expected

  is_partial = visit.exported().coverage == "partial"
  expect visit.press("6").contains("More runs wouldn't help")
    == (is_partial and listed.run_minutes.size < most_runs)
}
