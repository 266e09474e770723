// What holds on every page. Each subject has its own view_*.tests, and visits.tests has the
// helpers.
import ./form { Form, Value }
import ./keyboard { down, left, right }
import ./samples { platforms, small_rotation, values }
import ./visits { Columns, Visit }

type NameLength = Int where 1 <= it <= 100

test "Left and Right go round the pages" {
  var visit = Visit(platforms())
  visit.press(left)
  expect visit.app.page == Page.all[Page.all.size - 1]
  visit.press(right)
  expect visit.app.page == :dimensions
}

// Only the long names have an X or a Z, so these count what's shown of them however they're
// wrapped.
test "names of any length are shown whole on every page" (
  dimension_length: NameLength,
  value_length: NameLength,
  columns: Columns,
) {
  var form = Form.new()
  form.add_dimension("X".repeat(dimension_length), [
    Value { name: "Z".repeat(value_length), extra_minutes: 987 },
    Value { name: "other" },
  ])
  form.add_dimension("cpu", values("x86 arm"))
  var visit = Visit(form, (columns, 60))
  expect visit.press("").contains("+987")

  // Some keys, and how many times the screen then has the dimension and the value.
  (keys, dimensions, slow_values) = each(
    ("1", 1, 1),
    ("2a ", 1, 1),
    ("2a {down} \r", 1, 1),
    ("3a ", 1, 1),
    ("3a \r", 1, 1),
    ("5", 1, 2),
    ("4{down}\r0\r6", 6, 3),
  )

  // The summary's warning is no part of a page, and leaves out the names that don't fit on its
  // line.
  screen = visit.press(keys).lines().filter(line => not line.contains(" in no job: ")).join("\n")
  expect screen.count("X") == dimensions * dimension_length
  expect screen.count("Z") == slow_values * value_length
}

test "no keys or clicks make the form panic, on a screen of any size" (
  columns: u8,
  rows: u8,
  choices: List<u8>,
) {
  var visit = Visit(each(platforms(), small_rotation()), (Int(columns), Int(rows)))
  visit.press("")
  for choice in choices.first_items(100) {
    events = visit.session.active_events()
    visit.session.send_event(events[choice % events.size])
    visit.press("")
    expect visit.app.form.must_runs.all(must_run => visit.app.form.can_pick(must_run))
  }
}

test "nothing is exported while the jobs are being worked out" {
  var app = App(platforms()), session = ui.Session.new((80, 24))
  session.send_keys("e\r")
  frame = session.render((edit provider) => with ui.View = edit provider {
    show(edit app, none, _ => panic("there's no plan to export"))
  })

  expect frame.text().contains("Working out the jobs") and frame.text().contains("Not exported")
}
