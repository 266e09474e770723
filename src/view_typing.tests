// Typing dimensions, values and times into the form.
import ./answers
import ./form { BaseMinutes, Form, Minutes, Value }
import ./keyboard { backspace, clear_line, down, escape, up }
import ./samples { plain_form, platforms, small_form, values }
import ./visits { Columns, Visit, between }

test "dimensions are typed in a line each" {
  var visit = Visit(Form.new())
  expect visit.press("").contains("Press a to add one")
  visit.press("aos: linux, windows\rvmacos\racpu: x86, arm\radb: postgres, mysql\rvsqlite\r")
  expect visit.app.form == platforms()
}

test "an answer that's refused stays, to be corrected or canceled" {
  var visit = Visit(platforms())
  expect visit.press("aOS: quiet\r").contains("already a dimension with that name")
  expect visit.press("").contains("OS: quiet") and not visit.session.has_quit()
  expect not visit.press(escape).contains("already") and visit.app.form == platforms()
  expect not visit.press("a").contains("already")
}

test "a name and a value can be edited" {
  var visit = Visit(platforms())
  screen = visit.press("\r{clear_line}system\r{down}\r{backspace}15\r")
  expect screen.contains("system") and screen.contains("linux  +15 min")
}

test "deleting can be undone, one change at a time" {
  var visit = Visit(platforms())
  expect visit.press("{down}ddd").contains("needs at least one value")
  expect visit.app.form.dimensions[0].values.size == 1
  expect visit.press("{up}ddd").contains("Press a to add one")
  expect visit.press("uuuuu").contains("undone") and visit.app.form == platforms()
  expect visit.press("u").contains("nothing to undo")
  expect not visit.press(down).contains("nothing to undo")
}

test "a line with a comma in a time is refused whole, and stays to be corrected" {
  (key, line) = each(
    ("a", "size: n +1,000"),
    ("a", "size: n + 1,000"),
    ("a", "size: m, n +1,5"),
    ("v", "n +1,000"),
  )
  var visit = Visit(platforms())
  screen = visit.press("{key}{line}\r")
  expect visit.app.form == platforms() and screen.contains("> {line}")
  expect screen.contains("A time has no commas.")
  expect screen.contains("A space after the comma starts another value.")
}

test "a value's time can be typed as the list shows it" {
  var visit = Visit(Form.new())
  visit.press("aos: macos +15 min\r")
  expect visit.app.form.dimensions[0].values == [Value { name: "macos", extra_minutes: 15 }]
}

test "a time can have a space after its plus" {
  var visit = Visit(Form.new())
  visit.press("aos: linux, macos + 15, c++17, gcc + 13 +0\r")
  entered = copy visit.app.form
  expect entered.dimensions[0].values == [
    Value { name: "linux" },
    Value { name: "macos", extra_minutes: 15 },
    Value { name: "c++17" },
    Value { name: "gcc + 13" },
  ]
  expect visit.press("{down.repeat(4)}\r").contains("> gcc + 13 +0")
  visit.press("\r")
  expect visit.app.form == entered and visit.app.dialog is none
  expect visit.press("vmacos + 2 hours\r").contains("in whole minutes")
    and visit.app.form == entered
}

test "a saved name that looks like a time stays a name, through a reload and an edit" {
  var form = Form.new()
  form.add_dimension("os", [Value { name: each("macos + 15", "macos + 2 hours") }])
  var visit = Visit(answers.decode(answers.encode(form)))
  visit.press("{down}\r\r")
  expect visit.app.form == form and visit.app.dialog is none
}

test "the times are edited on their own page" {
  var visit = Visit(platforms())
  expect visit.press("4").contains("no limit")
  expect visit.press("\r{clear_line}0\r").contains("from 1 to")
  visit.press("{clear_line}25\r{down}\r1200\r")
  expect visit.app.form.base_minutes == 25 and visit.app.form.allowance == 1200
  expect visit.press("\r{clear_line}\r").contains("no limit")
}

test "the most runs is refused unless it's from 1 to 31, and can be undone" {
  var visit = Visit(platforms())
  expect between(visit.press("4"), "Most runs in the rotation", "│") == "1"
  expect visit.press("{down}{down}\r{clear_line}{each("0", "32", "2.5")}\r")
    .contains("a whole number from 1 to 31")
  expect visit.app.form == platforms()
  expect between(visit.press("{clear_line}3\r"), "Most runs in the rotation", "│") == "3"
  expect between(visit.press("u"), "Most runs in the rotation", "│") == "1"
}

test "the Time page's answers line up, and are shown whole" (columns: Columns) {
  var form = small_form(allowance: 1_000_000_000, most_runs: 31)
  form.base_minutes = 999_999_999
  var visit = Visit(form, (columns, 24))
  rows = visit.press("4").lines().filter(line => line.starts_with("│"))
  starts = List.filled_by(3, at => {
    (before, after) = rows[at].cut_text(["999999999 min", "1000000000 min", "31"][at])
    expect after is not none
    before.char_count()
  })

  expect starts[0] == starts[1] == starts[2]
}

test "the allowance that's quoted can be entered, however large the times" {
  var form = plain_form([2, 2])
  form.base_minutes = each(300, 300_000_000)
  form.allowance = 0
  var visit = Visit(form)
  expect visit.ask_for_full_coverage().contains("Full coverage")
}

test "any time that the form shows means the same when it's typed back" (
  base_minutes: BaseMinutes,
  extra_minutes: BaseMinutes,
  allowance: Minutes,
) {
  var form = Form.new()
  form.add_dimension("os", [Value { name: "macos", extra_minutes }])
  form.add_dimension("cpu", values("x86 arm"))
  form.base_minutes = base_minutes
  form.allowance = allowance
  var shown = Visit(form), retyped = Visit(Form.new())
  extra = between(shown.press(""), "macos", "│") else panic("the value isn't shown")
  base = between(shown.press("4"), "Each job takes", "│") else panic("the time isn't shown")
  allowed = between(shown.press(""), "Allowance", "│") else panic("the allowance isn't shown")
  retyped.press("aos: macos {extra}\racpu: x86, arm\r4\r{clear_line}{base}\r{down}\r{allowed}\r")
  expect retyped.app.form == form
  expect shown.ask_for_full_coverage().contains("Full coverage") and shown.app.dialog is none
}
