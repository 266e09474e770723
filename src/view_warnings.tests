// What the form says about must-runs and values that are in no job, and about a search cut short.
import ./form { Form }
import ./keyboard { clear_line, down, escape }
import ./plan { Plan }
import ./samples { picks, plain_form, restricted, values, with_slow_oracle, with_stranded_s390x }
import ./visits { Visit }

test "a must-run that can't be run is pointed out" {
  var visit = Visit(restricted())
  screen = visit.press("3a  {down}{down}  \r")
  expect screen.contains("os=windows, db=mysql  (left out")
    and screen.contains("1 must-run is left out")
}

test "a value that's forbidden with every system is named, though coverage is full" {
  var visit = Visit(with_stranded_s390x())
  screen = visit.press(each("1", "2", "3", "4", "5", "6"))
  expect screen.contains("6 jobs, 90 min. Full coverage of 6 usable pairs.")
  expect screen.contains("1 value in no job: cpu=s390x (impossible)")
  visit.expect_named(impossible: ["cpu=s390x"], untested: [])
  expect not visit.exported().search_cut_short

  expect visit.press("2d").contains("7 jobs, 160 min. Full")
  expect not visit.press("").contains("in no job")
  visit.expect_named(impossible: [], untested: [])
}

test "a value is impossible even if no one dimension is wholly forbidden to it" {
  var visit = Visit(Form.new())
  visit.press("aos: linux, windows\racpu: x86, s390x\radb: pg, mssql\r")
  var form = visit.app.form
  for names in ["windows s390x", "s390x pg", "linux mssql"] { form.forbid(picks(form, names)) }
  visit = Visit(form)
  expect visit.press("").contains("3 jobs, 30 min. Full coverage of 7 usable pairs.")
  visit.expect_named(impossible: ["cpu=s390x"], untested: [])
}

test "a value that the allowance leaves out is named as untested" {
  var visit = Visit(with_stranded_s390x())
  var screen = visit.press("4{down}\r40\r")
  expect Plan(visit.app.form).jobs.sorted() == [[0, 0], [0, 1], [1, 0], [1, 1]]
  expect screen.contains("2 of 6 usable pairs untested")
  warning = "2 values in no job: cpu=s390x (impossible), os=macos (untested)"
  expect screen.contains(warning) and visit.press("e").contains("│ {warning}")
  visit.press(escape)
  visit.expect_named(impossible: ["cpu=s390x"], untested: ["os=macos"])

  screen = visit.press("4{down}\r{clear_line}5\r")
  expect screen.contains("0 jobs") and screen.contains("6 values in no job")
  visit.expect_named(impossible: ["cpu=s390x"], untested: [
    "os=linux", "os=windows", "os=macos", "cpu=x86", "cpu=arm",
  ])
}

test "the warning passes over a name that's too wide, and never cuts one short" {
  var form = Form.new()
  form.add_dimension("os", values("{"麒".repeat(10)} linux"))
  form.add_dimension("cpu", values("x86 arm"))
  form.allowance = 0
  var narrow = Visit(form, (44, 24)), wide = Visit(form)
  expect narrow.press("").lines().has("4 values in no job: os=linux, cpu=x86, …")
  expect wide.press("")
    .lines()
    .has("4 values in no job: os={"麒".repeat(10)}, os=linux, cpu=x86, cpu=arm")
}

test "no value is named if there's one dimension, or no possible job" {
  var form = plain_form(each([3], [1, 1, 2]))
  if form.dimensions.size > 1 { form.forbid(picks(form, "v0.0 v1.0")) }
  var visit = Visit(form)
  expect not visit.press("").contains("in no job")
  visit.expect_named(impossible: [], untested: [])
}

test "a search that was cut short says so" {
  var form = with_slow_oracle()
  for names in ["windows", "arm"] { form.add_must_run(picks(form, names)) }
  form.allowance = 30
  var visit = Visit(form)
  expect not visit.press("").contains("over the allowance")
    and not visit.press("").contains("cut short")
  visit.search_steps = 3
  expect visit.press("").contains("80 min over the allowance")
    and visit.press("").contains("cut short")
}
