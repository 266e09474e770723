// Switching values off and on, and what the form says meanwhile.
import ./cover
import ./form { Form }
import ./keyboard { down, escape, to_row }
import ./plan { Plan }
import ./samples { picks, plain_form, platforms, small_form, switch, with_stranded_s390x }
import ./visits { Visit, page_rows, section }

const macos_and_arm = "aos: linux, windows, macos +15\racpu: x86, arm\r"

test "o switches a value off, and on again" {
  var visit = Visit(Form.new())
  visit.press(macos_and_arm)
  at_first = copy visit.app.form
  var screen = visit.press("{to_row(3)}o")
  expect page_rows(screen) == ["os", "linux", "windows", "macos +15 min (off)", "cpu", "x86", "arm"]
  expect screen.contains("o off/on") and screen.contains("q quit")
  expect screen.lines().has("4 jobs, 40 min. Full coverage of 4 usable pairs.")
  expect screen.lines().has("1 value in no job: os=macos (off)")
  expect not page_rows(visit.press("5")).any(row => row.contains("macos"))
  visit.expect_named(impossible: [], untested: [], off: ["os=macos"])

  screen = visit.press("{to_row(3)}o")
  expect screen.contains("6 jobs, 90 min.") and visit.app.form == at_first
  expect not screen.contains("in no job") and not screen.contains("(off)")
  visit.expect_named(impossible: [], untested: [], off: [])
}

test "o does nothing on a dimension's own line, on another page or in a dialog" {
  var visit = Visit(platforms())
  visit.press(each("o", "{down}4o", "{down}\ro", "{down}eo", "2ao"))
  visit.press(escape)
  expect visit.app.form == platforms() and visit.press("u").contains("nothing to undo")
}

test "a value that's off is named ahead of the others, and its pairs aren't listed" {
  var form = with_stranded_s390x()
  form.allowance = 20
  switch(edit form, "windows")
  var visit = Visit(form, (100, 24))
  screen = visit.press("6")
  expect screen.lines()
    .has("3 values in no job: os=windows (off), cpu=s390x (impossible), os=macos (untested)")
  expect section(screen, "Untested within") == ["os=macos, cpu=x86", "os=macos, cpu=arm"]
  expect not screen.contains("os=windows,")
  visit.expect_named(impossible: ["cpu=s390x"], untested: ["os=macos"], off: ["os=windows"])
}

test "full coverage is quoted without the values that are off" {
  var form = small_form(allowance: 20, most_runs: 1)
  switch(edit form, "macos")
  var visit = Visit(form)
  screen = visit.press("6")
  expect screen.contains("2 of 4 usable pairs untested")
    and screen.contains("An allowance of 40 min")
}

test "forbidden pairs alone aren't blamed for what a value that's off rules out" {
  var form = platforms()
  for names in ["linux arm", "windows arm"] { form.forbid(picks(form, names)) }
  form.add_must_run(picks(form, each("macos", "arm")))
  switch(edit form, "macos")
  var visit = Visit(form, (120, 30))
  why = "a forbidden pair or a value that's off"
  var screen = visit.press("3")
  expect screen.contains("(left out: any such job has {why})")
  expect screen.lines().has("1 must-run is left out, because any such job has {why}.")
  expect visit.exported().invalid_must_runs.size == 1
  screen = visit.press("6")
  expect section(screen, "Impossible values: any job with one would have {why}") == ["cpu=arm"]
  expect section(screen, "Not usable, because any job with one would have {why}")
    == ["cpu=arm, db=postgres", "cpu=arm, db=mysql", "cpu=arm, db=sqlite"]

  switch(edit form, "x86")
  visit = Visit(form, (120, 30))
  screen = visit.press("6")
  expect screen.lines().has("No job is possible: every combination has {why}.")
  expect not screen.contains("Not usable")
  visit.expect_named(impossible: [], untested: [], off: ["os=macos", "cpu=x86"])
}

test "no job is possible while a dimension's values are all off, until that's undone" {
  var visit = Visit(Form.new())
  visit.press(macos_and_arm)
  expect visit.press("{to_row(5)}o{down}o")
    .contains("No job is possible: all of cpu's values are off.")
  expect visit.press("u").contains("3 jobs, 45 min. Full coverage of 3 usable pairs.")
  expect Plan(visit.app.form).jobs.sorted() == [[0, 1], [1, 1], [2, 1]]
}

test "the first dimension whose values are all off is given as the reason for no job" {
  var form = plain_form(each([1, 2, 2], [1, 2]))
  for choice in reverse cover.all_choices(form)[1..] { form.switch_value(choice) }
  var visit = Visit(form)
  expect visit.press("").lines().has("No job is possible: all of d1's values are off.")

  form = plain_form([1])
  switch(edit form, "v0.0")
  visit = Visit(form)
  expect visit.press("").lines().has("No job is possible: all of d0's values are off.")
}
