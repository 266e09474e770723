// The Jobs and Coverage pages, for one run and then for a rotation.
import ./keyboard { clear_line, down }
import ./plan { Plan }
import ./samples { picks, plain_form, restricted, small_form, small_rotation, typed_form }
import ./visits { Visit, page_rows }

test "the jobs are shown with their time, and the must-run is marked" {
  var visit = Visit(restricted())
  screen = visit.press("5")
  expect screen.contains("Job  Min  os       cpu  db")
  expect screen.contains("  1*  10  macos    arm  sqlite")
  expect screen.contains("8 jobs, 80 min. Full coverage of 18 usable pairs.")
  expect visit.press("6").contains("os=windows, db=mysql")
}

test "a wide table scrolls sideways, as far as its last column" {
  var visit = Visit(plain_form(List.filled(20, 2)))
  expect not visit.press("5").contains("v19.0")
  screen = visit.press(">".repeat(30))
  expect screen.contains("v19.0") and screen.contains("v12.0") and not screen.contains("v0.0")
  expect visit.press("<".repeat(30)).contains("v0.0")
}

test "an allowance that's too small shows what goes untested, and never says full coverage" {
  var visit = Visit(restricted())
  screen = visit.press("4{down}\r70\r6")
  expect screen.contains("7 jobs, 70 min. Partial coverage: 1 of 18 usable pairs untested.")
  expect screen.contains("An allowance of 80 min would test every") and not screen.contains("Full")
  expect screen.contains("Untested within the allowance (1)")
  expect screen.contains(restricted().describe_pair(Plan(visit.app.form).untested[0]))
  expect visit.press("4{down}\r{clear_line}3\r").contains("7 min over the allowance")
}

test "a click opens the Jobs page, which says so if no job fits" {
  var visit = Visit(small_form(allowance: 9, most_runs: 1))
  expect page_rows(visit.click("5 Jobs")) == ["No job on the list fits within the allowance."]
  expect visit.app.page == :jobs
}

test "if full coverage takes longer than an allowance can be, the form says to clear it" {
  var form = small_form(allowance: 0, most_runs: 1)
  form.base_minutes = 200_000_000
  var visit = Visit(form)
  expect visit.press("6")
    .contains("Clear the allowance to test every usable pair in one run of 1200000030 min.")
}

test "a form that allows no job says so" {
  var visit = Visit(plain_form([1, 1]))
  screen = visit.press("2a {down} \r{each("5", "6")}")
  expect screen.contains("No job is possible") and not screen.contains("Full")
}

test "a rotation is shown run by run, and its verdict is for the runs together" {
  var visit = Visit(small_rotation())
  screen = visit.press("5")
  expect screen.contains(
    "3 runs, 6 jobs, longest run 40 min. For the runs together, not one night:"
  )
  expect screen.lines().has("Full coverage of 6 usable pairs.")
  expect not screen.contains("in no job") and not screen.contains("over the allowance")
  rows = page_rows(screen)
  expect rows[1] == "Run 1: 4 jobs, 40 min"
  expect rows[6..]
    == ["Run 2: 1 job, 25 min", "5 25 macos x86", "Run 3: 1 job, 25 min", "6 25 macos arm"]
  expect page_rows(visit.press("6")) == ["Every usable pair is in a job of some run."]
}

test "a rotation that's too short shows what no run tests" {
  var visit = Visit(small_form(allowance: 40, most_runs: 2))
  screen = visit.press("6")
  expect screen.contains("2 runs, 5 jobs, longest run 40 min.") and not screen.contains("in no job")
  expect screen.lines().has("Partial coverage: 1 of 6 usable pairs untested.")
  expect page_rows(screen) == [
    "An allowance of 90 min would test every usable pair in one run.",
    "Untested within the allowance (1)",
    "os=macos, cpu=arm",
  ]
}

test "one run is shown in the same way, however many are allowed" {
  var form = small_form(allowance: each(5, 90), most_runs: 5)
  form.add_must_run(picks(form, "linux x86"))
  var several = Visit(form)
  form.most_runs = 1
  var one = Visit(form)
  screen = one.press("5")
  expect several.press("5") == screen and not screen.contains("Run 1")
}

test "the Coverage page says that more runs wouldn't help, if the rotation ended early" {
  var form = small_form(allowance: 34, most_runs: 5)
  form.add_must_run(picks(form, "linux x86"))
  var visit = Visit(form)
  expect visit.press("6").contains("More runs wouldn't help")
  visit.expect_named(impossible: [], untested: ["os=macos"])
  visit.search_steps = 2
  expect not visit.press("").contains("wouldn't help") and visit.press("").contains("cut short")

  form = typed_form(["os: linux, windows", "cpu: x86, arm, ppc +5"], allowance: 15, most_runs: 31)
  form.add_must_run(picks(form, "linux"))
  visit = Visit(form)
  expect visit.press("6").contains("More runs wouldn't help")
  expect not visit.press("4{down}{down}\r{clear_line}3\r6").contains("wouldn't help")
}
