import ./form { RunCount }
import ./model
import ./plan { Plan }
import ./samples {
  OpenSketch, Sketch, SpareMinutes, picks, real_project, small_form, small_rotation,
  tight_allowance, typed_form,
}

fn untested_values(plan: Plan) -> Text { plan.form.describe(plan.untested_values) }

test "slow jobs take turns, in as many runs as are allowed" {
  plan = Plan(small_rotation())
  expect plan.run_minutes() == [40, 25, 25] and plan.minutes == 90 and plan.coverage() is :full
  expect plan.runs[0].sorted() == [[0, 0], [0, 1], [1, 0], [1, 1]]
  expect plan.runs[1..] == [[[2, 0]], [[2, 1]]] and plan.minutes_over_allowance() is none

  two = Plan(small_form(allowance: 40, most_runs: 2))
  expect two.run_minutes() == [40, 25] and two.untested.size == 1 and untested_values(two) == ""
  one = Plan(small_form(allowance: 40, most_runs: 1))
  expect one.run_minutes() == [40] and untested_values(one) == "os=macos"
  expect Plan(small_form(most_runs: 5)).run_minutes() == [90]
}

test "a must-run is in every run, and a list that's over the allowance is the only run" {
  var form = small_rotation()
  form.add_must_run(picks(form, "linux x86"))
  var plan = Plan(form)
  expect plan.run_minutes() == [40, 35, 35] and plan.minutes == 110 and plan.coverage() is :full
  expect plan.runs.all(run => run.has([0, 0]))

  form.allowance = 34
  plan = Plan(form)
  expect plan.run_minutes() == [30, 20]
  expect untested_values(plan) == "os=macos" and plan.untested.size == 2

  form.allowance = 5
  expect Plan(form).run_minutes() == [10] and Plan(form).minutes_over_allowance() == 5
}

test "a must-run that fills a run is filled in differently each time" {
  var form =
    typed_form(["os: linux, windows", "cpu: x86, arm, ppc +5"], allowance: 15, most_runs: 31)
  form.add_must_run(picks(form, "linux"))
  plan = Plan(form)
  expect plan.runs.sorted() == [[[0, 0]], [[0, 1]], [[0, 2]]] and plan.minutes == 35
  expect untested_values(plan) == "os=windows" and plan.untested.size == 3
}

test "must-runs are shared out differently from run to run" {
  var form = typed_form(["os: linux, windows", "db: pg, mysql"], allowance: 20, most_runs: 31)
  for name in ["linux", "pg", "mysql"] { form.add_must_run(picks(form, name)) }
  plan = Plan(form)
  runs = plan.runs.map(run => run.sorted())
  expect plan.coverage() is :full and 2 <= runs.size <= 3 and runs.all(run => run.size == 2)
  expect runs.has([[0, 0], [1, 1]]) and runs.has([[0, 1], [1, 0]])
}

test "a real project's slow processor gets its turn, unless no run has time for it" {
  var form = real_project(allowance: 300, most_runs: 7)
  form.add_must_run(picks(form, "linux x86_64 postgres 3.13"))
  var plan = Plan(form)
  expect plan.runs.size == 3 and plan.coverage() is :full and plan.usable.size == 110
  expect plan.runs[0].size == 12 and plan.run_minutes()[0] == 294

  form.allowance = 60
  form.most_runs = 31
  plan = Plan(form)
  expect plan.untested.size == 10 and untested_values(plan) == "cpu=s390x"
  expect plan.runs.size < 31 and not plan.was_cut_short
}

test "a value that's too slow ever to fit doesn't waste the other values' nights" {
  lines: List<Str> = [
    "os: linux, windows",
    "cpu: x86, arm, s390x +60",
    "db: pg, mysql, sqlite",
    "python: 3.10, 3.11, 3.12, 3.13",
  ]
  var form = typed_form(lines, allowance: 20, most_runs: 31)
  for name in ["linux", "windows"] { form.add_must_run(picks(form, name)) }
  plan = Plan(form)
  expect plan.runs[0] == [[0, 0, 0, 0], [1, 1, 1, 0]]
  expect plan.usable.size == 53 and plan.untested.size == 9 and untested_values(plan) == "cpu=s390x"
  expect plan.runs.size <= 8 and not plan.was_cut_short

  form.most_runs = 7
  expect untested_values(Plan(form)) == "cpu=s390x"
}

test "a real project's must-runs that nearly fill each run still take few nights" {
  var form = real_project(allowance: 70, most_runs: 31)
  for name in ["linux", "windows", "macos"] { form.add_must_run(picks(form, name)) }
  plan = Plan(form)
  expect plan.usable.size == 110 and plan.untested.size == 33
  expect untested_values(plan) == "os=freebsd, cpu=s390x, db=mssql"
  expect plan.runs.size <= 8 and not plan.was_cut_short
}

test "a search for a later run that's cut short is reported, even if it finds none" {
  var form = small_form(allowance: 34, most_runs: 5)
  form.add_must_run(picks(form, "linux x86"))
  plan = Plan(form, search_steps: 2)
  expect plan.run_minutes() == [30, 20] and plan.was_cut_short
  form.most_runs = 1
  expect not Plan(form, search_steps: 2).was_cut_short
}

// Half of the allowances leave little room beside the must-runs.
fn rotating_form(
  sketch: Sketch,
  open: OpenSketch,
  spare: SpareMinutes,
  most_runs: RunCount,
) -> Form {
  var form = each(sketch.form(), open.form())
  tight = tight_allowance(form, spare)
  form.allowance = each(form.allowance else 45, tight)
  form.most_runs = most_runs
  form
}

test "a rotation agrees with trying every job" (
  sketch: Sketch,
  open: OpenSketch,
  spare: SpareMinutes,
  most_runs: RunCount,
) {
  form = rotating_form(sketch, open, spare, most_runs)
  allowance = form.allowance else panic("it has an allowance")
  plan = Plan(form)
  expect plan.runs.size <= most_runs and not plan.was_cut_short
  expect plan.runs.size == 1 or model.minutes(form, plan.runs[0]) <= allowance
  var so_far = List<Job>()
  for at, run in plan.runs {
    if at > 0 { model.expect_later_run(form, so_far, run, allowance) }
    so_far.extend(run)
    expect model.nothing_new_fits(form, so_far, allowance - model.minutes(form, run))
  }

  tested = model.pairs_of(so_far)
  expect plan.jobs == so_far and plan.minutes == model.minutes(form, so_far)
  expect Set.of(plan.untested) == model.pairs_of(model.permitted_jobs(form)).difference(tested)
  expect plan.runs.size == most_runs or tested.has_all(model.pairs_within_reach(form, allowance))
}

test "raising the most runs never changes the earlier ones, however few steps a search has" (
  sketch: Sketch,
  open: OpenSketch,
  spare: SpareMinutes,
  most_runs: RunCount,
  few_steps: u8,
) {
  var form = rotating_form(sketch, open, spare, 31)
  steps = each(selection.search_steps, Size(few_steps))
  longest = Plan(form, steps)
  for count in [1, most_runs] {
    form.most_runs = RunCount(count)
    plan = Plan(form, steps)
    expect plan.runs == longest.runs.first_items(count)
    expect longest.was_cut_short or not plan.was_cut_short
  }
}
