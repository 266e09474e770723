import ./form { Choice, Minutes, RunCount, Value }
import ./model
import ./samples {
  OpenSketch, Outage, Sketch, SpareMinutes, picks, plain_form, platforms, switch, tight_allowance,
  with_slow_arm, with_slow_oracle,
}

fn pairs_that_are_on(form: Form, pairs: [Pair]) -> List<Pair> {
  pairs.filter(pair => not (form.value(pair.first).is_off or form.value(pair.second).is_off))
}

test "a plan agrees with trying every job" (sketch: Sketch, outage: Outage) {
  form = each(sketch.form(), outage.applied_to(sketch.form()))
  plan = Plan(form)
  permitted = model.permitted_jobs(form)
  usable = model.pairs_of(permitted)
  expect plan.jobs.all(job => permitted.has(job)) and Set.of(plan.jobs).size == plan.jobs.size
  expect plan.usable == usable.keys().sorted()
  expect plan.untested == usable.difference(model.pairs_of(plan.jobs)).keys().sorted()
  expect plan.minutes == model.minutes(form, plan.jobs)
  expect (plan.coverage() is :no_job_possible) == (form.dimensions.size >= 2 and permitted == [])
  for must_run in form.must_runs {
    can_run = permitted.any(job => model.agrees(job, must_run))
    expect plan.jobs.any(job => model.agrees(job, must_run)) == can_run
    expect plan.invalid_must_runs.has(must_run) != can_run
  }

  // Each pair of values that are on is accounted for once.
  all = model.pairs_of(
    model.permitted_jobs(plain_form(form.dimensions.map(entry => entry.values.size)))
  )
  expect (plan.usable + plan.ruled_out + pairs_that_are_on(form, form.forbidden)).sorted()
    == pairs_that_are_on(form, all.keys()).sorted()
}

test "raising the allowance to the time that's quoted brings full coverage" (sketch: Sketch) {
  var form = sketch.form()
  form.allowance = Minutes(Plan(form).full_minutes)
  plan = Plan(form)
  expect plan.untested == [] and plan.minutes == form.allowance
}

test "these answers always give this list" {
  var form = platforms()
  form.forbid(picks(form, "windows arm"))
  form.add_must_run(picks(form, "linux x86 postgres"))
  plan = Plan(form)
  expect plan.jobs == [
    [0, 0, 0],
    [0, 1, 1],
    [0, 0, 2],
    [1, 0, 0],
    [1, 0, 1],
    [1, 0, 2],
    [2, 1, 0],
    [2, 0, 1],
    [2, 1, 2],
  ]
  expect plan.coverage() is :full and plan.minutes == 90 and plan.usable.size == 20
  expect plan.jobs.filter(job => plan.is_must_run(job)) == [[0, 0, 0]]
}

test "a pair that other rules make impossible is reported, and doesn't count against coverage" {
  var form = platforms()
  form.forbid(picks(form, "windows arm"))
  form.forbid(picks(form, "x86 mysql"))
  plan = Plan(form)
  expect plan.ruled_out.map(pair => form.describe_pair(pair)) == ["os=windows, db=mysql"]
  expect plan.coverage() is :full
}

test "a form with nothing to test isn't called fully covered" {
  expect Plan(plain_form(each([], [3]))).coverage() is :too_few_dimensions

  var form = plain_form([1, 1, 2])
  form.forbid(picks(form, "v0.0 v1.0"))
  expect Plan(form).coverage() is :no_job_possible and Plan(form).jobs == []
}

test "a must-run stays when the allowance is too small for it" {
  var form = platforms()
  form.add_must_run(picks(form, "macos"))
  form.allowance = 4
  plan = Plan(form)
  expect plan.jobs == [[2, 0, 0]] and plan.minutes_over_allowance() == 6
  expect plan.coverage() is :partial and plan.untested.size == 18

  form.allowance = 10
  expect Plan(form).minutes_over_allowance() is none
}

test "must-runs that fit in separate jobs aren't put in one that's too slow" {
  var form = with_slow_oracle()
  for names in ["windows", "arm"] { form.add_must_run(picks(form, names)) }
  form.allowance = 30
  plan = Plan(form)
  expect plan.jobs[..2] == [[1, 0, 1], [0, 1, 0]] and plan.minutes == 30 and not plan.was_cut_short

  form.allowance = 15
  expect Plan(form).minutes_over_allowance() == 5
}

test "one more minute isn't wasted on a slow value that no must-run asked for" {
  var form = with_slow_arm()
  for names in ["linux postgres", "linux mysql"] { form.add_must_run(picks(form, names)) }
  (allowance, jobs, untested) = each((49, 4, 11), (50, 5, 10))
  form.allowance = Minutes(allowance)
  plan = Plan(form)
  expect (plan.jobs.size, plan.minutes, plan.untested.size) == (jobs, 10 * jobs, untested)
  expect plan.usable.size == 21 and plan.impossible_values == []
  expect form.describe(plan.untested_values) == "cpu=arm"
}

test "the list goes over its allowance only by what the must-runs have to take" (sketch: Sketch) {
  var form = sketch.form()
  least = model.least_must_run_minutes(form)
  form.allowance = Minutes(least)
  expect Plan(form).minutes == least
  form.allowance = 0
  expect Plan(form).minutes == least and not Plan(form).was_cut_short
}

test "other quick jobs are used when the rest of the full list is too slow" {
  var form = plain_form([3, 3, 3, 3])
  for dimension in 0..4 {
    form.change_value(Choice { dimension, value: 2 }, Value { name: "slow", extra_minutes: 50 })
  }

  form.allowance = 50
  expect Plan(form).minutes == 50 and not Plan(form).was_cut_short
  unsearched = Plan(form, search_steps: 0)
  expect unsearched.minutes == 20 and unsearched.was_cut_short
}

test "no permitted job that tests a new pair fits in the time that's left" (sketch: Sketch) {
  var form = sketch.form()
  form.allowance = form.allowance else 45
  plan = Plan(form)
  tested = model.pairs_of(plan.jobs)
  expect not plan.was_cut_short
  for job in model.permitted_jobs(form) {
    expect tested.has_all(model.pairs_of([job]))
      or model.minutes(form, plan.jobs + [job]) > (form.allowance else 45)
  }
}

test "what can only run beside a value that's off is left out too, and is reported" {
  var form = platforms()
  for system in ["linux", "windows"] { form.forbid(picks(form, "{system} arm")) }
  for names in ["macos", "arm", "linux mysql"] { form.add_must_run(picks(form, names)) }
  switch(edit form, "macos")
  plan = Plan(form)
  expect plan.coverage() is :full and plan.jobs.size == 6 and plan.untested_values == []
  expect form.describe(plan.off_values) == "os=macos"
  expect form.describe(plan.impossible_values) == "cpu=arm"
  expect plan.invalid_must_runs == [picks(form, "macos"), picks(form, "arm")]
}

// Each run's jobs, by their values' names.
fn Plan.named_runs(self) -> List<List<List<Text>>> {
  @runs.map(
    run => run.map(job => List.filled_by(job.size, at => @form.dimensions[at].values[job[at]].name))
  )
}

test "switching values off gives the runs that deleting them would" (
  sketch: Sketch,
  open: OpenSketch,
  outage: Outage,
  most_runs: RunCount,
  spare: SpareMinutes,
  few_steps: u8,
) {
  var form = outage.applied_to(each(sketch.form(), open.form()))
  tight = tight_allowance(form, spare)
  form.allowance = each(form.allowance, tight)
  form.most_runs = most_runs
  steps = each(selection.search_steps, Size(few_steps))
  plan = Plan(form, steps)
  for choice in reverse plan.off_values {
    form.remove_value(choice) catch :no_values {
      expect plan.jobs == []
      return
    }
  }

  deleted = Plan(form, steps)
  expect plan.named_runs() == deleted.named_runs() and plan.was_cut_short == deleted.was_cut_short
  expect plan.coverage() == deleted.coverage() and plan.full_minutes == deleted.full_minutes
}
