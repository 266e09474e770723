import ./form { RunCount, Value }
import ./read_back { compact, export_of }
import ./samples { Sketch, picks, plain_form, real_project, small_rotation, switch }

test "a partial list says what it leaves out" {
  var form = plain_form([2, 2])
  form.change_value(Choice { dimension: 0, value: 1 }, Value { name: "slow", extra_minutes: 5 })
  form.forbid(picks(form, "v0.0 v1.0"))
  for names in ["v0.0 v1.0", "slow v1.1"] { form.add_must_run(picks(form, names)) }
  form.allowance = 30
  expect compact(encode(Plan(form)))
    == [
      `{"coverage":"partial","minutes":25,"run_minutes":[25],"allowance_minutes":30,`,
      `"search_cut_short":false,"jobs":[`,
      `{"run":1,"values":{"d0":"slow","d1":"v1.1"},"minutes":15,"must_run":true},`,
      `{"run":1,"values":{"d0":"v0.0","d1":"v1.1"},"minutes":10,"must_run":false}],`,
      `"off_values":[],"impossible_values":[],"untested_values":[{"d1":"v1.0"}],`,
      `"untested_pairs":[{"d0":"slow","d1":"v1.0"}],`,
      `"invalid_must_runs":[{"d0":"v0.0","d1":"v1.0"}]}`,
    ].join("")
}

test "each job has its run, and the other fields are about the whole rotation" {
  list = export_of(Plan(small_rotation()))
  expect list.jobs.map(job => job.run) == [1, 1, 1, 1, 2, 3]
  expect list.run_minutes == [40, 25, 25] and list.minutes == 90 and list.allowance_minutes == 40
  expect list.coverage == "full" and list.untested_pairs == [] and list.untested_values == []
}

test "the file has the plan's jobs and coverage" (sketch: Sketch, most_runs: RunCount) {
  var form = sketch.form()
  form.most_runs = most_runs
  plan = Plan(form)
  list = export_of(plan)
  expect list.jobs.map(job => picks(form, job.values.values().join(" ")))
    == plan.jobs.map(job => job.map(value => some(value)))
  expect list.jobs.sum(job => job.minutes) == list.minutes
  runs = list.jobs.chunks_by(job => job.run)
  if list.jobs != [] {
    expect runs.map(run => run[0].run) == List.filled_by(plan.runs.size, at => at + 1)
    expect runs.map(run => run.size) == plan.runs.map(run => run.size)
    expect runs.map(run => run.sum(job => job.minutes)) == list.run_minutes
  }

  expect list.coverage == plan.coverage().name and list.untested_pairs.size == plan.untested.size
}

test "values that are off are listed in the form's order, and switching them on undoes it all" {
  var form = real_project()
  at_first = Plan(form)
  expect at_first.usable.size == 110

  switch(edit form, "s390x macos")
  plan = Plan(form)
  list = export_of(plan)
  expect list.coverage == "full" and plan.usable.size == 88
  expect json.encode(list.off_values) == `[{"os":"macos"},{"cpu":"s390x"}]`
  expect list.impossible_values == [] and list.untested_values == []
  expect list.jobs.all(job => job.values["os"] != "macos" and job.values["cpu"] != "s390x")

  switch(edit form, each("s390x macos", "macos s390x"))
  expect encode(Plan(form)) == encode(at_first)
}
