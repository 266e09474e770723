import ./model
import ./samples { Sketch, picks, with_slow_oracle }

fn job_within(form: Form, wanted: Combination, ceiling: Int, steps: Size = 1000) -> Job? {
  var steps_left = steps
  job(form, wanted, ceiling, edit steps_left)
}

test "a slow value is taken only if the forbidden pairs leave no other" {
  form = with_slow_oracle()
  expect job_within(form, picks(form, "windows"), 1000) == [1, 0, 1]
  expect job_within(form, picks(form, "windows arm"), 111) == [1, 1, 2]
  expect job_within(form, picks(form, "windows arm"), 110) is none
  expect job_within(form, picks(form, "windows postgres"), 1000) is none
}

test "the search stops when its steps run out" {
  form = with_slow_oracle()
  expect job_within(form, picks(form, "windows arm"), 1000, steps: 2) is none
}

test "the job is as quick as any that's found by trying them all" (sketch: Sketch, ceiling: u8) {
  form = sketch.form()
  permitted = model.permitted_jobs(form)
  for wanted in form.must_runs + [form.nothing_picked()] {
    times =
      permitted.filter(job => model.agrees(job, wanted)).map(job => model.minutes(form, [job]))
    expect job_within(form, wanted, ceiling).map(job => model.minutes(form, [job]))
      == times.filter(minutes => minutes < ceiling).min()
  }
}
