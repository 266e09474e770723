import ./model
import ./samples { Sketch, make_all_differ, picks, plain_form, platforms }

test "two values that between them rule out a third dimension can't be completed" {
  var form = platforms()
  form.forbid(picks(form, "windows arm"))
  form.forbid(picks(form, "x86 mysql"))
  expect complete(form, picks(form, "windows mysql")) is none
  expect complete(form, picks(form, "windows arm")) is none
  expect complete(form, picks(form, "mysql")) == [0, 1, 1]
}

test "a job is found exactly when trying every job finds one" (sketch: Sketch) {
  form = sketch.form()
  permitted = model.permitted_jobs(form)
  for wanted in form.must_runs + [form.nothing_picked()] {
    matching = permitted.filter(job => model.agrees(job, wanted))
    if complete(form, wanted) is some(job) {
      expect matching.has(job)
    } else {
      expect matching == []
    }
  }
}

test "a contradiction behind sixty unrelated options is found quickly" {
  var form = plain_form(List.filled(60, 2) + [4, 4, 4, 4, 4])
  make_all_differ(edit form, [60, 61, 62, 63, 64])
  expect complete(form, form.nothing_picked()) is none
}
