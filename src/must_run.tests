import ./model
import ./samples { Sketch, picks, platforms, with_slow_arm }

test "must-runs share a job where they can" {
  var form = platforms()
  for names in ["windows", "arm sqlite", "macos mysql"] { form.add_must_run(picks(form, names)) }
  expect make_jobs(form, each(Goal.all)) == [[1, 1, 2], [2, 0, 1]]
}

test "must-runs get separate jobs if sharing would make a forbidden pair" {
  var form = platforms()
  form.forbid(picks(form, "windows arm"))
  for names in ["windows", "arm"] { form.add_must_run(picks(form, names)) }
  expect make_jobs(form, each(Goal.all)).size == 2
}

test "a must-run that can't be run gets no job" {
  var form = platforms()
  form.forbid(picks(form, "windows arm"))
  form.forbid(picks(form, "x86 mysql"))
  for names in ["windows arm", "windows mysql"] { form.add_must_run(picks(form, names)) }
  expect make_jobs(form, each(Goal.all)) == []
}

test "the open dimensions go to new pairs, or to quick values" {
  var form = with_slow_arm()
  for names in ["linux mysql", "linux sqlite"] { form.add_must_run(picks(form, names)) }
  expect make_jobs(form, :most_pairs) == [[0, 0, 1], [0, 1, 2]]
  expect make_jobs(form, :least_time) == [[0, 0, 1], [0, 0, 2]]
}

test "a must-run is included exactly when some permitted job has it" (sketch: Sketch, goal: Goal) {
  form = sketch.form()
  permitted = model.permitted_jobs(form)
  built = make_jobs(form, goal)
  expect built.all(job => permitted.has(job))
  for must_run in form.must_runs {
    expect built.any(job => model.agrees(job, must_run))
      == permitted.any(job => model.agrees(job, must_run))
  }
}
