import ./samples { picks, switch, typed_form }

// Linux has to run, and has already been tested with x86.
fn with_linux_each_night() -> Form {
  var form = typed_form(["os: linux, windows", "cpu: x86, s390x +60, ppc +5, arm"])
  form.add_must_run(picks(form, "linux"))
  form
}

const earlier: List<Job> = [[0, 0]]

test "a must-run's job takes the quickest new value that's permitted and fits" {
  var form = with_linux_each_night()
  expect improved_run(form, earlier, [[0, 0]], 70) == [[0, 3]]
  form.forbid(picks(form, "linux arm"))
  expect improved_run(form, earlier, [[0, 0]], 70) == [[0, 2]]
  switch(edit form, "ppc")
  expect improved_run(form, earlier, [[0, 0]], 70) == [[0, 1]]
  expect improved_run(form, earlier, [[0, 0]], 69) == [[0, 0]]
}

test "a job gives up a must-run's value only if another job has the must-run" {
  form = with_linux_each_night()
  expect improved_run(form, [[0, 0], [0, 3]], [[0, 0]], 10) == [[0, 0]]
  expect improved_run(form, earlier, [[0, 0], [0, 3]], 20) == [[1, 0], [0, 3]]
}

test "a job that has no must-run is left as it is" {
  expect improved_run(with_linux_each_night(), [[1, 0]], [[0, 0], [1, 0]], 20) == [[0, 0], [1, 0]]
}
