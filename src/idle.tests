import ./samples { picks, platforms }

test "a job is dropped if the others have all of its must-runs" {
  var form = platforms()
  for names in ["linux", "arm"] { form.add_must_run(picks(form, names)) }
  var run: List<Job> = [[0, 0, 0], [1, 0, 0], [0, 0, 1], [2, 1, 0]]
  drop_jobs(form, edit run, keep_for: :must_runs)
  expect run == [[0, 0, 1], [2, 1, 0]]
}

test "in a later run, a job stays for a pair that no job before it tests" {
  var form = platforms()
  form.add_must_run(picks(form, "linux"))
  earlier: List<Job> = [[0, 0, 0], [1, 0, 0]]
  var run: List<Job> = [[0, 0, 0], [1, 0, 0], [2, 1, 0], [2, 1, 0]]
  drop_jobs(form, edit run, keep_for: :must_runs_or_new_pairs(earlier))
  expect run == [[0, 0, 0], [2, 1, 0]]
}
