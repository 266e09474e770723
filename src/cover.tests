import ./model
import ./samples { Sketch, plain_form }

test "the jobs are permitted, test every usable pair, and are all needed" (sketch: Sketch) {
  form = sketch.form()
  permitted = model.permitted_jobs(form)
  jobs = remaining_jobs(form, [])
  expect jobs.all(job => permitted.has(job))
  expect model.pairs_of(jobs) == model.pairs_of(permitted)
  for at in 0..jobs.size {
    expect model.pairs_of(jobs[..at] + jobs[at + 1..]) != model.pairs_of(permitted)
  }
}

test "pairs in the given jobs aren't tested again" {
  expect remaining_jobs(plain_form([2, 2]), [[0, 0], [1, 0], [1, 1]]) == [[0, 1]]
}

fn job_count(sizes: [Int]) -> Int { remaining_jobs(plain_form(sizes), []).size }

test "these small forms get the fewest jobs possible" {
  expect job_count([2, 2, 2]) == 4
  expect job_count([3, 3, 3, 3]) == 9
  expect job_count([5, 4, 3, 3, 2, 2]) == 20
}

// The bounds are what the planner reached when it was written, so that a change can't lengthen the
// lists unnoticed.
test "larger forms get short lists" {
  expect job_count(List.filled(10, 2)) <= 8
  expect job_count(List.filled(13, 3)) <= 19
  expect job_count(List.filled(6, 5)) <= 34
  expect job_count(List.filled(100, 2)) <= 14
  expect job_count(List.filled(20, 10)) <= 201
}
