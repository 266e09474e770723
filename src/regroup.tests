import ./form { Choice }
import ./model
import ./samples {
  OpenSketch, Sketch, SpareMinutes, picks, plain_form, tight_allowance, with_slow_oracle,
}

fn improved(form: Form, steps: Size) -> (List<Job>, Size) {
  var best = must_run.make_jobs(form, :most_pairs), steps_left = steps
  improve(form, edit best, edit steps_left)
  (best, steps_left)
}

test "must-runs are split up if sharing a job is slower, but only while there are steps left" {
  var form = with_slow_oracle()
  for names in ["windows", "arm"] { form.add_must_run(picks(form, names)) }
  expect improved(form, 100).0 == [[1, 0, 1], [0, 1, 0]]
  expect improved(form, 3) == ([[1, 1, 2]], 0)
}

test "the list is as quick as any that's found by trying every job" (sketch: Sketch) {
  form = sketch.form()
  (jobs, steps_left) = improved(form, 200_000)
  expect steps_left > 0 and model.minutes(form, jobs) == model.least_must_run_minutes(form)
}

// These ran out of steps until the must-runs with the most clashes were tried first.
test "twenty-one must-runs that overlap are settled" {
  var form = plain_form([3, 3, 3, 3])
  rows = "2.10 0.01 2.0. 2.1. 0.21 0.11 0.2. 1.2. 1..1 2.2. 1.0. ..12 2... 0.1. 2.11 2.20 0.22 1... 0..0 2.21 0..."
  for row in rows.words() {
    form.add_must_run(row.char_list().map(digit => digit.to_digit(10).map(value => Size(value))))
  }

  (jobs, steps_left) = improved(form, 10_000)
  expect steps_left > 0 and model.minutes(form, jobs) == model.least_must_run_minutes(form)
}

fn room_for(form: Form, pair: Pair, allowance: Int, steps: Size = 200_000) -> List<Job>? {
  var steps_left = steps
  make_room(form, [pair], Minutes(allowance), edit steps_left)
}

test "must-runs are shared out differently to make room for a pair" {
  var form = plain_form([2, 2])
  for names in ["v0.0", "v1.0", "v1.1"] { form.add_must_run(picks(form, names)) }
  pair = Pair {
    first: Choice { dimension: 0, value: 1 },
    second: Choice { dimension: 1, value: 0 },
  }

  expect room_for(form, pair, 20) == [[1, 0], [0, 1]]
  expect room_for(form, pair, 19) is none and room_for(form, pair, 20, steps: 2) is none
}

test "there's room for a pair exactly when trying every job finds some" (
  sketch: Sketch,
  open: OpenSketch,
  spare: SpareMinutes,
) {
  form = each(sketch.form(), open.form())
  allowance = tight_allowance(form, spare)
  permitted = model.permitted_jobs(form)
  within_reach = model.pairs_within_reach(form, allowance)
  for pair in model.pairs_of(permitted) {
    found = room_for(form, pair, allowance)
    expect (found is not none) == within_reach.has(pair)
    jobs = found else continue
    expect jobs.all(job => permitted.has(job)) and model.has_must_runs(form, jobs)
    expect model.pairs_of(jobs).has(pair) and model.minutes(form, jobs) <= allowance
  }
}
