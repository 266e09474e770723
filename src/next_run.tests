import ./form { Choice, Value }
import ./model
import ./samples { OpenSketch, Sketch, SpareMinutes, picks, plain_form, tight_allowance }

fn after(
  form: Form,
  earlier: [Job],
  allowance: Int,
  steps: Size = selection.search_steps,
) -> Outcome {
  usable = model.pairs_of(model.permitted_jobs(form))
  untested = usable.difference(model.pairs_of(earlier)).keys().sorted()
  find(form, earlier, untested, cover.remaining_jobs(form, []), Minutes(allowance), steps)
}

fn found(take jobs: List<Job>) -> Outcome { :found(Selection { jobs }) }

// The first value of the first dimension has to run, and the second's last value is slow.
fn with_open_must_run() -> Form {
  var form = plain_form([2, 3])
  form.change_value(Choice { dimension: 1, value: 2 }, Value { name: "slow", extra_minutes: 50 })
  form.add_must_run(picks(form, "v0.0"))
  form
}

test "a must-run is filled in with values that it hasn't had yet" {
  expect after(with_open_must_run(), [[0, 0]], 10) == found([[0, 1]])
  expect after(with_open_must_run(), [[0, 0], [0, 1]], 19) == :none_fits
}

test "a must-run takes a slow value only if a quick one wouldn't leave time to test more" {
  form = with_open_must_run()
  expect after(form, [[0, 0], [0, 1]], 60) == found([[0, 0], [1, 0], [1, 1]])
  expect after(form, [[0, 0], [0, 1], [1, 0], [1, 1]], 60) == found([[0, 2]])
}

test "a must-run job that only repeats gives its time up to one that has the must-run too" {
  form = with_open_must_run()
  run = fill_up(form, [[0, 0]], [[0, 0]], [[0, 1], [1, 0]], 20, selection.search_steps)
  expect run.jobs == [[0, 1], [1, 0]]
}

test "a search that runs out of steps doesn't say that no run fits" {
  expect after(with_open_must_run(), [[0, 0], [0, 1]], 19, steps: 1) == :cut_short
}

test "after any jobs, there's a run exactly when trying every job finds one" (
  sketch: Sketch,
  open: OpenSketch,
  numbers: List<u8>,
  spare: SpareMinutes,
) {
  form = each(sketch.form(), open.form())
  permitted = model.permitted_jobs(form)
  if permitted == [] { return }
  earlier = numbers.map(number => permitted[number % permitted.size])
  allowance = tight_allowance(form, spare)
  can_add = not model.pairs_of(earlier).has_all(model.pairs_within_reach(form, allowance))
  match after(form, earlier, allowance) {
    :found(run) => {
      expect can_add and not run.was_cut_short
      model.expect_later_run(form, earlier, run.jobs, allowance)
      expect model.nothing_new_fits(
        form,
        earlier + run.jobs,
        allowance - model.minutes(form, run.jobs),
      )
    }
    :none_fits => expect not can_add
    :cut_short => panic("a small form needs few steps")
  }
}
