import ./cover
import ./model
import ./plan { Plan }
import ./samples { OpenSketch, Sketch, picks, with_slow_arm }

test "a job takes the base time plus its values' extra time" {
  expect with_slow_arm().total_minutes([[0, 0, 0], [0, 1, 0]]) == 10 + 40
}

test "the jobs that test the most per minute are kept, up to the last minute" {
  candidates: List<Job> = [[0, 1, 0], [1, 0, 1], [1, 0, 2], [2, 0, 0]]
  expect fit(with_slow_arm(), candidates, 9).jobs == []
  expect fit(with_slow_arm(), candidates, 29).jobs == [[1, 0, 1], [2, 0, 0]]
  expect fit(with_slow_arm(), candidates, 69).jobs
    == [[1, 0, 1], [2, 0, 0], [1, 0, 2], [0, 0, 0], [0, 0, 1], [0, 0, 2]]
  expect fit(with_slow_arm(), candidates, 70).jobs == [[1, 0, 1], [2, 0, 0], [1, 0, 2], [0, 1, 0]]
}

test "must-runs take quick values when they wouldn't fit, and stay even if they still don't" {
  var form = with_slow_arm()
  for names in ["linux mysql", "linux sqlite"] { form.add_must_run(picks(form, names)) }
  expect usual_start(form, 50, search_steps).jobs == [[0, 0, 1], [0, 1, 2]]
  expect fit(form, [], 50).jobs == [[0, 0, 1], [0, 0, 2], [0, 0, 0], [1, 0, 0], [1, 0, 1]]
  expect fit(form, [], 49).jobs == [[0, 0, 1], [0, 0, 2], [0, 0, 0], [1, 0, 0]]
  expect fit(form, [], each(29, 20, 0)).jobs == [[0, 0, 1], [0, 0, 2]]
}

test "no job that would fit and test something new is left out" (sketch: Sketch) {
  form = sketch.form()
  allowance = form.allowance else 45
  candidates = cover.remaining_jobs(form, [])
  jobs = fit(form, candidates, allowance).jobs
  for job in candidates {
    is_new = model.pairs_of(jobs + [job]) != model.pairs_of(jobs)
    expect not (is_new and model.minutes(form, jobs + [job]) <= allowance)
  }
}

fn filled_up(plan: Plan, take jobs: List<Job>, allowance: Minutes) -> List<Job> {
  if model.minutes(plan.form, jobs) > allowance { return jobs }
  var steps_left = search_steps
  add_candidates(plan.form, [], plan.full_jobs, allowance, edit jobs)
  top_up(plan.form, [], allowance, edit jobs, edit steps_left)
  jobs
}

test "quick must-run jobs are used exactly when they fit and get more pairs tested" (
  sketch: Sketch,
  open: OpenSketch,
) {
  var form = each(sketch.form(), open.form())

  // The choice is closest when the must-run jobs only just fit.
  tight = model.minutes(form, must_run.make_jobs(form, each(must_run.Goal.all)))
  allowance = Minutes(each(form.allowance else 45, tight, tight + 25))
  form.allowance = allowance
  plan = Plan(form)
  usual = filled_up(plan, usual_start(form, allowance, search_steps).jobs, allowance)
  quick = filled_up(plan, must_run.make_jobs(form, :least_time), allowance)
  is_quick_better = model.minutes(form, quick) <= allowance
    and model.pairs_of(quick).size > model.pairs_of(usual).size
  expect plan.jobs
    == if allowance >= plan.full_minutes {
      plan.full_jobs
    } else if is_quick_better {
      quick
    } else {
      usual
    }
}
