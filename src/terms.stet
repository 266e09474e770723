// What the spec's words mean. Claims are written in these terms, and no code calls them.
import ./form { Choice, Form, Pair, has_value }

pub spec fn has_choice(job: [Size], choice: Choice) -> Bool {
  choice.dimension < job.size and job[choice.dimension] == choice.value
}

pub spec fn has_pair(job: [Size], pair: Pair) -> Bool {
  has_choice(job, pair.first) and has_choice(job, pair.second)
}

pub spec fn has_combination(job: [Size], combination: [Size?]) -> Bool {
  job.size == combination.size
    and every dimension, pick in combination { pick is none or pick == job[dimension] }
}

pub spec fn is_off(form: Form, choice: Choice) -> Bool {
  has_value(form.dimensions, choice)
    and form.dimensions[choice.dimension].values[choice.value].is_off
}

// Each value that's picked is on the form, and isn't off.
pub spec fn are_on(form: Form, combination: [Size?]) -> Bool {
  every dimension, pick in combination {
    if pick is some(value) {
      has_value(form.dimensions, Choice { dimension, value })
        and not form.dimensions[dimension].values[value].is_off
    }
  }
}

// The job has one of each dimension's values, none that's off, and no forbidden pair.
pub spec fn is_permitted(form: Form, job: [Size]) -> Bool {
  job.size == form.dimensions.size
    and (every dimension, value in job {
      value < form.dimensions[dimension].values.size
        and not form.dimensions[dimension].values[value].is_off
    })
    and every pair in form.forbidden { not has_pair(job, pair) }
}

// Some permitted job has the combination.
pub spec fn is_valid(form: Form, combination: [Size?]) -> Bool {
  any job: List<Size> {
    is_permitted(form, job) and has_combination(job, combination)
  }
}

// Some permitted job has the pair.
pub spec fn is_usable(form: Form, pair: Pair) -> Bool {
  any job: List<Size> { is_permitted(form, job) and has_pair(job, pair) }
}

pub spec fn is_tested(jobs: [List<Size>], pair: Pair) -> Bool {
  any job in jobs { has_pair(job, pair) }
}

// Some permitted job has the value.
pub spec fn is_possible(form: Form, choice: Choice) -> Bool {
  any job: List<Size> { is_permitted(form, job) and has_choice(job, choice) }
}

pub spec fn is_built(jobs: [List<Size>], choice: Choice) -> Bool {
  any job in jobs { has_choice(job, choice) }
}

// The form has two or more dimensions, and some job is possible.
pub spec fn has_pairs_to_test(form: Form) -> Bool {
  form.dimensions.size >= 2 and any job: List<Size> { is_permitted(form, job) }
}

pub spec fn includes_must_runs(form: Form, jobs: [List<Size>]) -> Bool {
  every must_run in form.must_runs {
    if is_valid(form, must_run) {
      any job in jobs { has_combination(job, must_run) }
    }
  }
}

pub spec fn is_must_run_job(form: Form, job: [Size]) -> Bool {
  any must_run in form.must_runs { has_combination(job, must_run) }
}

spec fn extra_minutes(form: Form, dimension: Int, value: Int) -> Int {
  entry = form.dimensions.get(dimension) else return 0
  entry.values.get(value)?.extra_minutes else 0
}

pub spec fn minutes_for(form: Form, job: [Size]) -> Int {
  form.base_minutes + range_list(0, job.size).sum(at => extra_minutes(form, at, job[at]))
}

pub spec fn machine_time(form: Form, jobs: [List<Size>]) -> Int {
  jobs.sum(job => minutes_for(form, job))
}

// No permitted job that has the combination is quicker than this.
pub spec fn takes_at_least(form: Form, combination: [Size?], minutes: Int) -> Bool {
  every job: List<Size> {
    if is_permitted(form, job) and has_combination(job, combination) {
      minutes_for(form, job) >= minutes
    }
  }
}

// The list would do if time were no object: it's permitted, and has every valid must-run.
pub spec fn is_acceptable(form: Form, jobs: [List<Size>]) -> Bool {
  (every job in jobs { is_permitted(form, job) }) and includes_must_runs(form, jobs)
}

// No acceptable list is quicker than this.
pub spec fn must_runs_take_at_least(form: Form, minutes: Int) -> Bool {
  every jobs: List<List<Size>> {
    if is_acceptable(form, jobs) { machine_time(form, jobs) >= minutes }
  }
}

// No acceptable list that tests the pair fits the allowance.
pub spec fn is_out_of_reach(form: Form, pair: Pair, allowance: Int) -> Bool {
  every jobs: List<List<Size>> {
    if is_acceptable(form, jobs) and is_tested(jobs, pair) { machine_time(form, jobs) > allowance }
  }
}

// Each job has a must-run that no other job has.
pub spec fn are_all_needed(form: Form, jobs: [List<Size>]) -> Bool {
  every at in 0..jobs.size { is_needed(form, jobs, at) }
}

pub spec fn is_needed(form: Form, jobs: [List<Size>], at: Int) -> Bool {
  0 <= at < jobs.size and any must_run in form.must_runs {
    has_combination(jobs[at], must_run)
      and every other, job in jobs { other == at or not has_combination(job, must_run) }
  }
}

pub spec fn tests_new_pair(earlier: [List<Size>], job: [Size]) -> Bool {
  any pair: Pair { has_pair(job, pair) and not is_tested(earlier, pair) }
}

// Each job has a must-run that no other job of the run has, or tests a pair that no job before it
// does.
pub spec fn has_no_idle_job(form: Form, earlier: [List<Size>], run: [List<Size>]) -> Bool {
  every at, job in run {
    is_needed(form, run, at) or tests_new_pair(earlier + run[..at], job)
  }
}

pub spec data PairList { pairs: List<Pair> }

// The run tests at least this many different pairs that the earlier jobs don't.
pub spec fn has_new_pairs(earlier: [List<Size>], run: [List<Size>], count: Int) -> Bool {
  any list: PairList {
    list.pairs.size >= count and are_new_in(earlier, run, list.pairs)
  }
}

pub spec fn are_new_in(earlier: [List<Size>], run: [List<Size>], pairs: [Pair]) -> Bool {
  pairs.all_distinct(pair => pair)
    and every pair in pairs { is_tested(run, pair) and not is_tested(earlier, pair) }
}

// The rival doesn't test more new pairs than the run does.
pub spec fn tests_as_much(earlier: [List<Size>], run: [List<Size>], rival: [List<Size>]) -> Bool {
  every count: Int {
    if has_new_pairs(earlier, rival, count) { has_new_pairs(earlier, run, count) }
  }
}

// The run, with the choice in place of the value that its job at `at` has.
pub spec fn with_choice(run: [List<Size>], at: Int, choice: Choice) -> [List<Size>] {
  job = run.get(at) else return run
  if choice.dimension >= job.size { return run }
  run.with_item_at(at, job.with_item_at(choice.dimension, choice.value))
}

// Changing one value of a job that has a must-run never gives an acceptable run that fits the
// allowance and tests more new pairs.
pub spec fn no_change_tests_more(
  form: Form,
  earlier: [List<Size>],
  run: [List<Size>],
  allowance: Int,
) -> Bool {
  every at, job in run {
    every choice: Choice {
      if is_must_run_job(form, job)
          and is_acceptable(form, with_choice(run, at, choice))
          and machine_time(form, with_choice(run, at, choice)) <= allowance {
        tests_as_much(earlier, run, with_choice(run, at, choice))
      }
    }
  }
}

// The run may follow the earlier runs' jobs in a rotation.
pub spec fn is_later_run(
  form: Form,
  earlier: [List<Size>],
  run: [List<Size>],
  allowance: Int,
) -> Bool {
  is_acceptable(form, run)
    and machine_time(form, run) <= allowance
    and (any pair: Pair { is_tested(run, pair) and not is_tested(earlier, pair) })
    and has_no_idle_job(form, earlier, run)
    and no_change_tests_more(form, earlier, run, allowance)
}

// Every run's jobs, in order.
pub spec fn jobs_of(runs: [List<List<Size>>]) -> [List<Size>] {
  last = runs.last() else return []
  jobs_of(runs[..runs.size - 1]) + last
}

// Each run but the first may follow those before it.
pub spec fn are_later_runs(form: Form, runs: [List<List<Size>>], allowance: Int) -> Bool {
  every at in 1..runs.size { is_later_run(form, jobs_of(runs[..at]), runs[at], allowance) }
}

// No run has time left for a job that would test a pair which it and those before it don't.
pub spec fn leaves_no_room(form: Form, runs: [List<List<Size>>], allowance: Int) -> Bool {
  every at, run in runs {
    nothing_new_fits(form, jobs_of(runs[..at]) + run, allowance - machine_time(form, run))
  }
}

// No run that has the must-runs and fits the allowance could test a pair that these jobs don't.
pub spec fn no_run_would_help(form: Form, jobs: [List<Size>], allowance: Int) -> Bool {
  every pair: Pair {
    is_tested(jobs, pair) or is_out_of_reach(form, pair, allowance)
  }
}

// Every permitted job that would test something new takes longer than this.
pub spec fn nothing_new_fits(form: Form, jobs: [List<Size>], minutes_left: Int) -> Bool {
  every pair: Pair {
    is_tested(jobs, pair) or pair_takes_over(form, pair, minutes_left)
  }
}

pub spec fn pair_takes_over(form: Form, pair: Pair, minutes: Int) -> Bool {
  every job: List<Size> {
    if is_permitted(form, job) and has_pair(job, pair) { minutes_for(form, job) > minutes }
  }
}

// Each candidate that would test something new takes longer than this.
pub spec fn no_candidate_fits(
  form: Form,
  jobs: [List<Size>],
  candidates: [List<Size>],
  minutes_left: Int,
) -> Bool {
  every job in candidates {
    minutes_for(form, job) > minutes_left
      or every pair: Pair { is_tested(jobs, pair) or not has_pair(job, pair) }
  }
}
