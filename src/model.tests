// A slow and obvious model of the spec, which tries every job. It calls none of the planning code.
import ./form { Choice, Form, Pair }

pub fn permitted_jobs(form: Form) -> List<List<Size>> {
  var jobs: List<List<Size>> = [[]]
  for dimension in form.dimensions {
    jobs = jobs.flat_map(job => List.filled_by(dimension.values.size, value => job + [value]))
  }

  for at, dimension in form.dimensions { jobs.retain(job => not dimension.values[job[at]].is_off) }
  jobs.filter(job => form.forbidden.all(pair => {
    job[pair.first.dimension] != pair.first.value or job[pair.second.dimension] != pair.second.value
  }))
}

pub fn agrees(job: [Size], combination: [Size?]) -> Bool {
  for dimension, pick in combination {
    if pick is some(value) and value != job[dimension] { return false }
  }

  true
}

pub fn has_must_runs(form: Form, jobs: [List<Size>]) -> Bool {
  permitted = permitted_jobs(form)
  form.must_runs.all(picks => {
    jobs.any(job => agrees(job, picks)) or not permitted.any(job => agrees(job, picks))
  })
}

pub fn pairs_of(jobs: [List<Size>]) -> Set<Pair> {
  var pairs = Set<Pair>()
  for job in jobs {
    for a in 0..job.size {
      for b in a + 1..job.size {
        pairs.add(Pair {
          first: Choice { dimension: a, value: job[a] },
          second: Choice { dimension: b, value: job[b] },
        })
      }
    }
  }

  pairs
}

pub fn minutes(form: Form, jobs: [List<Size>]) -> Int {
  var total = jobs.size * form.base_minutes
  for at, dimension in form.dimensions {
    for job in jobs { total += dimension.values[job[at]].extra_minutes }
  }

  total
}

// Returns the time of the quickest list that has every must-run that can be run.
pub fn least_must_run_minutes(form: Form) -> Int {
  permitted = permitted_jobs(form)
  valid = form.must_runs.filter(picks => permitted.any(job => agrees(job, picks)))
  var known = Map<List<List<Size?>>, Int>()
  least_minutes(form, permitted, valid, edit known)
}

// Returns the pairs that some list within the allowance could test beside the must-runs.
pub fn pairs_within_reach(form: Form, allowance: Int) -> Set<Pair> {
  permitted = permitted_jobs(form)
  valid = form.must_runs.filter(picks => permitted.any(job => agrees(job, picks)))
  var known = Map<List<List<Size?>>, Int>(), affordable = List<List<Size>>()
  for job in permitted {
    rest = valid.filter(picks => not agrees(job, picks))
    if minutes(form, [job]) + least_minutes(form, permitted, rest, edit known) <= allowance {
      affordable.push(job)
    }
  }

  pairs_of(affordable)
}

// Tries every job for one must-run, and goes on with those that the job doesn't have. Any must-run
// would do, but the fullest has the fewest jobs to try.
fn least_minutes(
  form: Form,
  permitted: [List<Size>],
  waiting: List<List<Size?>>,
  edit known: Map<List<List<Size?>>, Int>,
) -> Int {
  fullest = waiting.max_by(picks => picks.count(pick => pick is not none)) else return 0
  if known.get(waiting) is some(least) { return least }
  var least = Int.max_value()
  for job in permitted.filter(job => agrees(job, fullest)) {
    rest = waiting.filter(picks => not agrees(job, picks))
    least = min(least, minutes(form, [job]) + least_minutes(form, permitted, rest, edit known))
  }

  known[waiting] = least
  least
}

// Returns the values that none of the jobs has, in the form's order and as in "cpu=s390x".
pub fn values_missing_from(form: Form, jobs: [List<Size>]) -> List<Text> {
  var missing = List<Text>()
  for at, dimension in form.dimensions {
    for position, value in dimension.values {
      if jobs.all(job => job[at] != position) { missing.push("{dimension.name}={value.name}") }
    }
  }

  missing
}

pub fn values_that_are_off(form: Form) -> List<Text> {
  form.dimensions.flat_map(dimension => {
    dimension.values.filter(value => value.is_off).map(value => "{dimension.name}={value.name}")
  })
}

// Checks a run that follows the earlier runs' jobs in a rotation.
pub fn expect_later_run(form: Form, earlier: [List<Size>], run: [List<Size>], allowance: Int) {
  permitted = permitted_jobs(form)
  expect run.all(job => permitted.has(job)) and has_must_runs(form, run)
  expect minutes(form, run) <= allowance and not pairs_of(earlier).has_all(pairs_of(run))
  for at, job in run {
    is_new = not pairs_of(earlier + run[..at]).has_all(pairs_of([job]))
    expect is_new or not has_must_runs(form, run[..at] + run[at + 1..])
  }

  count = pairs_of(earlier + run).size
  for changed in with_one_change(form, run) {
    if minutes(form, changed) <= allowance and has_must_runs(form, changed) {
      expect pairs_of(earlier + changed).size <= count
    }
  }
}

// Returns each run of permitted jobs that differs in one value of a job that has a must-run.
fn with_one_change(form: Form, run: [List<Size>]) -> List<List<List<Size>>> {
  var runs = List<List<List<Size>>>()
  for at, job in run {
    if not form.must_runs.any(picks => agrees(job, picks)) { continue }
    for other in permitted_jobs(form) {
      differences = List.filled_by(job.size, dimension => job[dimension] != other[dimension])
      if differences.count(differs => differs) == 1 {
        runs.push(run[..at] + [other] + run[at + 1..])
      }
    }
  }

  runs
}

pub fn nothing_new_fits(form: Form, jobs: [List<Size>], minutes_left: Int) -> Bool {
  fitting = permitted_jobs(form).filter(job => minutes(form, [job]) <= minutes_left)
  pairs_of(jobs).has_all(pairs_of(fitting))
}
