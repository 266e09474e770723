// Builds the jobs that hold the must-run combinations.
import ./form { Combination, Form, Job }
import ./greedy
import ./search
import ./tally { Tally }
import ./terms { has_combination, includes_must_runs, is_must_run_job, is_permitted }

// What to aim for in the dimensions that the must-runs leave open.
pub type Goal = most_pairs | least_time

// Pairs that the `earlier` runs' jobs test don't count toward the most pairs.
pub fn make_jobs(form: Form, goal: Goal, earlier: [Job] = []) -> List<Job> {
  claim every job in result { is_permitted(form, job) and is_must_run_job(form, job) }
  claim includes_must_runs(form, result)

  var tally = Tally.new(form), built = List<Job>()
  for job in earlier { tally.record(job) }
  for must_run in form.must_runs {
    if is_included(built, must_run) or search.complete(form, must_run) is none { continue }
    picks = with_companions(form, must_run, built)
    found = match goal {
      :most_pairs => greedy.most_useful_job(form, picks, tally)
      :least_time => greedy.quickest_job(form, picks)
    }

    job = found else panic("the picks were just found to be valid")
    tally.record(job)
    built.push(job)
  }

  built
}

pub fn is_only_in(must_run: Combination, built: [Job], at: Size) -> Bool {
  require at < built.size
  claim result
    == (has_combination(built[at], must_run)
      and every other, job in built { other == at or not has_combination(job, must_run) })

  is_in(must_run, built[at])
    and not is_included(built[..at], must_run)
    and not is_included(built[at + 1..], must_run)
}

pub fn is_in(combination: Combination, job: Job) -> Bool {
  require combination.size == job.size
  claim result == has_combination(job, combination)

  for dimension, pick in combination {
    if pick is some(value) and value != job[dimension] { return false }
  }

  true
}

pub fn is_included(built: [Job], must_run: Combination) -> Bool {
  built.any(job => is_in(must_run, job))
}

// Adds the picks of each must-run that's still waiting for a job, and can share this one's.
fn with_companions(form: Form, must_run: Combination, built: [Job]) -> Combination {
  claim keeps_picks(result, must_run)

  var picks = must_run
  for other in form.must_runs {
    if is_included(built, other) { continue }
    if merged(picks, other) is some(both) and search.complete(form, both) is not none {
      picks = both
    }
  }

  picks
}

// Returns none if the two pick different values in some dimension.
pub fn merged(picks: Combination, other: Combination) -> Combination? {
  claim if result is some(both) { keeps_picks(both, picks) }
  claim every job: List<Size> {
    if has_combination(job, picks) and has_combination(job, other) {
      result is some(both) and has_combination(job, both)
    }
  }

  var both = picks
  for dimension, pick in other {
    value = pick else continue
    if both[dimension] is some(taken) and taken != value { return none }
    both[dimension] = value
  }

  both
}

spec fn keeps_picks(wider: [Size?], picks: [Size?]) -> Bool {
  wider.size == picks.size
    and every dimension, pick in picks { pick is none or wider[dimension] == pick }
}
