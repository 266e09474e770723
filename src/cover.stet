// Builds jobs until every usable pair is tested.
import ./form { Choice, Form, Job, Pair }
import ./greedy
import ./tally { Tally }
import ./terms {
  has_combination, has_pair, is_built, is_permitted, is_tested, is_usable, tests_new_pair,
}

// Returns every pair of values that are on, from different dimensions, whether or not it's usable.
pub fn all_pairs(form: Form) -> List<Pair> {
  claim every pair: Pair {
    result.has(pair) == (form.is_on(pair.first) and form.is_on(pair.second))
  }

  choices = all_choices(form).filter(choice => form.is_on(choice))
  var pairs = List<Pair>()
  for i, first in choices {
    invariant every pair: Pair {
      if choices[..i].has(pair.first) and choices.has(pair.second) { pairs.has(pair) }
    }

    for second in choices {
      if first.dimension < second.dimension { pairs.push(Pair { first, second }) }
    }
  }

  pairs
}

// Returns every value, in the form's order.
pub fn all_choices(form: Form) -> List<Choice> {
  claim every choice: Choice { result.has(choice) == form.offers(choice) }

  var choices = List<Choice>()
  for dimension, entry in form.dimensions {
    for value in 0..entry.values.size {
      invariant every choice: Choice {
        if form.offers(choice) and (choice.dimension, choice.value) < (dimension, value) {
          choices.has(choice)
        }
      }

      choices.push(Choice { dimension, value })
    }
  }

  choices
}

pub fn any_tests(jobs: [Job], pair: Pair) -> Bool {
  claim result == is_tested(jobs, pair)

  jobs.any(job => pair.is_in(job))
}

pub fn adds_pair(earlier: [Job], job: Job) -> Bool {
  claim result == tests_new_pair(earlier, job)

  pairs_in(job).any(pair => not any_tests(earlier, pair))
}

pub fn count_tested(form: Form, jobs: [Job]) -> Size {
  all_pairs(form).count(pair => any_tests(jobs, pair))
}

pub fn any_builds(jobs: [Job], choice: Choice) -> Bool {
  claim result == is_built(jobs, choice)

  jobs.any(job => job[choice.dimension] == choice.value)
}

// Returns the jobs to add to `given`, so that together they test every usable pair.
pub fn remaining_jobs(form: Form, given: [Job]) -> List<Job> {
  claim every job in result { is_permitted(form, job) }
  claim every pair: Pair {
    if is_usable(form, pair) { is_tested(given, pair) or is_tested(result, pair) }
  }

  var tally = Tally.new(form), jobs = List<Job>()
  for job in given { tally.record(job) }
  pairs = hardest_first(form, all_pairs(form))
  for at, pair in pairs {
    invariant every job in jobs { is_permitted(form, job) }

    // Each pair that has had its turn is in a job, unless no job could have it.
    invariant every done in pairs[..at] {
      if is_usable(form, done) { is_tested(given, done) or is_tested(jobs, done) }
    }

    if any_tests(given, pair) or any_tests(jobs, pair) { continue }
    if job_for_pair(form, pair, tally) is some(job) {
      tally.record(job)
      jobs.push(job)
    } else {
      tally.cross_off(pair.first, pair.second)
    }
  }

  without_redundant(given, jobs)
}

// Slow values and large dimensions force jobs on the list anyway. When those come first, the other
// pairs ride along in them.
fn hardest_first(form: Form, pairs: [Pair]) -> List<Pair> {
  claim every pair: Pair { result.has(pair) == pairs.has(pair) }

  on_counts = form.dimensions.map(dimension => dimension.count_on())
  pairs.sorted_by(pair => {
    extra_minutes = form.value(pair.first).extra_minutes + form.value(pair.second).extra_minutes
    first_size = on_counts[pair.first.dimension]
    second_size = on_counts[pair.second.dimension]
    (-extra_minutes, -(first_size * second_size))
  })
}

fn job_for_pair(form: Form, pair: Pair, tally: Tally) -> Job? {
  claim if result is some(job) {
    is_permitted(form, job) and has_pair(job, pair)
  } else {
    not is_usable(form, pair)
  }

  greedy.most_useful_job(form, form.picks_for(pair), tally)
}

// Drops each job whose pairs all turned up again in other jobs.
fn without_redundant(given: [Job], jobs: [Job]) -> List<Job> {
  claim every job in result { jobs.has(job) }
  claim every pair: Pair {
    if is_tested(jobs, pair) { is_tested(given, pair) or is_tested(result, pair) }
  }

  var kept = List<Job>()
  for at, job in jobs {
    invariant every pair: Pair {
      if is_tested(jobs, pair) {
        is_tested(given, pair) or is_tested(kept, pair) or is_tested(jobs[at..], pair)
      }
    }

    is_needed = pairs_in(job).any(pair => {
      not (any_tests(given, pair) or any_tests(kept, pair) or any_tests(jobs[at + 1..], pair))
    })

    if is_needed { kept.push(job) }
  }

  kept
}

fn pairs_in(job: Job) -> List<Pair> {
  claim every pair: Pair { result.has(pair) == has_pair(job, pair) }

  var pairs = List<Pair>()
  for dimension, value in job {
    for other in 0..dimension {
      pairs.push(Pair {
        first: Choice { dimension: other, value: job[other] },
        second: Choice { dimension, value },
      })
    }
  }

  pairs
}
