// Changes single values in a later run's must-run jobs, for as long as that tests more new pairs.
// Those jobs are in every run, so a value that only repeats the earlier runs is wasted each night.
part refine_lemmas

import ./form { Choice, Form, Job, Minutes, Pair }
import ./must_run
import ./terms {
  PairList, are_new_in, has_choice, has_new_pairs, is_acceptable, is_must_run_job, is_tested,
  machine_time, no_change_tests_more, tests_as_much, with_choice,
}

// This needs no limit on its steps, since each change tests more of the pairs.
pub fn improved_run(form: Form, earlier: [Job], start: [Job], allowance: Minutes) -> List<Job> {
  proved require is_acceptable(form, start) and machine_time(form, start) <= allowance
  claim is_acceptable(form, result) and machine_time(form, result) <= allowance
  claim tests_as_much(earlier, result, start)
  claim no_change_tests_more(form, earlier, result, allowance)

  var run = copy start
  loop {
    var is_changed = false
    for at in 0..run.size {
      invariant is_changed or every done in 0..at {
        if is_must_run_job(form, run[done]) {
          is_settled(form, earlier, run, done, form.dimensions.size, allowance)
        }
      }

      if form.must_runs.any(picks => must_run.is_in(picks, run[at]))
          and improve_job(form, earlier, edit run, at, allowance) {
        is_changed = true
      }
    }

    if not is_changed { return run }
  }
}

// Gives each dimension one turn, and returns whether the job changed.
fn improve_job(
  form: Form,
  earlier: [Job],
  edit run: List<Job>,
  at: Size,
  allowance: Minutes,
) -> Bool {
  proved require at < run.size and is_acceptable(form, run) and machine_time(form, run) <= allowance
  claim run.size == old run.size
    and is_acceptable(form, run)
    and machine_time(form, run) <= allowance
  claim tests_as_much(earlier, run, old run)
  claim result
    or (run == old run and is_settled(form, earlier, run, at, form.dimensions.size, allowance))

  var is_changed = false
  for dimension in 0..form.dimensions.size {
    invariant is_changed
      or (run == old run and is_settled(form, earlier, run, at, dimension, allowance))

    if better_value(form, earlier, run, at, dimension, allowance) is some(value) {
      run[at][dimension] = value
      is_changed = true
    }
  }

  is_changed
}

// Of the values that the job at `at` could have instead, and that would test more, this returns the
// one that tests the most, and the quicker in a tie.
fn better_value(
  form: Form,
  earlier: [Job],
  run: [Job],
  at: Size,
  dimension: Size,
  allowance: Minutes,
) -> Size? {
  proved require at < run.size and dimension < form.dimensions.size and is_acceptable(form, run)
  claim if result is some(value) {
    can_take(form, run, at, Choice { dimension, value }, allowance)
      and tests_as_much(earlier, with_choice(run, at, Choice { dimension, value }), run)
  } else {
    every value: Size {
      is_no_better(form, earlier, run, at, Choice { dimension, value }, allowance)
    }
  }

  counts = count_own_pairs(form, earlier, run, at, dimension)
  current = counts[run[at][dimension]]
  prove every value, count in counts {
    if count > current {
      tests_as_much(earlier, with_choice(run, at, Choice { dimension, value }), run)
    } else {
      tests_as_much(earlier, run, with_choice(run, at, Choice { dimension, value }))
    }
  } by {
    own_pairs_decide(earlier, run, at, Choice { dimension, value })
  }

  minutes_left = allowance - form.total_minutes(run)
  values = form.dimensions[dimension].values
  var best: Size? = none
  for value, count in counts {
    invariant if best is some(found) {
      found < value
        and counts[found] > current
        and can_take(form, run, at, Choice { dimension, value: found }, allowance)
    } else {
      every done in 0..value {
        is_no_better(form, earlier, run, at, Choice { dimension, value: done }, allowance)
      }
    }

    if count <= current
        or not can_change(form, run, at, Choice { dimension, value }, minutes_left) {
      continue
    }

    if best is some(rival)
        and (counts[rival], -values[rival].extra_minutes) >= (count, -values[value].extra_minutes) {
      continue
    }

    best = value
  }

  best
}

fn can_change(form: Form, run: [Job], at: Size, choice: Choice, minutes_left: Int) -> Bool {
  proved require at < run.size and form.offers(choice) and is_acceptable(form, run)
  claim result == can_take(form, run, at, choice, machine_time(form, run) + minutes_left)

  var job = copy run[at]
  job[choice.dimension] = choice.value
  prove with_choice(run, at, choice) == run.with_item_at(at, job)
  form.is_on(choice)
    and form.job_minutes(job) - form.job_minutes(run[at]) <= minutes_left
    and form.must_runs.all(
      picks => must_run.is_in(picks, job) or not must_run.is_only_in(picks, run, at)
    )
    and not form.forbidden.any(pair => pair.is_in(job))
}

// For each of the dimension's values, returns how many of the pairs that it would make in the job
// at `at` are in no other job.
fn count_own_pairs(
  form: Form,
  earlier: [Job],
  run: [Job],
  at: Size,
  dimension: Size,
) -> List<Size> {
  proved require at < run.size and dimension < form.dimensions.size and dimension < run[at].size
  claim result.size == form.dimensions[dimension].values.size and every value, count in result {
    count == own_count(earlier, run, at, Choice { dimension, value })
  }

  job = run[at]
  partners = List.filled_by(job.size, partner => partner != dimension)
  var is_own = List.filled(form.dimensions[dimension].values.size, partners)
  cross_off(edit is_own, earlier, job, dimension)
  cross_off(edit is_own, run[..at], job, dimension)
  cross_off(edit is_own, run[at + 1..], job, dimension)
  prove every value, row in is_own {
    row.count(is_left => is_left) == own_count(earlier, run, at, Choice { dimension, value })
  } by {
    row_is_counted(row, all_but(earlier, run, at), job, Choice { dimension, value }, job.size)
  }

  is_own.map(row => row.count(is_left => is_left))
}

// `is_own` has a row for each of the dimension's values, and a column for each of the job's.
fn cross_off(edit is_own: List<List<Bool>>, others: [Job], job: Job, dimension: Size) {
  proved require every row in is_own { row.size == job.size }
  claim is_crossed_off(is_own, old is_own, others, job, dimension)

  for other in others { cross_off_shared(edit is_own[other[dimension]], other, job) }
}

fn cross_off_shared(edit row: List<Bool>, other: Job, job: Job) {
  claim row.size == old row.size and every partner, value in job {
    partner < other.size
      and if partner < row.size {
        row[partner] == ((old row)[partner] and other[partner] != value)
      }
  }

  for partner, value in job {
    if other[partner] == value { row[partner] = false }
  }
}
