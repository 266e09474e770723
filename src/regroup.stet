// Tries the other ways to share the must-runs out among jobs. Sharing a job isn't always quickest,
// since two must-runs can between them force a slow value on it.
import ./form { Combination, Form, Job, Minutes, Pair }
import ./must_run
import ./quickest
import ./search
import ./terms {
  has_combination, is_acceptable, is_out_of_reach, is_permitted, is_tested, is_valid, machine_time,
  minutes_for, must_runs_take_at_least, takes_at_least,
}

// Replaces `best` with the quickest list that has the must-runs. If the steps run out, it's the
// quickest that was found by then.
pub fn improve(form: Form, edit best: List<Job>, edit steps_left: Size) {
  proved require is_acceptable(form, best)
  claim is_acceptable(form, best) and machine_time(form, best) <= machine_time(form, old best)
  claim if steps_left > 0 { must_runs_take_at_least(form, machine_time(form, best)) }

  ceiling = form.total_minutes(best)
  if grow(form, valid_must_runs(form), [], [], ceiling, :quickest, edit steps_left) is some(found) {
    best = found
  }
}

// Returns a list within the allowance that has the must-runs and tests one of the pairs.
pub fn make_room(
  form: Form,
  pairs: [Pair],
  allowance: Minutes,
  edit steps_left: Size,
) -> List<Job>? {
  claim if result is some(jobs) {
    is_acceptable(form, jobs)
      and machine_time(form, jobs) <= allowance
      and any pair in pairs { is_tested(jobs, pair) }
  } else {
    steps_left == 0 or every pair in pairs { is_out_of_reach(form, pair, allowance) }
  }

  valid = valid_must_runs(form)
  for pair in pairs {
    if steps_left == 0 { break }
    if list_with(form, valid, pair, allowance, edit steps_left) is some(jobs) { return jobs }
  }

  none
}

// The pair starts the first group, which must-runs may then join.
fn list_with(
  form: Form,
  valid: [Combination],
  pair: Pair,
  allowance: Minutes,
  edit steps_left: Size,
) -> List<Job>? {
  proved require are_the_valid(form, valid)
  claim steps_left <= old steps_left
  claim if result is some(jobs) {
    is_acceptable(form, jobs) and machine_time(form, jobs) <= allowance and is_tested(jobs, pair)
  } else {
    steps_left == 0 or is_out_of_reach(form, pair, allowance)
  }

  picks = form.picks_for(pair)
  job = try quickest.job(form, picks, allowance + 1, edit steps_left)
  found = grow(form, valid, [picks], [job], allowance + 1, :first, edit steps_left)
  prove every rival: List<List<Size>> {
    if steps_left > 0 and found is none and is_acceptable(form, rival) and is_tested(rival, pair) {
      machine_time(form, rival) > allowance
    }
  } by {
    is_in_some_group(form, [], form.picks_for(pair), rival, allowance + 1)
  }

  found
}

spec fn are_the_valid(form: Form, valid: [List<Size?>]) -> Bool {
  (every picks in valid { form.must_runs.has(picks) and is_valid(form, picks) })
    and every picks in form.must_runs { valid.has(picks) or not is_valid(form, picks) }
}

// Those with the most clashes come first.
fn valid_must_runs(form: Form) -> List<Combination> {
  claim are_the_valid(form, result)

  valid = form.must_runs.filter(picks => search.complete(form, picks) is not none)
  valid.sorted_by(picks => -count_clashes(picks, valid))
}

// Which of the lists that take less than its ceiling a search returns.
type Wanted = first | quickest

// The list begins with a job for each group.
spec fn follows(jobs: [List<Size>], groups: [List<Size?>]) -> Bool {
  groups.size <= jobs.size and every at, picks in groups { has_combination(jobs[at], picks) }
}

spec fn are_quickest(form: Form, jobs: [List<Size>], groups: [List<Size?>]) -> Bool {
  jobs.size == groups.size
    and every at, job in jobs { takes_at_least(form, groups[at], minutes_for(form, job)) }
}

// A group is the picks of some must-runs that share a job, and `jobs` has the quickest job for
// each. This tries a must-run that those jobs lack in each group, and then in a new one.
fn grow(
  form: Form,
  valid: [Combination],
  groups: [Combination],
  jobs: [Job],
  ceiling: Int,
  wanted: Wanted,
  edit steps_left: Size,
) -> List<Job>? {
  proved require are_the_valid(form, valid)
  proved require jobs.size == groups.size and every job in jobs { is_permitted(form, job) }
  proved require follows(jobs, groups) and (steps_left == 0 or are_quickest(form, jobs, groups))
  claim if result is some(found) {
    is_acceptable(form, found) and follows(found, groups) and machine_time(form, found) < ceiling
  }

  claim steps_left <= old steps_left
  claim every rival: List<List<Size>> {
    if steps_left > 0
        and (result is none or wanted is :quickest)
        and is_acceptable(form, rival)
        and follows(rival, groups) {
      machine_time(form, rival)
        >= if result is some(found) { machine_time(form, found) } else { ceiling }
    }
  }

  // Choosing the next must-run costs about a step for each.
  steps_left = max(steps_left - valid.size, 0)
  if steps_left == 0 { return none }
  minutes = form.total_minutes(jobs)
  prove every rival: List<List<Size>> {
    if is_acceptable(form, rival) and follows(rival, groups) {
      machine_time(form, rival) >= minutes
    }
  }

  if minutes >= ceiling { return none }
  next = hardest_left_out(valid, groups, jobs) else return copy jobs

  var best: List<Job>? = none, to_beat = ceiling
  for at in 0..groups.size + 1 {
    invariant if best is some(found) {
      is_acceptable(form, found)
        and follows(found, groups)
        and to_beat == machine_time(form, found) < ceiling
    } else {
      to_beat == ceiling
    }

    invariant steps_left == 0
      or every tried in 0..at { is_no_quicker_in(form, groups, next, tried, to_beat) }

    is_new = at == groups.size
    picks = if is_new { next } else { must_run.merged(groups[at], next) else continue }
    others = if is_new { minutes } else { minutes - form.job_minutes(jobs[at]) }
    job = quickest.job(form, picks, to_beat - others, edit steps_left) else {
      prove every rival: List<List<Size>> {
        if steps_left > 0
            and is_acceptable(form, rival)
            and follows(rival, groups)
            and at < rival.size
            and has_combination(rival[at], next) {
          machine_time(form, rival) >= to_beat
        }
      } by {
        no_quicker_with(form, groups, jobs, rival, at)
      }

      continue
    }

    found = grow(
      form,
      valid,
      with_at(groups, at, picks),
      with_at(jobs, at, job),
      to_beat,
      wanted,
      edit steps_left,
    ) else continue
    if wanted is :first { return found }
    to_beat = form.total_minutes(found)
    best = found
  }

  prove every rival: List<List<Size>> {
    if steps_left > 0 and is_acceptable(form, rival) and follows(rival, groups) {
      machine_time(form, rival) >= to_beat
    }
  } by {
    is_in_some_group(form, groups, next, rival, to_beat)
  }

  best
}

// Returns a must-run that no job has, and that clashes with the most groups.
fn hardest_left_out(valid: [Combination], groups: [Combination], jobs: [Job]) -> Combination? {
  claim if result is some(picks) {
    valid.has(picks)
  } else {
    every picks in valid {
      any job in jobs { has_combination(job, picks) }
    }
  }

  valid
    .filter(picks => not must_run.is_included(jobs, picks))
    .max_by(picks => count_clashes(picks, groups))
}

// Returns how many of the others pick a different value in some dimension. It only guides the
// search.
fn count_clashes(picks: Combination, others: [Combination]) -> Int {
  others.count(other => any dimension, pick in picks {
    pick is not none and other[dimension] is not none and other[dimension] != pick
  })
}

// Returns the list with one item replaced, or added if `at` is its end.
fn with_at<T: Copy>(items: [T], at: Size, take item: T) -> List<T> {
  var changed = copy items
  if at == items.size { changed.push(item) } else { changed[at] = item }
  changed
}

// No acceptable list that follows the groups, and has `next` in its job at `at`, is quicker.
spec fn is_no_quicker_in(
  form: Form,
  groups: [List<Size?>],
  next: [Size?],
  at: Int,
  minutes: Int,
) -> Bool {
  every rival: List<List<Size>> {
    if is_acceptable(form, rival)
        and follows(rival, groups)
        and 0 <= at < rival.size
        and has_combination(rival[at], next) {
      machine_time(form, rival) >= minutes
    }
  }
}

proof fn no_quicker_with(
  form: Form,
  groups: [List<Size?>],
  jobs: [List<Size>],
  rival: List<List<Size>>,
  at: Int,
) {
  require are_quickest(form, jobs, groups) and is_acceptable(form, rival) and follows(rival, groups)
  require 0 <= at <= jobs.size and at < rival.size
  claim machine_time(form, rival) - minutes_for(form, rival[at])
    >= machine_time(form, jobs) - if at < jobs.size { minutes_for(form, jobs[at]) } else { 0 }

  adds_up(
    form,
    if at < jobs.size { jobs.with_item_at(at, rival[at]) } else { jobs + [rival[at]] },
    rival,
  )
}

proof fn adds_up(form: Form, jobs: [List<Size>], rival: [List<Size>]) {
  require jobs.size <= rival.size
  require every at in 0..jobs.size { minutes_for(form, jobs[at]) <= minutes_for(form, rival[at]) }
  claim machine_time(form, rival) >= machine_time(form, jobs)

  if jobs.size > 0 { adds_up(form, jobs[1..], rival[1..]) }
}

// Some job of the rival has `next`. If it isn't a group's job, it can be moved to just after those.
proof fn is_in_some_group(
  form: Form,
  groups: [List<Size?>],
  next: List<Size?>,
  rival: List<List<Size>>,
  minutes: Int,
) {
  require any job in rival { has_combination(job, next) }
  require is_acceptable(form, rival) and follows(rival, groups)
  require every at in 0..groups.size + 1 { is_no_quicker_in(form, groups, next, at, minutes) }
  claim machine_time(form, rival) >= minutes

  if rival.find_where(job => has_combination(job, next)) is some(at) {
    if at > groups.size {
      moved = rival.with_item_at(groups.size, rival[at]).with_item_at(at, rival[groups.size])

      // Swapping two jobs leaves a list that's as good, and that one of the branches covers.
      prove is_acceptable(form, moved) and follows(moved, groups)

      // It takes as long as the rival, so its branch's bound holds for the rival too.
      prove machine_time(form, moved) == machine_time(form, rival)
      prove is_no_quicker_in(form, groups, next, groups.size, minutes)
    } else {
      prove is_no_quicker_in(form, groups, next, at, minutes)
    }
  }
}
