// Tries the other ways to share the must-runs out among jobs. Sharing a job isn't always quickest,
// since two must-runs can between them force a slow value on it.
import ./form { Combination, Form, Job }
import ./must_run
import ./quickest
import ./search
import ./terms {
  has_combination, is_acceptable, is_permitted, is_valid, machine_time, minutes_for,
  must_runs_take_at_least, takes_at_least,
}

// Replaces `best` with the quickest list that has the must-runs. If the steps run out, it's the
// quickest that was found by then.
pub fn improve(form: Form, edit best: List<Job>, edit steps_left: Size) {
  proved require is_acceptable(form, best)
  claim is_acceptable(form, best) and machine_time(form, best) <= machine_time(form, old best)
  claim if steps_left > 0 { must_runs_take_at_least(form, machine_time(form, best)) }

  valid = form.must_runs.filter(picks => search.complete(form, picks) is not none)
  most_clashes_first = valid.sorted_by(picks => -count_clashes(picks, valid))
  grow(form, most_clashes_first, [], [], edit best, edit steps_left)
}

// The list begins with a job for each group.
spec fn follows(jobs: [List<Size>], groups: [List<Size?>]) -> Bool {
  groups.size <= jobs.size and every at, picks in groups { has_combination(jobs[at], picks) }
}

spec fn are_quickest(form: Form, jobs: [List<Size>], groups: [List<Size?>]) -> Bool {
  jobs.size == groups.size
    and every at, job in jobs { takes_at_least(form, groups[at], minutes_for(form, job)) }
}

// A group is the picks of some must-runs that share a job, and `jobs` has the quickest job for
// each. This tries a must-run that those jobs lack in each group, and then in a new one.
fn grow(
  form: Form,
  valid: [Combination],
  groups: [Combination],
  jobs: [Job],
  edit best: List<Job>,
  edit steps_left: Size,
) {
  proved require every picks in valid { form.must_runs.has(picks) and is_valid(form, picks) }
  proved require every picks in form.must_runs { valid.has(picks) or not is_valid(form, picks) }
  proved require jobs.size == groups.size and every job in jobs { is_permitted(form, job) }
  proved require steps_left == 0 or are_quickest(form, jobs, groups)
  proved require is_acceptable(form, best)
  claim is_acceptable(form, best) and machine_time(form, best) <= machine_time(form, old best)
  claim steps_left <= old steps_left
  claim every rival: List<List<Size>> {
    if steps_left > 0 and is_acceptable(form, rival) and follows(rival, groups) {
      machine_time(form, rival) >= machine_time(form, best)
    }
  }

  // Choosing the next must-run costs about a step for each.
  steps_left = max(steps_left - valid.size, 0)
  if steps_left == 0 { return }
  minutes = form.total_minutes(jobs)
  prove every rival: List<List<Size>> {
    if is_acceptable(form, rival) and follows(rival, groups) {
      machine_time(form, rival) >= minutes
    }
  }

  if minutes >= form.total_minutes(best) { return }
  next = hardest_left_out(valid, groups, jobs) else {
    best = copy jobs
    return
  }

  for at in 0..groups.size + 1 {
    invariant steps_left == 0 or every tried in 0..at {
      is_no_quicker_in(form, groups, next, tried, machine_time(form, best))
    }

    is_new = at == groups.size
    picks = if is_new { next } else { must_run.merged(groups[at], next) else continue }
    others = if is_new { minutes } else { minutes - form.job_minutes(jobs[at]) }
    spec ceiling = machine_time(form, best) - others
    job = quickest.job(form, picks, form.total_minutes(best) - others, edit steps_left) else {
      prove every rival: List<List<Size>> {
        if steps_left > 0
            and is_acceptable(form, rival)
            and follows(rival, groups)
            and at < rival.size
            and has_combination(rival[at], next) {
          machine_time(form, rival) >= machine_time(form, best)
        }
      } by {
        no_quicker_with(form, groups, jobs, rival, at)
      }

      continue
    }

    grow(
      form,
      valid,
      with_at(groups, at, picks),
      with_at(jobs, at, job),
      edit best,
      edit steps_left,
    )
  }

  prove every rival: List<List<Size>> {
    if steps_left > 0 and is_acceptable(form, rival) and follows(rival, groups) {
      machine_time(form, rival) >= machine_time(form, best)
    }
  } by {
    is_in_some_group(form, groups, next, rival, machine_time(form, best))
  }
}

// Returns a must-run that no job has, and that clashes with the most groups.
fn hardest_left_out(valid: [Combination], groups: [Combination], jobs: [Job]) -> Combination? {
  claim if result is some(picks) {
    valid.has(picks)
  } else {
    every picks in valid {
      any job in jobs { has_combination(job, picks) }
    }
  }

  valid
    .filter(picks => not must_run.is_included(jobs, picks))
    .max_by(picks => count_clashes(picks, groups))
}

// Returns how many of the others pick a different value in some dimension. It only guides the
// search.
fn count_clashes(picks: Combination, others: [Combination]) -> Int {
  others.count(other => any dimension, pick in picks {
    pick is not none and other[dimension] is not none and other[dimension] != pick
  })
}

// Returns the list with one item replaced, or added if `at` is its end.
fn with_at<T: Copy>(items: [T], at: Size, take item: T) -> List<T> {
  var changed = copy items
  if at == items.size { changed.push(item) } else { changed[at] = item }
  changed
}

// No acceptable list that follows the groups, and has `next` in its job at `at`, is quicker.
spec fn is_no_quicker_in(
  form: Form,
  groups: [List<Size?>],
  next: [Size?],
  at: Int,
  minutes: Int,
) -> Bool {
  every rival: List<List<Size>> {
    if is_acceptable(form, rival)
        and follows(rival, groups)
        and 0 <= at < rival.size
        and has_combination(rival[at], next) {
      machine_time(form, rival) >= minutes
    }
  }
}

proof fn no_quicker_with(
  form: Form,
  groups: [List<Size?>],
  jobs: [List<Size>],
  rival: List<List<Size>>,
  at: Int,
) {
  require are_quickest(form, jobs, groups) and is_acceptable(form, rival) and follows(rival, groups)
  require 0 <= at <= jobs.size and at < rival.size
  claim machine_time(form, rival) - minutes_for(form, rival[at])
    >= machine_time(form, jobs) - if at < jobs.size { minutes_for(form, jobs[at]) } else { 0 }

  adds_up(
    form,
    if at < jobs.size { jobs.with_item_at(at, rival[at]) } else { jobs + [rival[at]] },
    rival,
  )
}

proof fn adds_up(form: Form, jobs: [List<Size>], rival: [List<Size>]) {
  require jobs.size <= rival.size
  require every at in 0..jobs.size { minutes_for(form, jobs[at]) <= minutes_for(form, rival[at]) }
  claim machine_time(form, rival) >= machine_time(form, jobs)

  if jobs.size > 0 { adds_up(form, jobs[1..], rival[1..]) }
}

// Some job of the rival has `next`. If it isn't a group's job, it can be moved to just after those.
proof fn is_in_some_group(
  form: Form,
  groups: [List<Size?>],
  next: List<Size?>,
  rival: List<List<Size>>,
  minutes: Int,
) {
  require form.must_runs.has(next) and is_valid(form, next)
  require is_acceptable(form, rival) and follows(rival, groups)
  require every at in 0..groups.size + 1 { is_no_quicker_in(form, groups, next, at, minutes) }
  claim machine_time(form, rival) >= minutes

  if rival.find_where(job => has_combination(job, next)) is some(at) {
    if at > groups.size {
      moved = rival.with_item_at(groups.size, rival[at]).with_item_at(at, rival[groups.size])

      // Swapping two jobs leaves a list that's as good, and that one of the branches covers.
      prove is_acceptable(form, moved) and follows(moved, groups)
      prove machine_time(form, moved) == machine_time(form, rival)
      prove is_no_quicker_in(form, groups, next, groups.size, minutes)
    } else {
      prove is_no_quicker_in(form, groups, next, at, minutes)
    }
  }
}
