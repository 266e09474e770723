// Decides exactly whether some picks can be completed to a job. Avoiding each forbidden pair isn't
// enough, since two values can between them rule out every value of a third dimension.
import ./form { Choice, Combination, Form, Job }
import ./terms { are_on, has_combination, is_permitted, is_valid }

// Returns a permitted job that has these picks, or none if there isn't one.
pub fn complete(form: Form, picks: Combination) -> Job? {
  require form.can_pick(picks)
  claim if result is some(job) { is_permitted(form, job) and has_combination(job, picks) }
  claim (result is not none) == is_valid(form, picks)

  if not form.picks_only_on(picks) { return none }
  var dead_ends = List.filled(picks.size, 0)
  backtrack(form, picks, edit dead_ends)
}

// Returns a permitted job that has the picks and also the choice, or none if there isn't one.
// Changing that one value in `job` is usually enough, which saves a search.
pub fn complete_with(form: Form, job: Job, picks: Combination, choice: Choice) -> Job? {
  proved require is_permitted(form, job) and has_combination(job, picks)
  proved require form.offers(choice) and picks[choice.dimension] is none
  claim if result is some(found) { is_permitted(form, found) and has_combination(found, picks) }

  if not form.is_on(choice) { return none }
  var changed = copy job
  changed[choice.dimension] = choice.value
  if not form.forbidden.any(pair => pair.is_in(changed)) { return changed }

  var extended = copy picks
  extended[choice.dimension] = choice.value
  complete(form, extended)
}

fn backtrack(form: Form, picks: Combination, edit dead_ends: List<Int>) -> Job? {
  proved require form.can_pick(picks) and are_on(form, picks)
  claim if result is some(job) { is_permitted(form, job) and has_combination(job, picks) }
  claim if result is none {
    every job: List<Size> {
      not (is_permitted(form, job) and has_combination(job, picks))
    }
  }

  if form.forbidden.any(pair => is_picked(picks, pair.first) and is_picked(picks, pair.second)) {
    return none
  }

  dimension = hardest_open_dimension(form, picks, dead_ends)
    else return picks.map(pick => pick else panic("no dimension is open"))

  for value in 0..form.dimensions[dimension].values.size {
    invariant every job: List<Size> {
      if is_permitted(form, job) and has_combination(job, picks) { job[dimension] >= value }
    }

    if not form.is_on(Choice { dimension, value }) { continue }
    var extended = copy picks
    extended[dimension] = value
    if backtrack(form, extended, edit dead_ends) is some(job) { return job }
  }

  dead_ends[dimension] += 1
  none
}

fn is_picked(picks: Combination, choice: Choice) -> Bool { picks[choice.dimension] == choice.value }

// Prefers a dimension that has few values left, and has often been a dead end. Without the second
// part, a contradiction would be found again for every setting of the unrelated options.
fn hardest_open_dimension(form: Form, picks: Combination, dead_ends: [Int]) -> Size? {
  claim if result is some(dimension) {
    dimension < picks.size and picks[dimension] is none
  } else {
    every pick in picks { pick is not none }
  }

  left = count_values_left(form, picks)
  var hardest: (Size, F64)? = none
  for dimension, pick in picks {
    if pick is not none { continue }
    ease = F64(left[dimension]) / F64(dead_ends[dimension] + 1)
    if hardest is some((_, least)) and least <= ease { continue }
    hardest = (dimension, ease)
  }

  (try hardest).0
}

// Returns how many of each dimension's values are on, and aren't forbidden with one of the picks.
fn count_values_left(form: Form, picks: Combination) -> List<Int> {
  var ruled_out = Set<Choice>()
  for pair in form.forbidden {
    if is_picked(picks, pair.first) { ruled_out.add(pair.second) }
    if is_picked(picks, pair.second) { ruled_out.add(pair.first) }
  }

  var left: List<Int> = form.dimensions.map(dimension => dimension.count_on())
  for choice in ruled_out {
    if form.is_on(choice) { left[choice.dimension] -= 1 }
  }

  left
}
