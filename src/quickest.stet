// Finds the quickest job that has some picks. That can take exponential time, so each call is given
// a number of steps. Its answer is the quickest if some are left at the end.
import ./form { Choice, Combination, Form, Job, Pair }
import ./terms { has_combination, is_permitted, minutes_for, takes_at_least }

// For each dimension, the values that are still in the running.
type Options = List<List<Size>>

// Returns the quickest permitted job that has the picks, if it takes less than `ceiling`.
pub fn job(form: Form, picks: Combination, ceiling: Int, edit steps_left: Size) -> Job? {
  require form.can_pick(picks)
  claim steps_left <= old steps_left
  claim if result is some(found) {
    is_permitted(form, found)
      and has_combination(found, picks)
      and minutes_for(form, found) < ceiling
  }

  claim if steps_left > 0 {
    takes_at_least(form, picks, time_to_beat(form, result, ceiling))
  }

  quickest_among(form, options_for(form, picks), ceiling, edit steps_left)
}

pub spec fn time_to_beat(form: Form, found: Job?, ceiling: Int) -> Int {
  if found is some(best) { minutes_for(form, best) } else { ceiling }
}

spec fn is_among(job: [Size], options: [List<Size>]) -> Bool {
  job.size == options.size and every dimension, value in job { options[dimension].has(value) }
}

spec fn are_offered(form: Form, options: [List<Size>]) -> Bool {
  options.size == form.dimensions.size and every dimension, values in options {
    every value in values { form.is_on(Choice { dimension, value }) }
  }
}

fn options_for(form: Form, picks: Combination) -> Options {
  proved require form.can_pick(picks)
  claim are_offered(form, result)
  claim every dimension, entry in form.dimensions {
    every value in 0..entry.values.size {
      result[dimension].has(value)
        == (not entry.values[value].is_off
          and (picks[dimension] is none or picks[dimension] == value))
    }
  }

  List.filled_by(picks.size, dimension => {
    var values: List<Size> = if picks[dimension] is some(value) {
      [value]
    } else {
      List.filled_by(form.dimensions[dimension].values.size, value => value)
    }

    values.retain(value => form.is_on(Choice { dimension, value }))
    values
  })
}

// No job can beat the one that has each dimension's quickest value. If that one has a forbidden
// pair, the answer lacks either the pair's first value or its second.
fn quickest_among(form: Form, options: Options, ceiling: Int, edit steps_left: Size) -> Job? {
  proved require are_offered(form, options)
  claim steps_left <= old steps_left
  claim if result is some(found) {
    is_permitted(form, found) and is_among(found, options) and minutes_for(form, found) < ceiling
  }

  claim every other: List<Size> {
    if steps_left > 0 and is_permitted(form, other) and is_among(other, options) {
      minutes_for(form, other) >= time_to_beat(form, result, ceiling)
    }
  }

  if steps_left == 0 { return none }
  steps_left -= 1
  ideal = try quickest_values(form, options)
  if form.job_minutes(ideal) >= ceiling { return none }
  clash = tightest_clash(form, options, ideal) else return ideal

  var with_first = without(copy options, clash.second)
  with_first[clash.first.dimension] = [clash.first.value]
  found = quickest_among(form, with_first, ceiling, edit steps_left)
  lowered = if found is some(best) { form.job_minutes(best) } else { ceiling }
  quickest_among(form, without(copy options, clash.first), lowered, edit steps_left) else found
}

// Ignores the forbidden pairs. Returns none if some dimension has no value left.
fn quickest_values(form: Form, options: Options) -> Job? {
  proved require are_offered(form, options)
  claim if result is some(ideal) { is_among(ideal, options) }
  claim every other: List<Size> {
    if is_among(other, options) {
      result is some(ideal) and minutes_for(form, ideal) <= minutes_for(form, other)
    }
  }

  var ideal = List<Size>()
  for dimension, values in options {
    ideal.push(try values.min_by(value => form.dimensions[dimension].values[value].extra_minutes))
  }

  ideal
}

// Returns the job's forbidden pair that leaves the fewest ways out, so that dead ends show early.
fn tightest_clash(form: Form, options: Options, ideal: Job) -> Pair? {
  form.forbidden
    .filter(pair => pair.is_in(ideal))
    .min_by(pair => min(options[pair.first.dimension].size, options[pair.second.dimension].size))
}

fn without(take options: Options, choice: Choice) -> Options {
  options[choice.dimension].retain(value => value != choice.value)
  options
}
