// Builds one job, a dimension at a time, by taking the best value that still leaves a way to
// finish.
import random
import ./form { Choice, Combination, Form, Job }
import ./search
import ./tally { Tally }
import ./terms { has_combination, is_permitted, is_valid }

// How many orders of the dimensions are tried for each job.
const attempts = 12

// Returns a job that has the picks and tests many new pairs, or none if no permitted job has them.
pub fn most_useful_job(form: Form, picks: Combination, tally: Tally) -> Job? {
  claim if result is some(job) { is_permitted(form, job) and has_combination(job, picks) }
  claim (result is not none) == is_valid(form, picks)

  best_job(
    form,
    picks,
    (choice, so_far) => tally.expected_new_pairs(choice, so_far),
    job => { tally.count_new_pairs(job) },
  )
}

// Returns a job that has the picks and takes little time, or none if no permitted job has them.
pub fn quickest_job(form: Form, picks: Combination) -> Job? {
  claim if result is some(job) { is_permitted(form, job) and has_combination(job, picks) }
  claim (result is not none) == is_valid(form, picks)

  best_job(form, picks, (_, _) => 0.0, _ => 0)
}

// Builds several jobs by `score`, and keeps the one with the most `merit`, or the quicker in a tie.
fn best_job(
  form: Form,
  picks: Combination,
  score: fn(Choice, Combination) -> F64,
  merit: fn(Job) -> Int,
) -> Job? {
  claim if result is some(job) { is_permitted(form, job) and has_combination(job, picks) }
  claim (result is not none) == is_valid(form, picks)

  start = try search.complete(form, picks)
  var best = start

  // The seed is fixed, so that the same answers always give the same job.
  var rng = random.new(0), order: List<Size> = List.filled_by(picks.size, dimension => dimension)
  for _ in 0..attempts {
    job = choose_values(form, picks, start, order, score)
    if (merit(job), -form.job_minutes(job)) > (merit(best), -form.job_minutes(best)) { best = job }
    rng.shuffle(edit order)
  }

  best
}

// Gives each dimension that `required` leaves open its best value by `score`, and the quicker value
// in a tie.
fn choose_values(
  form: Form,
  required: Combination,
  start: Job,
  order: [Size],
  score: fn(Choice, Combination) -> F64,
) -> Job {
  proved require is_permitted(form, start) and has_combination(start, required)
  claim is_permitted(form, result) and has_combination(result, required)

  var job = start, picks = copy required
  for dimension in order {
    // `job` is always a way to finish what has been picked so far.
    invariant is_permitted(form, job) and has_combination(job, picks)
    invariant every at, pick in required { pick is none or picks[at] == pick }

    if picks[dimension] is not none { continue }
    var choices =
      List.filled_by(form.dimensions[dimension].values.size, value => Choice { dimension, value })
    choices.sort_by(choice => (-score(choice, picks), form.value(choice).extra_minutes))
    for choice in choices {
      job = search.complete_with(form, job, picks, choice) else continue
      break
    }

    picks[dimension] = job[dimension]
  }

  job
}
