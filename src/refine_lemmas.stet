// Why a changed value can be judged by just the pairs that it makes in its own job.
part of refine

// The run is still acceptable with the choice in its job at `at`, and fits the allowance.
spec fn can_take(form: Form, run: [List<Size>], at: Int, choice: Choice, allowance: Int) -> Bool {
  is_acceptable(form, with_choice(run, at, choice))
    and machine_time(form, with_choice(run, at, choice)) <= allowance
}

spec fn is_no_better(
  form: Form,
  earlier: [List<Size>],
  run: [List<Size>],
  at: Int,
  choice: Choice,
  allowance: Int,
) -> Bool {
  not can_take(form, run, at, choice, allowance)
    or tests_as_much(earlier, run, with_choice(run, at, choice))
}

// No change in the job's first so many dimensions would test more.
spec fn is_settled(
  form: Form,
  earlier: [List<Size>],
  run: [List<Size>],
  at: Int,
  dimensions: Int,
  allowance: Int,
) -> Bool {
  every choice: Choice {
    if choice.dimension < dimensions { is_no_better(form, earlier, run, at, choice, allowance) }
  }
}

// The jobs so far, apart from the run's job at `at`.
spec fn all_but(earlier: [List<Size>], run: [List<Size>], at: Int) -> [List<Size>] {
  if 0 <= at < run.size { earlier + run[..at] + run[at + 1..] } else { [] }
}

spec fn have_met(jobs: [List<Size>], a: Choice, b: Choice) -> Bool {
  any job in jobs { has_choice(job, a) and has_choice(job, b) }
}

spec fn is_crossed_off(
  after: [List<Bool>],
  before: [List<Bool>],
  others: [List<Size>],
  job: List<Size>,
  dimension: Size,
) -> Bool {
  after.size == before.size and every value: Size {
    if value < after.size {
      after[value].size == before[value].size == job.size and every partner, pick in job {
        after[value][partner]
          == (before[value][partner]
            and not have_met(
              others,
              Choice { dimension, value },
              Choice { dimension: partner, value: pick },
            ))
      }
    }
  }
}

// The pairs that the choice makes with the job's first so many values, and that no other job has.
spec fn own_pairs(
  others: [List<Size>],
  job: List<Size>,
  choice: Choice,
  dimensions: Size,
) -> [Pair] {
  claim result.all_distinct(pair => pair)
  claim every pair: Pair {
    result.has(pair)
      == (dimensions <= job.size
        and not is_tested(others, pair)
        and ((pair.first == choice
            and pair.second.dimension < dimensions
            and has_choice(job, pair.second))
          or (pair.second == choice
            and pair.first.dimension < dimensions
            and has_choice(job, pair.first))))
  }

  if dimensions == 0 or dimensions > job.size { return [] }
  partner = Choice { dimension: dimensions - 1, value: job[dimensions - 1] }
  before = own_pairs(others, job, choice, dimensions - 1)
  if partner.dimension == choice.dimension or have_met(others, choice, partner) { return before }
  before + [
    if partner.dimension < choice.dimension {
      Pair { first: partner, second: choice }
    } else {
      Pair { first: choice, second: partner }
    },
  ]
}

spec fn own_count(earlier: [List<Size>], run: [List<Size>], at: Int, choice: Choice) -> Int {
  job = run.get(at) else return 0
  own_pairs(all_but(earlier, run, at), job, choice, job.size).size
}

proof fn row_is_counted(
  row: [Bool],
  others: [List<Size>],
  job: List<Size>,
  choice: Choice,
  dimensions: Size,
) {
  require dimensions <= row.size == job.size
  require every partner, value in job {
    row[partner]
      == (partner != choice.dimension
        and not have_met(others, choice, Choice { dimension: partner, value }))
  }

  claim row[..dimensions].count(is_left => is_left)
    == own_pairs(others, job, choice, dimensions).size

  if dimensions > 0 { row_is_counted(row, others, job, choice, dimensions - 1) }
}

proof fn own_pairs_decide(earlier: [Job], run: [Job], at: Int, choice: Choice) {
  require 0 <= at < run.size and choice.dimension < run[at].size

  spec current = Choice { dimension: choice.dimension, value: run[at][choice.dimension] }
  claim if own_count(earlier, run, at, choice) > own_count(earlier, run, at, current) {
    tests_as_much(earlier, with_choice(run, at, choice), run)
  } else {
    tests_as_much(earlier, run, with_choice(run, at, choice))
  }

  changed = with_choice(run, at, choice)
  gained = own_pairs(all_but(earlier, run, at), run[at], choice, run[at].size)
  lost = own_pairs(all_but(earlier, run, at), run[at], current, run[at].size)

  // The two runs differ in just these pairs.
  change_is_a_trade(earlier, run, at, choice)

  // So the one that has more of them tests as much.
  if gained.size > lost.size {
    fair_trade(earlier, changed, run, gained, lost)
  } else {
    fair_trade(earlier, run, changed, lost, gained)
  }
}

// The run's new pairs are `ours` and some others, and the rival's are at most those and `theirs`.
spec fn is_trade(
  earlier: [List<Size>],
  run: [List<Size>],
  rival: [List<Size>],
  ours: [Pair],
  theirs: [Pair],
) -> Bool {
  are_new_in(earlier, run, ours) and every pair: Pair {
    if is_tested(rival, pair) and not is_tested(earlier, pair) and not theirs.has(pair) {
      is_tested(run, pair) and not ours.has(pair)
    }
  }
}

proof fn change_is_a_trade(earlier: [List<Size>], run: [List<Size>], at: Int, choice: Choice) {
  require 0 <= at < run.size and choice.dimension < run[at].size

  spec gained = own_pairs(all_but(earlier, run, at), run[at], choice, run[at].size)
  spec lost = own_pairs(
    all_but(earlier, run, at),
    run[at],
    Choice { dimension: choice.dimension, value: run[at][choice.dimension] },
    run[at].size,
  )
  claim is_trade(earlier, run, with_choice(run, at, choice), lost, gained)
  claim is_trade(earlier, with_choice(run, at, choice), run, gained, lost)
}

proof fn fair_trade(
  earlier: [List<Size>],
  run: [List<Size>],
  rival: [List<Size>],
  ours: [Pair],
  theirs: [Pair],
) {
  require is_trade(earlier, run, rival, ours, theirs) and ours.size >= theirs.size
  claim tests_as_much(earlier, run, rival)

  prove every list: PairList {
    if are_new_in(earlier, rival, list.pairs) { has_new_pairs(earlier, run, list.pairs.size) }
  } by {
    pigeonhole(list.pairs.filter(pair => theirs.has(pair)), pair => pair, theirs)
    are_counted(
      earlier,
      run,
      PairList { pairs: list.pairs.filter(pair => not theirs.has(pair)) + ours },
      list.pairs.size,
    )
  }
}

proof fn are_counted(earlier: [List<Size>], run: [List<Size>], list: PairList, count: Int) {
  require are_new_in(earlier, run, list.pairs) and list.pairs.size >= count
  claim has_new_pairs(earlier, run, count)
}
