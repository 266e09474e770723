// Keeps score of the pairs that no job tests yet. It guides the greedy choices, and the claims here
// say that it never loses sight of such a pair.
import ./form { Choice, Combination, Form, Job, Pair }
import ./terms { has_pair }

pub type Tally {
  // The choices are numbered in order, and this is the number of each dimension's first.
  starts: List<Size>,
  sizes: List<Size>,
  // How many of each dimension's values are on.
  on_counts: List<Size>,
  // For two choices' numbers, whether that pair still has to be tested.
  is_wanted: List<List<Bool>>,
  // For a choice's number and a dimension, how many of the pairs between them are still wanted.
  // The dimension's values that are off don't count.
  wanted_with: List<List<Int>>,
}
  // No two choices have the same number.
  claim @starts.size == @sizes.size and every later in 0..@starts.size {
    every earlier in 0..later { @starts[earlier] + @sizes[earlier] <= @starts[later] }
  }

pub spec fn Tally.has_room_for(self, choice: Choice) -> Bool {
  choice.dimension < @sizes.size and choice.value < @sizes[choice.dimension]
}

pub spec fn Tally.is_for(self, form: Form) -> Bool {
  @sizes.size == form.dimensions.size
    and every at, entry in form.dimensions { @sizes[at] == entry.values.size }
}

pub spec fn Tally.wants(self, pair: Pair) -> Bool {
  @has_room_for(pair.first)
    and @has_room_for(pair.second)
    and @is_wanted.get(@starts[pair.second.dimension] + pair.second.value) is some(row)
    and row.get(@starts[pair.first.dimension] + pair.first.value) == true
}

pub fn Tally.new(form: Form) -> Tally {
  claim result.is_for(form)
  claim every pair: Pair {
    if form.offers(pair.first) and form.offers(pair.second) and not form.forbidden.has(pair) {
      result.wants(pair)
    }
  }

  sizes: List<Size> = form.dimensions.map(dimension => dimension.values.size)
  on_counts: List<Size> = form.dimensions.map(dimension => dimension.count_on())
  total = sizes.sum()
  var tally = Tally {
    starts: List.filled_by(sizes.size, dimension => sizes[..dimension].sum()),
    sizes,
    on_counts,
    is_wanted: List.filled(total, List.filled(total, true)),
    wanted_with: List.filled(total, on_counts.map(count => Int(count))),
  }

  for pair in form.forbidden {
    if form.is_on(pair.first) and form.is_on(pair.second) {
      tally.cross_off(pair.first, pair.second)
    }
  }

  tally
}

fn Tally.number(self, choice: Choice) -> Size { @starts[choice.dimension] + choice.value }

pub fn Tally.cross_off(edit self, first: Choice, second: Choice) {
  claim @sizes == old @sizes
  claim every pair: Pair {
    if @has_room_for(first) and @has_room_for(second) and (old self).wants(pair) {
      @wants(pair)
        or (pair.first, pair.second) == (first, second)
        or (pair.first, pair.second) == (second, first)
    }
  }

  a = @number(first)
  b = @number(second)
  if not @is_wanted[a][b] { return }
  @is_wanted[a][b] = false
  @is_wanted[b][a] = false
  @wanted_with[a][second.dimension] -= 1
  @wanted_with[b][first.dimension] -= 1
}

pub fn Tally.record(edit self, job: Job) {
  claim @sizes == old @sizes
  claim every pair: Pair {
    if job.size == @sizes.size
        and (every at, value in job { value < @sizes[at] })
        and (old self).wants(pair) {
      @wants(pair) or has_pair(job, pair)
    }
  }

  for dimension, value in job {
    for other in 0..dimension {
      @cross_off(Choice { dimension, value }, Choice { dimension: other, value: job[other] })
    }
  }
}

pub fn Tally.count_new_pairs(self, job: Job) -> Int {
  claim result >= 0
  claim every pair: Pair {
    if @wants(pair) and has_pair(job, pair) { result > 0 }
  }

  var count = 0
  for dimension, value in job {
    is_wanted = @is_wanted[@number(Choice { dimension, value })]
    for other in 0..dimension {
      invariant count >= 0 and every pair: Pair {
        if @wants(pair)
            and has_pair(job, pair)
            and (pair.second.dimension, pair.first.dimension) < (dimension, other) {
          count > 0
        }
      }

      if is_wanted[@starts[other] + job[other]] { count += 1 }
    }
  }

  count
}

// Returns how many new pairs the choice makes with the picks, plus how many it would make on
// average with the dimensions that are still open.
pub fn Tally.expected_new_pairs(self, choice: Choice, picks: Combination) -> F64 {
  number = @number(choice)
  var expected = 0.0
  for dimension, pick in picks {
    if dimension == choice.dimension { continue }
    if pick is some(value) {
      if @is_wanted[number][@starts[dimension] + value] { expected += 1.0 }
    } else {
      expected += F64(@wanted_with[number][dimension]) / F64(@on_counts[dimension])
    }
  }

  expected
}
