// Keeps score of the pairs that no job tests yet. It only guides the greedy choices, so a mistake
// here could make the list longer, but not wrong.
import ./form { Choice, Combination, Form, Job }

pub type Tally {
  // The choices are numbered in order, and this is the number of each dimension's first.
  starts: List<Size>,
  sizes: List<Size>,
  // For two choices' numbers, whether that pair still has to be tested.
  is_wanted: List<List<Bool>>,
  // For a choice's number and a dimension, how many of the pairs between them are still wanted.
  wanted_with: List<List<Int>>,
}

pub fn Tally.new(form: Form) -> Tally {
  sizes: List<Size> = form.dimensions.map(dimension => dimension.values.size)
  total = sizes.sum()
  var tally = Tally {
    starts: List.filled_by(sizes.size, dimension => sizes[..dimension].sum()),
    sizes,
    is_wanted: List.filled(total, List.filled(total, true)),
    wanted_with: List.filled(total, sizes.map(size => Int(size))),
  }

  for pair in form.forbidden { tally.cross_off(pair.first, pair.second) }
  tally
}

fn Tally.number(self, choice: Choice) -> Size { @starts[choice.dimension] + choice.value }

pub fn Tally.cross_off(edit self, first: Choice, second: Choice) {
  a = @number(first)
  b = @number(second)
  if not @is_wanted[a][b] { return }
  @is_wanted[a][b] = false
  @is_wanted[b][a] = false
  @wanted_with[a][second.dimension] -= 1
  @wanted_with[b][first.dimension] -= 1
}

pub fn Tally.record(edit self, job: Job) {
  for dimension, value in job {
    for other in 0..dimension {
      @cross_off(Choice { dimension, value }, Choice { dimension: other, value: job[other] })
    }
  }
}

pub fn Tally.count_new_pairs(self, job: Job) -> Int {
  var count = 0
  for dimension, value in job {
    is_wanted = @is_wanted[@number(Choice { dimension, value })]
    for other in 0..dimension {
      if is_wanted[@starts[other] + job[other]] { count += 1 }
    }
  }

  count
}

// Returns how many new pairs the choice makes with the picks, plus how many it would make on
// average with the dimensions that are still open.
pub fn Tally.expected_new_pairs(self, choice: Choice, picks: Combination) -> F64 {
  number = @number(choice)
  var expected = 0.0
  for dimension, pick in picks {
    if dimension == choice.dimension { continue }
    if pick is some(value) {
      if @is_wanted[number][@starts[dimension] + value] { expected += 1.0 }
    } else {
      expected += F64(@wanted_with[number][dimension]) / F64(@sizes[dimension])
    }
  }

  expected
}
