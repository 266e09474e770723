// The steps that show that a file of answers stands for only one form.
part of answers

proof fn copy_describes(saved: Answers, other: Answers, form: Form) {
  require json.is_copy(saved, other) and describes(other, form)
  claim describes(saved, form)

  prove saved.forbidden.size == other.forbidden.size and saved.must_run.size == other.must_run.size
  prove every at, entries in saved.forbidden { entries == other.forbidden[at] }
  prove every at, entries in saved.forbidden {
    every pair in form.forbidden {
      spells_pair(entries, form, pair) == spells_pair(other.forbidden[at], form, pair)
    }
  }

  prove every at, entries in saved.must_run {
    every picks in form.must_runs {
      spells_picks(entries, form, picks) == spells_picks(other.must_run[at], form, picks)
    }
  }
}

proof fn describes_one_form(saved: Answers, a: Form, b: Form) {
  require describes(saved, a) and describes(saved, b)
  claim has_same_answers(a, b)

  has_no_other_rules(saved, a, b)
  has_no_other_rules(saved, b, a)
}

proof fn has_no_other_rules(saved: Answers, a: Form, b: Form) {
  require describes(saved, a) and describes(saved, b) and a.dimensions == b.dimensions
  claim every pair in a.forbidden { b.forbidden.has(pair) }
  claim every picks in a.must_runs { b.must_runs.has(picks) }

  prove every picks in a.must_runs { b.must_runs.has(picks) } by {
    if saved.must_run.first_where(entries => spells_picks(entries, a, picks)) is some(entries) {
      if b.must_runs.first_where(other => spells_picks(entries, b, other)) is some(other) {
        pick_the_same(picks, other)
      }
    }
  }
}

proof fn pick_the_same(a: Combination, b: Combination) {
  require a.size == b.size and every choice: Choice { is_picked(a, choice) == is_picked(b, choice) }
  claim a == b

  prove every dimension in 0..a.size { a[dimension] == b[dimension] } by {
    if a[dimension] is some(value) { prove is_picked(b, Choice { dimension, value }) }
    if b[dimension] is some(value) { prove is_picked(a, Choice { dimension, value }) }
  }
}
