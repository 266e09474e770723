// What the form's positions mean to the maintainer, who only sees names. Claims are written in
// these terms, and no code calls them.
import ./form { Choice, Form, Pair, has_value, is_picked }
import ./terms { has_choice }

// A value as the maintainer knows it, such as os=linux.
pub data Name { dimension: Text, value: Text }

// Returns none if the form has no such value.
pub spec fn name_of(form: Form, choice: Choice) -> Name? {
  if not has_value(form.dimensions, choice) { return none }
  entry = form.dimensions[choice.dimension]
  Name { dimension: entry.name, value: entry.values[choice.value].name }
}

pub spec fn forbids(form: Form, names: (Name, Name)) -> Bool {
  any pair in form.forbidden {
    name_of(form, pair.first) == names.0 and name_of(form, pair.second) == names.1
  }
}

// Returns the value that the combination picks in a dimension, or none if it leaves that open.
pub spec fn picked(form: Form, combination: [Size?], dimension: Size) -> Name? {
  if dimension < combination.size and combination[dimension] is some(value) {
    name_of(form, Choice { dimension, value })
  } else {
    none
  }
}

pub spec fn means_the_same(
  form: Form,
  picks: [Size?],
  earlier: Form,
  earlier_picks: [Size?],
) -> Bool {
  every dimension: Size {
    picked(form, picks, dimension) == picked(earlier, earlier_picks, dimension)
  }
}

// The same, once a dimension has been taken out of the earlier form.
pub spec fn means_the_rest(
  form: Form,
  picks: [Size?],
  earlier: Form,
  earlier_picks: [Size?],
  removed: Size,
) -> Bool {
  every dimension: Size {
    if dimension < form.dimensions.size {
      picked(form, picks, dimension) == picked(
        earlier,
        earlier_picks,
        if dimension < removed { dimension } else { dimension + 1 },
      )
    }
  }
}

// The rules point at the same positions as they did.
pub spec fn keeps_rules(form: Form, earlier: Form) -> Bool {
  form.forbidden == earlier.forbidden and form.must_runs == earlier.must_runs
}

pub spec fn keeps_times_and_most_runs(form: Form, earlier: Form) -> Bool {
  form.base_minutes == earlier.base_minutes
    and form.allowance == earlier.allowance
    and form.most_runs == earlier.most_runs
}

// The dimensions are as they were, apart from the values of this one.
pub spec fn keeps_all_but_values(form: Form, earlier: Form, dimension: Size) -> Bool {
  form.dimensions.size == earlier.dimensions.size and every at, entry in earlier.dimensions {
    form.dimensions[at].name == entry.name
      and (at == dimension or form.dimensions[at].values == entry.values)
  }
}

// Each value of the earlier form is where it was, under the same name.
pub spec fn keeps_names(form: Form, earlier: Form) -> Bool {
  every choice: Choice {
    if name_of(earlier, choice) is some(name) { name_of(form, choice) == name }
  }
}

// The entries, which are in a file, give the choice's dimension the choice's value.
pub spec fn lists(entries: Map<Text, Text>, form: Form, choice: Choice) -> Bool {
  name_of(form, choice) is some(name) and entries.get(name.dimension) == name.value
}

// Each entry is a value on the form.
pub spec fn is_on_form(entries: Map<Text, Text>, form: Form) -> Bool {
  every dimension, value in entries {
    any choice: Choice { name_of(form, choice) == Name { dimension, value } }
  }
}

pub spec fn spells_picks(entries: Map<Text, Text>, form: Form, picks: [Size?]) -> Bool {
  is_on_form(entries, form)
    and every choice: Choice { lists(entries, form, choice) == is_picked(picks, choice) }
}

pub spec fn spells_value(entries: Map<Text, Text>, form: Form, value: Choice) -> Bool {
  is_on_form(entries, form)
    and every choice: Choice { lists(entries, form, choice) == (choice == value) }
}

pub spec fn spells_pair(entries: Map<Text, Text>, form: Form, pair: Pair) -> Bool {
  is_on_form(entries, form) and every choice: Choice {
    lists(entries, form, choice) == (choice == pair.first or choice == pair.second)
  }
}

pub spec fn spells_job(entries: Map<Text, Text>, form: Form, job: [Size]) -> Bool {
  is_on_form(entries, form)
    and every choice: Choice { lists(entries, form, choice) == has_choice(job, choice) }
}

// This leaves out the order of the rules.
pub spec fn has_same_answers(a: Form, b: Form) -> Bool {
  a.dimensions == b.dimensions
    and a.base_minutes == b.base_minutes
    and a.allowance == b.allowance
    and a.most_runs == b.most_runs
    and (every pair: Pair { a.forbidden.has(pair) == b.forbidden.has(pair) })
    and every picks: List<Size?> { a.must_runs.has(picks) == b.must_runs.has(picks) }
}
