// The form as JSON. Rules name their values, so that the file can be read and reviewed by people.
part answers_lemmas

import json { Json }
import system
import unicode
import ./form {
  BaseMinutes, Choice, Combination, Dimension, Form, Minutes, Pair, Refusal, RunCount, Value,
  choices_in, is_picked,
}
import ./names { Name, is_on_form, lists, has_same_answers, name_of, spells_pair, spells_picks }

// `off` is only written for a value that's off.
data SavedValue { name: Text, off: Bool? = none, extra_minutes: Minutes = 0 }
data SavedDimension { name: Text, values: List<SavedValue> }

data Answers {
  dimensions: List<SavedDimension>,
  forbidden: List<Map<Text, Text>> = [],
  must_run: List<Map<Text, Text>> = [],
  base_minutes: BaseMinutes,
  allowance_minutes: Minutes? = none,
  runs: RunCount = 1,
}

SavedValue is Json { null_is_none = false }
Answers is Json { is_saved = true }

// `place` is the part of the file that's wrong, such as "forbidden[2]".
pub data Invalid { place: Text, reason: Text }

Invalid is Shown {
  fn text(self) -> LogLine { "{system.unquoted_line("{@place}: {@reason}")}" }
}

// The text is a file of answers that has exactly this form's dimensions, rules and times.
pub spec fn holds(text: [u8], form: Form) -> Bool {
  any saved: Answers { json.means_as_saved(text, saved) and describes(saved, form) }
}

spec fn describes(saved: Answers, form: Form) -> Bool {
  saved.base_minutes == form.base_minutes
    and saved.allowance_minutes == form.allowance
    and saved.runs == form.most_runs
    and has_dimensions(form, saved.dimensions)
    and has_forbidden(form, saved.forbidden)
    and has_must_runs(form, saved.must_run)
}

spec fn has_dimensions(form: Form, saved: [SavedDimension]) -> Bool {
  form.dimensions.size == saved.size
    and every at, dimension in form.dimensions { is_saved_as(dimension, saved[at]) }
}

spec fn is_saved_as(dimension: Dimension, saved: SavedDimension) -> Bool {
  dimension.name == unicode.trim(saved.name)
    and dimension.values.size == saved.values.size
    and every at, value in dimension.values {
      value.name == unicode.trim(saved.values[at].name)
        and value.extra_minutes == saved.values[at].extra_minutes
        and value.is_off == (saved.values[at].off == true)
    }
}

spec fn has_forbidden(form: Form, saved: [Map<Text, Text>]) -> Bool {
  (every pair in form.forbidden {
    any entries in saved { spells_pair(entries, form, pair) }
  })
    and every entries in saved {
      any pair in form.forbidden { spells_pair(entries, form, pair) }
    }
}

spec fn has_must_runs(form: Form, saved: [Map<Text, Text>]) -> Bool {
  (every picks in form.must_runs {
    any entries in saved { spells_picks(entries, form, picks) }
  })
    and every entries in saved {
      any picks in form.must_runs { spells_picks(entries, form, picks) }
    }
}

pub fn encode(form: Form) -> Text {
  claim holds(result, form)

  "{json.pretty(json.encode(to_saved(form)))}\n"
}

fn to_saved(form: Form) -> Answers {
  claim describes(result, form)

  Answers {
    dimensions: form.dimensions.map(dimension => SavedDimension {
      name: dimension.name,
      values: dimension.values.map(value => SavedValue {
        name: value.name,
        off: if value.is_off { true } else { none },
        extra_minutes: value.extra_minutes,
      }),
    }),
    forbidden: form.forbidden.map(pair => pair_by_name(form, pair)),
    must_run: form.must_runs.map(picks => picks_by_name(form, picks)),
    base_minutes: form.base_minutes,
    allowance_minutes: form.allowance,
    runs: form.most_runs,
  }
}

pub fn pair_by_name(form: Form, pair: Pair) -> Map<Text, Text> {
  claim spells_pair(result, form, pair)

  by_name(form, [pair.first, pair.second])
}

pub fn picks_by_name(form: Form, picks: Combination) -> Map<Text, Text> {
  claim spells_picks(result, form, picks)

  by_name(form, choices_in(picks))
}

// Maps each choice's dimension to its value.
pub fn by_name(form: Form, choices: [Choice]) -> Map<Text, Text> {
  proved require every a in choices {
    every b in choices { a == b or a.dimension != b.dimension }
  }

  claim is_on_form(result, form)
  claim every choice: Choice { lists(result, form, choice) == choices.has(choice) }

  Map.of(choices, choice => (form.dimensions[choice.dimension].name, form.value(choice).name))
}

pub fn decode(bytes: [u8]) -> Form {
  claim if succeeds { holds(json.unmarked(bytes), result) }
  claim every original: Form {
    if succeeds and holds(json.unmarked(bytes), original) { has_same_answers(result, original) }
  }

  saved = json.decode_saved<Answers>(bytes)
  form = from_saved(saved)
  prove every original: Form {
    if holds(json.unmarked(bytes), original) { has_same_answers(form, original) }
  } by {
    prove every other: Answers {
      if json.means_as_saved(json.unmarked(bytes), other) and describes(other, original) {
        describes(saved, original)
      }
    } by {
      copy_describes(saved, other, original)
    }

    describes_one_form(saved, form, original)
  }

  form
}

// The form is built by the same steps as when it's typed in, so it's held to the same rules.
fn from_saved(saved: Answers) -> Form {
  claim if succeeds { describes(saved, result) }

  var form = with_dimensions(saved.dimensions)
  add_forbidden(edit form, saved.forbidden)
  add_must_runs(edit form, saved.must_run)
  form.base_minutes = saved.base_minutes
  form.allowance = saved.allowance_minutes
  form.most_runs = saved.runs
  form
}

fn with_dimensions(saved: [SavedDimension]) -> Form {
  claim if succeeds {
    has_dimensions(result, saved) and result.forbidden.is_empty() and result.must_runs.is_empty()
  }

  var form = Form.new()
  for at, dimension in saved {
    values = dimension.values.map(value => Value {
      name: value.name,
      extra_minutes: value.extra_minutes,
      is_off: value.off == true,
    })

    form.add_dimension(dimension.name, values) catch e {
      fail Invalid { place: "dimensions[{at}]", reason: e.message }
    }
  }

  form
}

fn add_forbidden(edit form: Form, saved: [Map<Text, Text>]) {
  proved require form.forbidden.is_empty()
  claim form.dimensions == old form.dimensions and form.must_runs == old form.must_runs
  claim if succeeds { has_forbidden(form, saved) }

  for at, entries in saved {
    invariant has_forbidden(form, saved[..at])

    spec earlier = form
    add_pair(edit form, entries, "forbidden[{at}]")
    prove every other in saved[..at] {
      every pair: Pair {
        spells_pair(other, form, pair) == spells_pair(other, earlier, pair)
      }
    }
  }
}

fn add_pair(edit form: Form, entries: Map<Text, Text>, place: Str) {
  claim form.dimensions == old form.dimensions and form.must_runs == old form.must_runs
  claim every pair in old form.forbidden { form.forbidden.has(pair) }
  claim if succeeds {
    any pair in form.forbidden { spells_pair(entries, form, pair) }
  }

  claim every pair in form.forbidden {
    (old form.forbidden).has(pair) or spells_pair(entries, form, pair)
  }

  picks = picks_named(form, entries, place)
  form.forbid(picks) catch e { fail Invalid { place, reason: e.message } }
}

fn add_must_runs(edit form: Form, saved: [Map<Text, Text>]) {
  proved require form.must_runs.is_empty()
  claim form.dimensions == old form.dimensions and form.forbidden == old form.forbidden
  claim if succeeds { has_must_runs(form, saved) }

  for at, entries in saved {
    invariant has_must_runs(form, saved[..at])

    place = "must_run[{at}]"
    form.add_must_run(picks_named(form, entries, place)) catch Refusal(e) {
      fail Invalid { place, reason: e.message }
    }
  }
}

fn picks_named(form: Form, entries: Map<Text, Text>, place: Str) -> Combination {
  claim if succeeds { spells_picks(entries, form, result) }

  var picks = form.nothing_picked()
  for dimension_name, value_name in entries {
    invariant every choice: Choice {
      is_picked(picks, choice)
        == (lists(entries, form, choice) and not _rest.has(form.dimensions[choice.dimension].name))
    }

    invariant every dimension, value in entries {
      _rest.has(dimension)
        or any choice: Choice { name_of(form, choice) == Name { dimension, value } }
    }

    dimension = form.dimensions.find_where(entry => entry.name == dimension_name)
      else fail Invalid { place, reason: "There's no dimension named {dimension_name}." }
    value = form.dimensions[dimension].values.find_where(entry => entry.name == value_name)
      else fail Invalid { place, reason: "{dimension_name} has no value named {value_name}." }
    picks[dimension] = value
    prove name_of(form, Choice { dimension, value })
      == Name { dimension: dimension_name, value: value_name }
  }

  picks
}

// Answers that are saved and loaded again have the same names, rules and times.
pub proof fn loads_as_it_was_saved(form: Form) {
  claim if encode(form) returns text and decode(text) returns loaded {
    has_same_answers(loaded, form)
  }
}
