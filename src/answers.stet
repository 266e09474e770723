// The form as JSON. Rules name their values, so that the file can be read and reviewed by people.
import json { Json }
import system
import ./form { BaseMinutes, Choice, Combination, Form, Minutes, Refusal, Value, choices_in }

data SavedValue { name: Text, extra_minutes: Minutes = 0 }
data SavedDimension { name: Text, values: List<SavedValue> }

data Answers {
  dimensions: List<SavedDimension>,
  forbidden: List<Map<Text, Text>> = [],
  must_run: List<Map<Text, Text>> = [],
  base_minutes: BaseMinutes,
  allowance_minutes: Minutes? = none,
}

Answers is Json { is_saved = true }

// `place` is the part of the file that's wrong, such as "forbidden[2]".
pub data Invalid { place: Text, reason: Text }

Invalid is Shown {
  fn text(self) -> LogLine { "{system.unquoted_line("{@place}: {@reason}")}" }
}

pub fn encode(form: Form) -> Text {
  saved = Answers {
    dimensions: form.dimensions.map(dimension => SavedDimension {
      name: dimension.name,
      values: dimension.values.map(value => SavedValue {
        name: value.name,
        extra_minutes: value.extra_minutes,
      }),
    }),
    forbidden: form.forbidden.map(pair => by_name(form, [pair.first, pair.second])),
    must_run: form.must_runs.map(picks => by_name(form, choices_in(picks))),
    base_minutes: form.base_minutes,
    allowance_minutes: form.allowance,
  }

  "{json.pretty(json.encode(saved))}\n"
}

// Maps each choice's dimension to its value.
pub fn by_name(form: Form, choices: [Choice]) -> Map<Text, Text> {
  Map.of(choices, choice => (form.dimensions[choice.dimension].name, form.value(choice).name))
}

// The form is built by the same steps as when it's typed in, so it's held to the same rules.
pub fn decode(bytes: [u8]) -> Form {
  saved = json.decode_saved<Answers>(bytes)
  var form = Form.new()
  form.base_minutes = saved.base_minutes
  form.allowance = saved.allowance_minutes
  for at, dimension in saved.dimensions {
    values =
      dimension.values.map(value => Value { name: value.name, extra_minutes: value.extra_minutes })
    form.add_dimension(dimension.name, values) catch e {
      fail Invalid { place: "dimensions[{at}]", reason: e.message }
    }
  }

  for at, names in saved.forbidden {
    place = "forbidden[{at}]"
    form.forbid(picks_named(form, names, place)) catch Refusal(e) {
      fail Invalid { place, reason: e.message }
    }
  }

  for at, names in saved.must_run {
    place = "must_run[{at}]"
    form.add_must_run(picks_named(form, names, place)) catch Refusal(e) {
      fail Invalid { place, reason: e.message }
    }
  }

  form
}

fn picks_named(form: Form, names: Map<Text, Text>, place: Str) -> Combination {
  var picks = form.nothing_picked()
  for dimension_name, value_name in names {
    dimension = form.dimensions.find_where(entry => entry.name == dimension_name)
      else fail Invalid { place, reason: "There's no dimension named {dimension_name}." }
    value = form.dimensions[dimension].values.find_where(entry => entry.name == value_name)
      else fail Invalid { place, reason: "{dimension_name} has no value named {value_name}." }
    picks[dimension] = value
  }

  picks
}
