import ./samples { Sketch, picks, platforms, values }

fn Form.forbidden_names(self) -> List<Text> { @forbidden.map(pair => @describe_pair(pair)) }

fn Form.must_run_names(self) -> List<Text> {
  @must_runs.map(must_run => @describe(choices_in(must_run)))
}

test "names are trimmed, and bad ones are refused without changing the form" {
  var form = platforms()
  expect form.add_dimension(" \u{a0}", values("a")) fails :blank_name
  expect form.add_dimension(each("a\x1b[2J", "a\nb", "a\tb"), values("a")) fails :unprintable_name
  expect form.add_dimension("OS", values("a")) fails :dimension_exists
  expect form.add_dimension("tls", []) fails :no_values
  expect form.add_dimension("tls", values("on ON")) fails :value_exists
  expect form.add_values(0, values("bsd Linux")) fails :value_exists
  expect form.add_values(0, []) fails :no_values
  expect form.rename_dimension(0, "cpu") fails :dimension_exists
  expect form.change_value(
    Choice { dimension: 1, value: 0 },
    Value { name: "arm" },
  ) fails :value_exists
  expect form == platforms()

  form.add_dimension(" tls ", [Value { name: " on " }])
  expect form.dimensions[3] == Dimension { name: "tls", values: values("on") }
}

test "names that differ only in their symbols are different" {
  var form = Form.new()
  form.add_dimension("language", values("c c++ c# 3.1 3.10 31 x86-64 x86_64 - +"))
  expect form.dimensions[0].values.size == 10
}

test "a rule needs the right number of values, and is listed once" {
  var form = platforms()
  expect form.forbid(picks(form, each("", "linux", "linux arm mysql"))) fails :not_two_picks
  expect form.add_must_run(picks(form, "")) fails :no_picks
  form.forbid(picks(form, "windows arm"))
  form.add_must_run(picks(form, "linux"))
  expect form.forbid(picks(form, "windows arm")) fails :already_listed
  expect form.add_must_run(picks(form, "linux")) fails :already_listed
}

test "rules follow a rename, and a new dimension is left open" {
  var form = platforms()
  form.forbid(picks(form, "windows arm"))
  form.add_must_run(picks(form, "arm mysql"))
  form.rename_dimension(1, "CPU")
  form.change_value(Choice { dimension: 1, value: 1 }, Value { name: "aarch64" })
  form.add_dimension("tls", values("on off"))
  expect form.forbidden_names() == ["os=windows, CPU=aarch64"]
  expect form.must_runs == [picks(form, "aarch64 mysql")]
}

test "a value that's off stays off when it's edited, and keeps its rules" {
  var form = platforms()
  form.forbid(picks(form, "macos arm"))
  form.add_must_run(picks(form, "macos"))
  macos = Choice { dimension: 0, value: 2 }
  form.switch_value(macos)
  form.change_value(macos, Value { name: "darwin", extra_minutes: 20 })
  form.add_values(0, values("bsd"))
  expect form.dimensions[0].values[2..]
    == [Value { name: "darwin", extra_minutes: 20, is_off: true }, Value { name: "bsd" }]
  expect form.forbidden_names() == ["os=darwin, cpu=arm"] and form.must_run_names() == ["os=darwin"]

  form.switch_value(macos)
  expect form.value(macos) == Value { name: "darwin", extra_minutes: 20 }
}

test "removing a value removes its rules, and the others keep their meaning" (sketch: Sketch) {
  before = sketch.form()
  for dimension, entry in before.dimensions {
    for value, removed in entry.values {
      var form = copy before
      if entry.values.size == 1 {
        expect form.remove_value(Choice { dimension, value }) fails :no_values
        continue
      }

      form.remove_value(Choice { dimension, value })
      expect form.dimensions[dimension].values == entry.values.filter(other => other != removed)
      expect form.forbidden_names()
        == before.forbidden_names().filter(rule => not rule.contains(removed.name))
      expect form.must_run_names()
        == before.must_run_names().filter(rule => not rule.contains(removed.name))
    }
  }
}

test "removing a dimension leaves the other rules their meaning" (sketch: Sketch) {
  before = sketch.form()
  for dimension, removed in before.dimensions {
    var form = copy before
    form.remove_dimension(dimension)
    expect form.forbidden_names()
      == before.forbidden_names().filter(rule => not rule.contains(removed.name))

    shortened = before.must_runs.map(must_run => {
      before.describe(choices_in(must_run).filter(choice => choice.dimension != dimension))
    })

    expect form.must_run_names() == Set.of(shortened.filter(rule => rule != "")).keys().sorted()
  }
}

test "the order in which rules are entered makes no difference" (sketch: Sketch) {
  backward = Sketch {
    ..sketch,
    forbidden: sketch.forbidden.reversed(),
    must_runs: sketch.must_runs.reversed(),
  }

  expect sketch.form() == backward.form()
}
