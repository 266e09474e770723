import ./read_back { compact }
import ./samples { Outage, Sketch, switch }

fn file_with(rules: Str) -> Text {
  dimensions = `[{"name":"os","values":[{"name":"linux"},{"name":"macos","extra_minutes":15}]},{"name":"cpu","values":[{"name":"x86"},{"name":"arm"}]}]`
  "\{\"dimensions\":{dimensions},\"base_minutes\":5,{rules}}"
}

test "a file that's written by hand is read" {
  form = decode(
    file_with(
      `"forbidden":[{"cpu":"x86","os":"macos"}],"must_run":[{"cpu":"arm"}],"allowance_minutes":60`
    )
  )
  expect form.forbidden.map(pair => form.describe_pair(pair)) == ["os=macos, cpu=x86"]
  expect form.must_runs == [[none, 1]] and form.allowance == 60 and form.job_minutes([1, 1]) == 20
}

test "a file without runs means one, and any number but 1 to 31 is refused" {
  expect decode(file_with(`"allowance_minutes":60`)).most_runs == 1
  expect decode(file_with(`"runs":31`)).most_runs == 31
  expect decode(file_with("\"runs\":{each("0", "32", "2.5", `"3"`)}")) fails json.Error { .. }
}

test "a value is on unless its file says that it's off, and only true or false will do" {
  earlier = file_with(`"runs":1`)
  var form = decode(earlier)
  expect form.dimensions.map(dimension => dimension.count_on()) == [2, 2]
  expect not encode(form).contains("off")
  expect decode(earlier.replace(`"macos"`, `"macos","off":false`)) == form

  switch(edit form, "macos")
  expect decode(earlier.replace(`"macos"`, `"macos","off":true`)) == form
  expect compact(encode(form)).contains(`{"name":"macos","off":true,`)

  wrong = each(`"yes"`, `"true"`, "1", "null")
  expect decode(earlier.replace(`"macos"`, "\"macos\",\"off\":{wrong}")) fails json.Error { .. }
}

test "answers read back as they were, whatever their names" (
  sketch: Sketch,
  name: Text,
  most_runs: RunCount,
  outage: Outage,
) {
  var form = outage.applied_to(sketch.form())
  form.most_runs = most_runs
  if not form.dimensions.is_empty() {
    form.rename_dimension(0, name) catch _ {}
    form.change_value(Choice { dimension: 0, value: 0 }, Value { name }) catch _ {}
  }

  expect decode(encode(form)) == form
}

test "a rule that makes no sense is refused, with its place" {
  rule = each(`{"os":"linux"}`, `{"os":"beos","cpu":"arm"}`, `{"db":"x","cpu":"arm"}`)
  expect decode(file_with("\"forbidden\":[{rule}]")) fails Invalid { place: "forbidden[0]", .. }
  expect decode(file_with(`"must_run":[{"os":"linux"},{}]`)) fails Invalid {
    place: "must_run[1]",
    ..,
  }
}

test "nothing in a file is silently ignored" {
  rules =
    each(`"forbiden":[]`, `"allowance_minutes":-1`, `"must_run":[{"os":"linux","os":"macos"}]`)
  expect decode(file_with(rules)) fails json.Error { .. }
}
