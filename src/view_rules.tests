// Picking forbidden pairs and must-runs, and deleting them.
import ./form { Form }
import ./keyboard { delete, down, left, right, to_row }
import ./samples { picks, platforms, small_form, values }
import ./visits { Visit, page_rows }

test "a forbidden pair is picked with the arrows" {
  var visit = Visit(platforms())
  expect visit.press("2a{right}{right}\r").contains("exactly two dimensions")
  expect visit.press("{down}{left}\r").contains("os=windows, cpu=arm")
  expect visit.app.form.forbidden.size == 1 and visit.app.page == :forbidden
}

test "a pick goes back to any after the last value" {
  var visit = Visit(platforms())
  visit.press("3a    {down}{down}  \r")
  expect visit.app.form.must_runs == [picks(platforms(), "mysql")]
}

test "long values that start alike can be told apart while one is picked" {
  var form = Form.new()
  form.add_dimension("image", values("registry.example.org/foundation/ci/ubuntu-22.04"))
  form.add_values(0, values("registry.example.org/foundation/ci/ubuntu-24.04"))
  form.add_dimension("cpu", values("x86 arm"))
  var visit = Visit(form)
  first = visit.press("{each("2", "3")}a{right}")
  expect first.contains("22.04") and visit.press(right).contains("24.04")
}

test "a new rule is selected, and d deletes the selected one" {
  var visit = Visit(platforms())
  screen = visit.press("{each("2", "3")}a {down} \ra  {down} \rd")
  expect screen.contains("os=linux, cpu=x86") and not screen.contains("os=windows")
}

test "a rule can't be started before there are two dimensions" {
  var visit = Visit(Form.new())
  expect visit.press(each("2a", "3a")).contains("two dimensions first") and visit.app.dialog is none
}

test "deleting a value says which rules went with it" {
  var form = platforms()
  form.forbid(picks(form, "linux arm"))
  for names in ["linux", "linux mysql"] { form.add_must_run(picks(form, names)) }
  var visit = Visit(form)
  expect visit.press("{down}d").contains("also deleted 1 forbidden pair and 2 must-runs")
  visit.press("u")
  expect visit.app.form == form
}

test "the Delete key on a dimension counts must-runs that become alike as one, and can be undone" {
  var form = small_form()
  form.forbid(picks(form, "macos arm"))
  for names in ["linux x86", "linux arm"] { form.add_must_run(picks(form, names)) }
  var visit = Visit(form)
  expect visit.press("{to_row(4)}{delete}")
    .contains("That also deleted 1 forbidden pair and 1 must-run.")
  expect page_rows(visit.press("3")) == ["os=linux"]
  expect visit.press("u").contains("5 jobs, 65 min.") and visit.app.form == form
}
