import ./form { Value }
import ./samples { picks, platforms }

test "a job avoids the pairs that are already tested" {
  form = platforms()
  var tally = Tally.new(form)
  tally.record([0, 0, 0])
  tally.record([1, 1, 1])
  job = most_useful_job(form, picks(form, "linux"), tally) else panic("there's a job")
  expect job == [0, 1, 2] and tally.count_new_pairs(job) == 3
  expect tally.count_new_pairs([0, 0, 0]) == 0 and tally.count_new_pairs([0, 0, 1]) == 2
}

test "a value is passed over if it would leave no way to finish" {
  var form = platforms()
  for db in ["postgres", "mysql"] { form.forbid(picks(form, "windows {db}")) }
  form.forbid(picks(form, "x86 sqlite"))
  expect most_useful_job(form, picks(form, "windows"), Tally.new(form)) == [1, 1, 2]
  expect most_useful_job(form, picks(form, "windows x86"), Tally.new(form)) is none
}

test "of two values that are equally useful, the quicker is taken" {
  var form = platforms()
  form.change_value(Choice { dimension: 1, value: 0 }, Value { name: "x86", extra_minutes: 5 })
  expect most_useful_job(form, picks(form, "linux mysql"), Tally.new(form)) == [0, 1, 1]
}
