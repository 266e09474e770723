test "a dimension is a name, a colon and values" {
  expect dimension("db: postgres:16, sql server +15,")
    == ("db", [Value { name: "postgres:16" }, Value { name: "sql server", extra_minutes: 15 }])
  expect dimension("linux, macos") fails :no_colon
}

test "a comma that isn't inside a time starts another value" {
  expect dimension("size: n +1, 5").1
    == [Value { name: "n", extra_minutes: 1 }, Value { name: "5" }]
  expect dimension("size: n +5,m").1 == [Value { name: "n", extra_minutes: 5 }, Value { name: "m" }]
  expect dimension("threads: 1,2,4").1.map(value => value.name) == ["1", "2", "4"]
}

// Names that start or end with a digit, or that only look as if they had a time.
const tricky_names: List<Text> = ["n", "000", "5x", "x86", "c++17", "macos+15", "+5"]

type NameAt = Int where 0 <= it <= 6
type Time { minutes: Minutes, has_gap: Bool, has_unit: Bool }
type Entry { name: NameAt, time: Time?, has_space_before: Bool, has_space_after: Bool }

fn spaced(has_space: Bool) -> Str {
  if has_space { " " } else { "" }
}

fn Entry.text(self) -> Text {
  time: Text = if @time is some(given) {
    " +{spaced(given.has_gap)}{given.minutes}{if given.has_unit { " min" } else { "" }}"
  } else {
    ""
  }

  "{spaced(@has_space_before)}{tricky_names[@name]}{time}{spaced(@has_space_after)}"
}

fn Entry.runs_into(self, next: Entry) -> Bool {
  @time?.has_unit == false
    and not (@has_space_after or next.has_space_before)
    and tricky_names[next.name][0].is_digit()
}

test "a line gives the values that were meant, or is refused if a time could go on past a comma" (
  entries: List<Entry>,
) {
  line = entries.map(entry => entry.text()).join(",")
  found: List<Value>? =
    each(values(line) catch _ { none }, dimension("d +1,2:{line}").1 catch _ { none })
  if any at in 1..entries.size { entries[at - 1].runs_into(entries[at]) } {
    expect found is none
  } else {
    expect found == entries.map(entry => Value {
      name: tricky_names[entry.name],
      extra_minutes: entry.time?.minutes else 0,
    })
  }
}

test "a plus that doesn't give a time is part of the name" {
  name = each(
    "c++17",
    "17+35",
    "vim +python",
    "+5",
    "a +",
    "macos+15",
    "macos+ 15",
    "c++ 17",
    "+ 5",
    "a + b",
  )
  expect value(name) == Value { name }
}

test "a time that can't be read is refused" {
  expect value(
    each("a +5m", "a +2 hours", "a +1.5", "a +1000000001", "a +99999999999999999999999")
  ) fails :bad_extra
  expect base_minutes(each("", "0", "-1", "ten", "1000000001")) fails :bad_base
  expect allowance(each("-1", "2h", "1000000001")) fails :bad_allowance
}

test "a word that starts like a time is never taken for part of the name" (
  extra_minutes: Minutes,
  rest: Text,
) {
  found = value("macos{each(" ", "\u{a0}")}+{extra_minutes} {rest}") catch :bad_extra { return }

  // It can only stay in the name if a later word gives the time.
  expect (found.name, found.extra_minutes) == ("macos", extra_minutes) or rest.contains("+")
}

type Space = Char where it.is_space()

fn value_or_refusal(line: Str) -> Value? {
  value(line) catch :bad_extra { none }
}

test "spaces between a later word's plus and a digit make no difference" (
  name: Text,
  gap: List<Space>,
  number: u64,
  rest: Text,
) {
  // A plus in the rest could give the time, and the gap would then be part of the name.
  time = "{number}{each("", " min", rest.replace("+", ""))}"
  spaces = gap.map(space => "{space}").join("")
  expect value_or_refusal("a{name} +{spaces}{time}") == value_or_refusal("a{name} +{time}")
}

test "times are read up to their bounds" {
  expect base_minutes(" 1 ") == 1 and base_minutes("1000000000") == 1_000_000_000
  expect allowance("0") == 0 and allowance(" ") is none
}

test "the most runs is a whole number from 1 to 31, and nothing else" {
  expect most_runs("1") == 1 and most_runs(" 31 ") == 31
  expect most_runs(
    each("", "0", "32", "2.5", "-1", "3 min", "99999999999999999999")
  ) fails :bad_runs
}

test "a value's line reads back" (text: Text, extra_minutes: Minutes) {
  original = Value { name: unicode.trim("a{text}"), extra_minutes }
  expect value(line_for(original)) == original
}
