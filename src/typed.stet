// Reads the lines that the maintainer types into the form.
import unicode
import ./form { BaseMinutes, Minutes, RunCount, Value }

pub table Mistake | message: Str {
  no_colon        | "Put a colon between the name and the values."
  bad_extra       | "Extra time is in whole minutes, from +0 to +1000000000."
  comma_in_time   | "A time has no commas.\nA space after the comma starts another value."
  bad_base        | "Enter whole minutes, from 1 to 1000000000."
  bad_allowance   | "Enter whole minutes, from 0 to 1000000000, or nothing."
  bad_runs        | "Enter a whole number from 1 to 31."
}

// Reads a line such as "os: linux, macos +15".
pub fn dimension(line: Str) -> (Text, List<Value>) {
  (name, some(rest)) = line.cut(':') else fail Mistake.no_colon
  (name, values(rest))
}

pub fn values(line: Str) -> List<Value> {
  parts = line.split(',').list()
  found = parts.filter(part => not part.is_blank()).map(part => value(part))
  for at in 1..parts.size {
    if is_split_time(parts[at - 1], parts[at]) { fail Mistake.comma_in_time }
  }

  found
}

// "n +1,000" could be one value or two, so neither is guessed.
fn is_split_time(before: Str, after: Str) -> Bool {
  find_time(before) is not none
    and before.bytes.last() is some('0'..='9')
    and after.get(0) is some('0'..='9')
}

// The extra time is all that follows its plus. So "macos +2 hours" is refused.
pub fn value(line: Str) -> Value {
  at = find_time(line) else return Value { name: unicode.trim(line) }
  Value {
    name: unicode.trim(line[..at]),
    extra_minutes: minutes(line[at + 1..]) else fail Mistake.bad_extra,
  }
}

// Finds the last word after the name that starts with a plus and a digit, with or without spaces
// between them. So "c++17" is just a name.
fn find_time(line: Str) -> Size? {
  for at in reverse 0..line.size {
    if line[at] == '+' and unicode.trim(line[at + 1..]).get(0) is some(next) and next.is_digit() {
      before = line[..at]
      name = unicode.trim(before)
      if not (name.is_empty() or before.ends_with(name)) { return at }
    }
  }

  none
}

// Returns the line that `value` would read as this one.
pub fn line_for(value: Value) -> Text { "{value.name} +{value.extra_minutes}" }

pub fn base_minutes(line: Str) -> BaseMinutes {
  number = minutes(line) else fail Mistake.bad_base
  BaseMinutes.of(number) else fail Mistake.bad_base
}

// A blank line means that there's no limit.
pub fn allowance(line: Str) -> Minutes? {
  if line.is_blank() { return none }
  limit = minutes(line) else fail Mistake.bad_allowance
  limit
}

pub fn most_runs(line: Str) -> RunCount {
  number = unicode.trim(line).parse_digits(10) else fail Mistake.bad_runs
  RunCount.of(number) else fail Mistake.bad_runs
}

// Reads "15", or "15 min" as the form shows it. A comma would separate values, so no time has one.
fn minutes(line: Str) -> Minutes? {
  Minutes.of(try unicode.trim(unicode.trim(line).trim_suffix("min")).parse_digits(10))
}
