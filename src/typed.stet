// Reads the lines that the maintainer types into the form.
import unicode
import ./form { BaseMinutes, Minutes, RunCount, Value }

pub table Mistake | message: Str {
  no_colon        | "Put a colon between the name and the values."
  bad_extra       | "Extra time is in whole minutes, from +0 to +1000000000."
  bad_base        | "Enter whole minutes, from 1 to 1000000000."
  bad_allowance   | "Enter whole minutes, from 0 to 1000000000, or nothing."
  bad_runs        | "Enter a whole number from 1 to 31."
}

// Reads a line such as "os: linux, macos +15".
pub fn dimension(line: Str) -> (Text, List<Value>) {
  (name, some(rest)) = line.cut(':') else fail Mistake.no_colon
  (name, values(rest))
}

pub fn values(line: Str) -> List<Value> {
  line.split(',').filter(part => not part.is_blank()).map(part => value(part))
}

// The extra time is all from the last word that starts with a plus and a digit, with or without
// spaces between them. So "c++17" is just a name, and "macos +2 hours" is refused.
pub fn value(line: Str) -> Value {
  for at in reverse 0..line.size {
    if line[at] == '+' and unicode.trim(line[at + 1..]).get(0) is some(next) and next.is_digit() {
      before = line[..at]
      name = unicode.trim(before)
      if name.is_empty() or before.ends_with(name) { continue }
      return Value { name, extra_minutes: minutes(line[at + 1..]) else fail Mistake.bad_extra }
    }
  }

  Value { name: unicode.trim(line) }
}

// Returns the line that `value` would read as this one.
pub fn line_for(value: Value) -> Text { "{value.name} +{value.extra_minutes}" }

pub fn base_minutes(line: Str) -> BaseMinutes {
  number = minutes(line) else fail Mistake.bad_base
  BaseMinutes.of(number) else fail Mistake.bad_base
}

// A blank line means that there's no limit.
pub fn allowance(line: Str) -> Minutes? {
  if line.is_blank() { return none }
  limit = minutes(line) else fail Mistake.bad_allowance
  limit
}

pub fn most_runs(line: Str) -> RunCount {
  number = unicode.trim(line).parse_digits(10) else fail Mistake.bad_runs
  RunCount.of(number) else fail Mistake.bad_runs
}

// Reads "15", or "15 min" as the form shows it. A comma would separate values, so no time has one.
fn minutes(line: Str) -> Minutes? {
  Minutes.of(try unicode.trim(unicode.trim(line).trim_suffix("min")).parse_digits(10))
}
