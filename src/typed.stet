// Reads the lines that the maintainer types into the form.
import unicode
import ./form { BaseMinutes, Minutes, Value }

pub table Mistake | message: Str {
  no_colon        | "Put a colon between the name and the values."
  bad_extra       | "Extra time is in whole minutes, from +0 to +1000000000."
  bad_base        | "Enter whole minutes, from 1 to 1000000000."
  bad_allowance   | "Enter whole minutes, from 0 to 1000000000, or nothing."
}

// Reads a line such as "os: linux, macos +15".
pub fn dimension(line: Str) -> (Text, List<Value>) {
  (name, some(rest)) = line.cut(':') else fail Mistake.no_colon
  (name, values(rest))
}

pub fn values(line: Str) -> List<Value> {
  line.split(',').filter(part => not part.is_blank()).map(part => value(part))
}

// The extra time has to be a word of its own, so that "c++17" is just a name.
pub fn value(line: Str) -> Value {
  (name, last_word) = unicode.trim(line).cut_last(' ')
  if last_word?.strip_prefix("+") is some(digits)
      and digits.get(0) is some(first)
      and first.is_digit() {
    return Value { name, extra_minutes: minutes(digits) else fail Mistake.bad_extra }
  }

  Value { name: unicode.trim(line) }
}

// Returns the line that `value` would read as this one.
pub fn line_for(value: Value) -> Text { "{value.name} +{value.extra_minutes}" }

pub fn base_minutes(line: Str) -> BaseMinutes {
  number = minutes(line) else fail Mistake.bad_base
  BaseMinutes.of(number) else fail Mistake.bad_base
}

// A blank line means that there's no limit.
pub fn allowance(line: Str) -> Minutes? {
  if line.is_blank() { return none }
  limit = minutes(line) else fail Mistake.bad_allowance
  limit
}

fn minutes(line: Str) -> Minutes? { Minutes.of(try line.trim().parse_digits(10)) }
