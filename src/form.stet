// The maintainer's answers, and the ways to change them. A rule refers to values by position, so it
// survives a rename, and is renumbered when something before it is removed.
import unicode
import ./names {
  Name, forbids, keeps_all_but_values, keeps_names, keeps_rules, keeps_times_and_most_runs,
  means_the_rest, means_the_same, name_of,
}
import ./terms { are_on, machine_time, minutes_for }

// The bound only keeps totals from overflowing. It's about 1,900 years.
pub const max_minutes = 1_000_000_000

pub type Minutes = Int where 0 <= it <= max_minutes
pub type BaseMinutes = Int where 1 <= it <= max_minutes
pub type RunCount = Int where 1 <= it <= 31

// A value that's off keeps its place, its time and its rules, but no job may have it.
pub data Value { name: Text, extra_minutes: Minutes = 0, is_off: Bool = false }
pub data Dimension { name: Text, values: List<Value> }

pub fn Dimension.count_on(self) -> Size { @values.count(value => not value.is_off) }

// One value of one dimension.
pub data Choice { dimension: Size, value: Size }
pub Choice is Ordered

pub data Pair { first: Choice, second: Choice } where first.dimension < second.dimension
pub Pair is Ordered

// For each dimension, the value that's picked, or none if any will do.
pub type Combination = List<Size?>

// For each dimension, the value that the job tests.
pub type Job = List<Size>

pub fn Pair.is_in(self, job: Job) -> Bool {
  job[@first.dimension] == @first.value and job[@second.dimension] == @second.value
}

pub table Refusal  | message: Str {
  blank_name       | "A name can't be blank."
  unprintable_name | "A name can't contain control characters."
  dimension_exists | "There's already a dimension with that name."
  value_exists     | "A dimension can't have the same value twice."
  no_values        | "A dimension needs at least one value."
  not_two_picks    | "Pick a value in exactly two dimensions."
  no_picks         | "Pick a value in at least one dimension."
  already_listed   | "That's already on the list."
}

// The rules are kept sorted, so the order in which they were entered can't affect the jobs.
pub type Form {
  pub readonly dimensions: List<Dimension> = [],
  pub readonly forbidden: List<Pair> = [],
  pub readonly must_runs: List<Combination> = [],
  // What a job takes before its values' extra minutes are added.
  pub base_minutes: BaseMinutes = 10,
  // The machine time that the project may use for one run of the list. None means no limit.
  pub allowance: Minutes? = none,
  // How many runs may take turns, when one can't test every pair within the allowance.
  pub most_runs: RunCount = 1,
}
  // Every rule is about values that are on the form.
  claim every pair in @forbidden {
    has_value(@dimensions, pair.first) and has_value(@dimensions, pair.second)
  }
  claim every must_run in @must_runs { has_values(@dimensions, must_run) }
  // A name stands for one thing, so a rule or a job can be written out in names.
  claim every later in 0..@dimensions.size {
    every earlier in 0..later { @dimensions[earlier].name != @dimensions[later].name }
  }
  claim every dimension in @dimensions { are_distinct(dimension.values) }
  // Names are trimmed, so the trimming that's done when they're loaded leaves them as they are.
  claim every dimension in @dimensions {
    is_trimmed(dimension.name) and every value in dimension.values { is_trimmed(value.name) }
  }

spec fn is_trimmed(name: Str) -> Bool { unicode.trim(name) == name }

pub spec fn is_picked(combination: [Size?], choice: Choice) -> Bool {
  choice.dimension < combination.size and combination[choice.dimension] == choice.value
}

pub spec fn are_distinct(values: [Value]) -> Bool {
  every later in 0..values.size {
    every earlier in 0..later { values[earlier].name != values[later].name }
  }
}

pub spec fn has_value(dimensions: [Dimension], choice: Choice) -> Bool {
  choice.dimension < dimensions.size and choice.value < dimensions[choice.dimension].values.size
}

pub spec fn has_values(dimensions: [Dimension], combination: [Size?]) -> Bool {
  combination.size == dimensions.size and every dimension, pick in combination {
    if pick is some(value) { value < dimensions[dimension].values.size }
  }
}

pub fn Form.new() -> Form { Form {} }

pub fn Form.value(self, choice: Choice) -> read Value {
  @dimensions[choice.dimension].values[choice.value]
}

pub fn Form.offers(self, choice: Choice) -> Bool {
  choice.dimension < @dimensions.size and choice.value < @dimensions[choice.dimension].values.size
}

pub fn Form.is_on(self, choice: Choice) -> Bool { @offers(choice) and not @value(choice).is_off }

pub fn Form.job_minutes(self, job: Job) -> Int {
  claim result == minutes_for(self, job)

  var minutes: Int = @base_minutes
  for dimension, value in job {
    minutes += @dimensions[dimension].values[value].extra_minutes
  }

  minutes
}

pub fn Form.total_minutes(self, jobs: [Job]) -> Int {
  claim result == machine_time(self, jobs)

  jobs.sum(job => @job_minutes(job))
}

pub fn Form.nothing_picked(self) -> Combination { List.filled_by(@dimensions.size, _ => none) }

pub fn Form.picks_for(self, pair: Pair) -> Combination {
  var picks = @nothing_picked()
  picks[pair.first.dimension] = pair.first.value
  picks[pair.second.dimension] = pair.second.value
  picks
}

pub fn Form.picks_only_on(self, combination: Combination) -> Bool {
  claim result == are_on(self, combination)

  for dimension, pick in combination {
    if pick is some(value) and not @is_on(Choice { dimension, value }) { return false }
  }

  true
}

pub fn choices_in(combination: Combination) -> List<Choice> {
  claim every choice: Choice {
    result.has(choice)
      == (choice.dimension < combination.size and combination[choice.dimension] == choice.value)
  }

  var choices = List<Choice>()
  for dimension, pick in combination {
    if pick is some(value) { choices.push(Choice { dimension, value }) }
  }

  choices
}

fn is_same_name(a: Str, b: Str) -> Bool { unicode.name_key(a) == unicode.name_key(b) }

fn clean_name(typed: Str) -> Text {
  claim if succeeds { result == unicode.trim(typed) and is_trimmed(result) }

  name = unicode.trim(typed)
  if name.chars.any(char => char.is_unsafe_to_print() or char is '\t' | '\n') {
    fail Refusal.unprintable_name
  }

  if unicode.name_key(name).is_empty() { fail Refusal.blank_name }
  name
}

fn clean_value(typed: Value) -> Value { Value { ..typed, name: clean_name(typed.name) } }

fn clean_values(typed: [Value]) -> List<Value> {
  claim if succeeds {
    result.size == typed.size and every at, value in result {
      is_trimmed(value.name)
        and value.name == unicode.trim(typed[at].name)
        and value.extra_minutes == typed[at].extra_minutes
        and value.is_off == typed[at].is_off
    }
  }

  if typed.is_empty() { fail Refusal.no_values }
  typed.map(value => clean_value(value))
}

fn refuse_repeats(values: [Value]) {
  claim if succeeds { are_distinct(values) }

  keys = Set.of(values.map(value => unicode.name_key(value.name)))
  if keys.size < values.size { fail Refusal.value_exists }
}

pub spec fn is_as_typed(dimension: Dimension, name: Str, values: [Value]) -> Bool {
  dimension.name == unicode.trim(name)
    and dimension.values.size == values.size
    and every at, value in values {
      dimension.values[at].name == unicode.trim(value.name)
        and dimension.values[at].extra_minutes == value.extra_minutes
        and dimension.values[at].is_off == value.is_off
    }
}

pub fn Form.add_dimension(edit self, typed_name: Str, typed_values: [Value]) {
  claim keeps_times_and_most_runs(self, old self)
  claim if succeeds {
    @dimensions.size == old @dimensions.size + 1
      and (old @dimensions).is_prefix_of(@dimensions)
      and is_as_typed(@dimensions[@dimensions.size - 1], typed_name, typed_values)
  }

  // No rule changes its meaning, and the must-runs leave the new dimension open.
  claim keeps_names(self, old self) and @forbidden == old @forbidden
  claim @must_runs.size == old @must_runs.size and every at, must_run in @must_runs {
    means_the_same(self, must_run, old self, (old @must_runs)[at])
  }

  name = clean_name(typed_name)
  if @dimensions.any(other => is_same_name(other.name, name)) { fail Refusal.dimension_exists }
  values = clean_values(typed_values)
  refuse_repeats(values)
  @dimensions.push(Dimension { name, values })
  for edit must_run in @must_runs { must_run.push(none) }
}

pub fn Form.rename_dimension(edit self, dimension: Size, typed_name: Str) {
  claim keeps_times_and_most_runs(self, old self)

  // The rules follow the new name, and nothing else is renamed.
  claim keeps_rules(self, old self) and @dimensions.size == old @dimensions.size
  claim every at, entry in old @dimensions {
    @dimensions[at].values == entry.values
      and @dimensions[at].name
        == if succeeds and at == dimension { unicode.trim(typed_name) } else { entry.name }
  }

  name = clean_name(typed_name)
  for at, other in @dimensions {
    if at != dimension and is_same_name(other.name, name) { fail Refusal.dimension_exists }
  }

  @dimensions[dimension].name = name
}

spec fn is_extended(earlier: [Value], values: [Value], added: [Value]) -> Bool {
  earlier.is_prefix_of(values)
    and values.size == earlier.size + added.size
    and every at, value in added { values[earlier.size + at] == trimmed(value) }
}

spec fn trimmed(typed: Value) -> Value { Value { ..typed, name: unicode.trim(typed.name) } }

pub fn Form.add_values(edit self, dimension: Size, added: [Value]) {
  claim keeps_rules(self, old self) and keeps_names(self, old self)
  claim keeps_times_and_most_runs(self, old self)
    and keeps_all_but_values(self, old self, dimension)
  claim if succeeds {
    is_extended((old @dimensions)[dimension].values, @dimensions[dimension].values, added)
  }

  values = copy @dimensions[dimension].values + clean_values(added)
  refuse_repeats(values)
  @dimensions[dimension].values = values
}

pub fn Form.change_value(edit self, choice: Choice, value: Value) {
  // The value takes the time that was typed, and stays off or on. No other time changes.
  claim keeps_times_and_most_runs(self, old self)
    and keeps_all_but_values(self, old self, choice.dimension)
  claim if succeeds {
    @dimensions[choice.dimension].values
      == (old @dimensions)[choice.dimension].values.with_item_at(choice.value, Value {
        ..trimmed(value),
        is_off: (old self).value(choice).is_off,
      })
  }

  // The rules follow the new name, and nothing else is renamed.
  claim keeps_rules(self, old self)
  claim every other: Choice {
    if fails or other != choice { name_of(self, other) == name_of(old self, other) }
  }

  claim if succeeds {
    name_of(self, choice) is some(name) and name.value == unicode.trim(value.name)
  }

  var values = copy @dimensions[choice.dimension].values
  values[choice.value] = Value { ..clean_value(value), is_off: @value(choice).is_off }
  refuse_repeats(values)
  @dimensions[choice.dimension].values = values
}

// Switches the value off if it's on, and on if it's off.
pub fn Form.switch_value(edit self, choice: Choice) {
  claim keeps_rules(self, old self) and keeps_times_and_most_runs(self, old self)
  claim keeps_all_but_values(self, old self, choice.dimension)
  claim @dimensions[choice.dimension].values
    == (old @dimensions)[choice.dimension].values.with_item_at(choice.value, Value {
      ..(old self).value(choice),
      is_off: not (old self).value(choice).is_off,
    })

  @dimensions[choice.dimension].values[choice.value].is_off = not @value(choice).is_off
}

// A value that's switched off and on again leaves the answers as they were. Nothing calls this:
// it's here for its claim, which is about two edits in a row and so can't go on `switch_value`.
pub fn is_same_after_switching_twice(form: Form, choice: Choice) -> Bool {
  claim result

  var switched = copy form
  switched.switch_value(choice)
  switched.switch_value(choice)
  switched == form
}

pub fn Form.can_pick(self, combination: Combination) -> Bool {
  claim result == has_values(@dimensions, combination)

  if combination.size != @dimensions.size { return false }
  for dimension, pick in combination {
    if pick is some(value) and value >= @dimensions[dimension].values.size { return false }
  }

  true
}

pub fn Form.forbid(edit self, picks: Combination) {
  require @can_pick(picks)

  claim if succeeds {
    any pair in @forbidden {
      every choice: Choice {
        is_picked(picks, choice) == (choice == pair.first or choice == pair.second)
      }
    }
  }

  // The pair that's picked is added, and nothing else changes.
  claim self == Form { ..old self, forbidden: @forbidden }
  claim every pair: Pair {
    @forbidden.has(pair)
      == ((old @forbidden).has(pair)
        or (succeeds and is_picked(picks, pair.first) and is_picked(picks, pair.second)))
  }

  [first, second] = choices_in(picks) else fail Refusal.not_two_picks
  pair = Pair { first, second }
  if @forbidden.has(pair) { fail Refusal.already_listed }
  @forbidden.insert(@forbidden.partition_point(other => other < pair), pair)
}

pub fn Form.add_must_run(edit self, picks: Combination) {
  require @can_pick(picks)
  claim self == Form { ..old self, must_runs: @must_runs }
  claim every must_run: Combination {
    @must_runs.has(must_run) == ((old @must_runs).has(must_run) or (succeeds and must_run == picks))
  }

  if choices_in(picks).is_empty() { fail Refusal.no_picks }
  if @must_runs.has(picks) { fail Refusal.already_listed }
  @must_runs.push(picks)
  @must_runs.sort_by(must_run => choices_in(must_run))
}

pub fn Form.remove_forbidden(edit self, at: Size) {
  claim @forbidden == (old @forbidden).without(at)
  claim self == Form { ..old self, forbidden: @forbidden }

  _ = @forbidden.remove(at)
}

pub fn Form.remove_must_run(edit self, at: Size) {
  claim @must_runs == (old @must_runs).without(at)
  claim self == Form { ..old self, must_runs: @must_runs }

  _ = @must_runs.remove(at)
}

// Returns where the item at `position` is once the one at `removed` has gone.
fn shifted(position: Size, removed: Size) -> Size {
  if position > removed { position - 1 } else { position }
}

// Removes the value, and every rule that names it.
pub fn Form.remove_value(edit self, removed: Choice) {
  claim fails == ((old @dimensions)[removed.dimension].values.size == 1)
  claim if fails {
    self == old self
  } else {
    name_of(old self, removed) is some(gone)
      and every choice: Choice { name_of(self, choice) != gone }
  }

  // No other value is lost, and no time changes.
  claim keeps_times_and_most_runs(self, old self)
    and keeps_all_but_values(self, old self, removed.dimension)
  claim if succeeds {
    @dimensions[removed.dimension].values
      == (old @dimensions)[removed.dimension].values.without(removed.value)
  }

  // The forbidden pairs are the earlier ones, by name, apart from those that had this value.
  claim every names: (Name, Name) {
    if succeeds and name_of(old self, removed) is some(gone) {
      forbids(self, names) == (forbids(old self, names) and names.0 != gone and names.1 != gone)
    }
  }

  // So are the must-runs: no other is lost, and none changes its meaning.
  claim every earlier in old @must_runs {
    if succeeds and not is_picked(earlier, removed) {
      any must_run in @must_runs { means_the_same(self, must_run, old self, earlier) }
    }
  }

  claim every must_run in @must_runs {
    fails or any earlier in old @must_runs {
      not is_picked(earlier, removed) and means_the_same(self, must_run, old self, earlier)
    }
  }

  if @dimensions[removed.dimension].values.size == 1 { fail Refusal.no_values }
  _ = @dimensions[removed.dimension].values.remove(removed.value)
  @forbidden = renumber_pairs(@forbidden, choice => {
    if choice == removed { return none }
    if choice.dimension != removed.dimension { return choice }
    Choice { ..choice, value: shifted(choice.value, removed.value) }
  })

  @must_runs.retain(must_run => must_run[removed.dimension] != removed.value)
  for edit must_run in @must_runs {
    if must_run[removed.dimension] is some(value) {
      must_run[removed.dimension] = shifted(value, removed.value)
    }
  }
}

// Removes the dimension and its forbidden pairs. A must-run keeps the values that it has in others.
pub fn Form.remove_dimension(edit self, removed: Size) {
  claim @dimensions == (old @dimensions).without(removed)
    and keeps_times_and_most_runs(self, old self)

  // The forbidden pairs are the earlier ones, by name, apart from those that had this dimension.
  claim every names: (Name, Name) {
    forbids(self, names)
      == (forbids(old self, names)
        and names.0.dimension != (old @dimensions)[removed].name
        and names.1.dimension != (old @dimensions)[removed].name)
  }

  // A must-run is lost only if it picked nothing else, and the rest of it means what it did.
  claim every earlier in old @must_runs {
    if any dimension, pick in earlier { dimension != removed and pick is not none } {
      any must_run in @must_runs { means_the_rest(self, must_run, old self, earlier, removed) }
    }
  }

  claim every must_run in @must_runs {
    any earlier in old @must_runs { means_the_rest(self, must_run, old self, earlier, removed) }
  }

  _ = @dimensions.remove(removed)
  @forbidden = renumber_pairs(@forbidden, choice => {
    if choice.dimension == removed { return none }
    Choice { ..choice, dimension: shifted(choice.dimension, removed) }
  })

  @must_runs = without_dimension(@must_runs, removed)
}

// Drops each must-run that picks nothing else, and lists those that become alike once.
fn without_dimension(must_runs: [Combination], removed: Size) -> List<Combination> {
  proved require every must_run in must_runs { removed < must_run.size }
  claim every rest in result {
    any must_run in must_runs { rest == must_run.without(removed) }
  }

  claim every must_run in must_runs {
    if any dimension, pick in must_run { dimension != removed and pick is not none } {
      result.has(must_run.without(removed))
    }
  }

  var shortened = List<Combination>()
  for must_run in must_runs {
    var rest = must_run
    _ = rest.remove(removed)
    if rest.any(pick => pick is not none) { shortened.push_unique(rest) }
  }

  shortened.sorted_by(rest => choices_in(rest))
}

// Drops each pair that has a choice for which `renumber` returns none.
fn renumber_pairs(pairs: [Pair], renumber: fn(Choice) -> Choice?) -> List<Pair> {
  pairs.filter_map(pair => Pair {
    first: try renumber(pair.first),
    second: try renumber(pair.second),
  })
}

// Returns text such as "os=linux, cpu=arm".
pub fn Form.describe(self, choices: [Choice]) -> Text {
  choices.map(choice => "{@dimensions[choice.dimension].name}={@value(choice).name}").join(", ")
}

pub fn Form.describe_pair(self, pair: Pair) -> Text { @describe([pair.first, pair.second]) }
