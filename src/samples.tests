// Forms for the other tests to use.
import ./form { Choice, Combination, Form, Minutes, RunCount, Value, choices_in }
import ./model
import ./typed

// Returns a value for each word.
pub fn values(names: Str) -> List<Value> { names.words().map(name => Value { name }) }

// Returns the combination that has the values with these names.
pub fn picks(form: Form, names: Str) -> Combination {
  form.dimensions.map(dimension => {
    dimension.values.find_where(value => names.words().has(value.name))
  })
}

// Switches the values with these names off, or on again.
pub fn switch(edit form: Form, names: Str) {
  for name in names.words() { form.switch_value(choices_in(picks(form, name))[0]) }
}

pub fn platforms() -> Form {
  var form = Form.new()
  form.add_dimension("os", values("linux windows macos"))
  form.add_dimension("cpu", values("x86 arm"))
  form.add_dimension("db", values("postgres mysql sqlite"))
  form
}

// No job can have windows and mysql, although nobody forbade that.
pub fn restricted() -> Form {
  var form = platforms()
  form.forbid(picks(form, "windows arm"))
  form.forbid(picks(form, "x86 mysql"))
  form.add_must_run(picks(form, "macos arm sqlite"))
  form
}

pub fn with_slow_arm() -> Form {
  var form = platforms()
  form.change_value(Choice { dimension: 1, value: 1 }, Value { name: "arm", extra_minutes: 30 })
  form
}

// Windows and arm can only share a job by way of the slow database.
pub fn with_slow_oracle() -> Form {
  var form = Form.new()
  form.add_dimension("os", values("linux windows"))
  form.add_dimension("cpu", values("x86 arm"))
  form.add_dimension(
    "db",
    values("postgres mssql") + [Value { name: "oracle", extra_minutes: 100 }],
  )
  for names in ["windows postgres", "arm mssql"] { form.forbid(picks(form, names)) }
  form
}

// Every system is forbidden to s390x.
pub fn with_stranded_s390x() -> Form {
  var form = Form.new()
  form.add_dimension("os", values("linux windows") + [Value { name: "macos", extra_minutes: 15 }])
  form.add_dimension("cpu", values("x86 arm") + [Value { name: "s390x", extra_minutes: 60 }])
  for system in ["linux", "windows", "macos"] { form.forbid(picks(form, "{system} s390x")) }
  form
}

// Returns a form that has a dimension for each line, as it would be typed.
pub fn typed_form(lines: [Str], allowance: Minutes? = none, most_runs: RunCount = 1) -> Form {
  var form = Form.new()
  for line in lines {
    (name, typed_values) = typed.dimension(line)
    form.add_dimension(name, typed_values)
  }

  form.allowance = allowance
  form.most_runs = most_runs
  form
}

pub fn small_form(allowance: Minutes? = none, most_runs: RunCount = 1) -> Form {
  typed_form(["os: linux, windows, macos +15", "cpu: x86, arm"], allowance, most_runs)
}

// It takes three runs to test every pair.
pub fn small_rotation() -> Form { small_form(allowance: 40, most_runs: 5) }

pub fn real_project(allowance: Minutes? = none, most_runs: RunCount = 1) -> Form {
  lines: List<Str> = [
    "os: linux, windows +10, macos +25, freebsd +5",
    "cpu: x86_64, arm64 +5, s390x +60",
    "db: postgres, mysql, sqlite, mssql +8",
    "python: 3.10, 3.11, 3.12, 3.13",
    "tls: openssl, libressl",
  ]
  var form = typed_form(lines, allowance, most_runs)
  for name in ["windows", "macos", "freebsd", "mssql"] { form.forbid(picks(form, "s390x {name}")) }
  form
}

// Returns a form with no rules, whose dimensions have so many values each.
pub fn plain_form(sizes: [Int]) -> Form {
  var form = Form.new()
  for dimension, size in sizes {
    form.add_dimension("d{dimension}", List.filled_by(size, at => Value {
      name: "v{dimension}.{at}",
    }))
  }

  form
}

type Small = Int where 0 <= it <= 11
type ExtraMinutes = Int where 0 <= it <= 40
type Allowance = Int where 0 <= it <= 300

// Generated numbers from which a form is built. It's small enough to try every job, so its rules
// often interfere with each other.
pub data Sketch {
  dimensions: List<(Small, [ExtraMinutes; 3])>,
  forbidden: List<[Small; 4]>,
  must_runs: List<[Small?; 5]>,
  allowance: Allowance?,
}

pub fn Sketch.form(self) -> Form {
  var form = Form.new()
  form.allowance = @allowance
  for dimension, (size, extras) in @dimensions.first_items(5) {
    form.add_dimension("d{dimension}", List.filled_by(3 - size % 3, at => {
      Value { name: "v{dimension}.{at}", extra_minutes: extras[at] }
    }))
  }

  sizes = form.dimensions.map(dimension => dimension.values.size)
  if sizes.is_empty() { return form }
  for [a, value_a, b, value_b] in @forbidden {
    var pair = form.nothing_picked()
    pair[a % sizes.size] = value_a % sizes[a % sizes.size]
    pair[b % sizes.size] = value_b % sizes[b % sizes.size]
    form.forbid(pair) catch :not_two_picks | :already_listed {}
  }

  for numbers in @must_runs {
    must_run: Combination = List.filled_by(sizes.size, at => numbers[at].map(n => n % sizes[at]))
    form.add_must_run(must_run) catch :no_picks | :already_listed {}
  }

  form
}

// Like a Sketch, but with few rules, and must-runs that leave two dimensions open. So there's
// usually a choice between quick must-run jobs and ones that test more.
pub data OpenSketch {
  extras: [[ExtraMinutes; 3]; 4],
  forbidden: [[Small; 4]; 2],
  must_runs: [[Small; 2]; 3],
}

pub fn OpenSketch.form(self) -> Form {
  sketch = Sketch {
    dimensions: @extras.map(extras => (0, extras)),
    forbidden: copy @forbidden[..],
    must_runs: @must_runs.map(numbers => [numbers[0], numbers[1], none, none, none]),
    allowance: none,
  }

  sketch.form()
}

// Generated numbers that choose up to three values to switch off.
pub data Outage { values: [[Small; 2]?; 3] }

pub fn Outage.applied_to(self, take form: Form) -> Form {
  if form.dimensions.is_empty() { return form }
  for numbers in @values {
    [a, b] = numbers else continue
    dimension = a % form.dimensions.size
    choice = Choice { dimension, value: b % form.dimensions[dimension].values.size }
    if form.is_on(choice) { form.switch_value(choice) }
  }

  form
}

pub type SpareMinutes = Int where 0 <= it < 60

// Returns an allowance that leaves little room beside the must-runs.
pub fn tight_allowance(form: Form, spare: SpareMinutes) -> Minutes {
  Minutes(model.least_must_run_minutes(form) + spare)
}

// Forbids any two of these dimensions to have values at the same position.
pub fn make_all_differ(edit form: Form, dimensions: [Size]) {
  for at, a in dimensions {
    for b in dimensions[at + 1..] {
      for value in 0..form.dimensions[a].values.size {
        var pair = form.nothing_picked()
        pair[a] = value
        pair[b] = value
        form.forbid(pair)
      }
    }
  }
}
