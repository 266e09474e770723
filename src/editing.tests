// Edits the form by its keys, beside a model that knows only names, and checks what's exported. No
// proof covers the way from a key to an edit.
import json
import extra/term_ui as ui
import ./answers
import ./app { App }
import ./export
import ./keyboard { clear_line, down, to_row }
import ./plan { Plan }
import ./read_back { Exported }
import ./samples { platforms }
import ./view

// No name is used twice, so a rule is just a set of values' names.
data Model {
  dimensions: List<(Text, List<Text>)>,
  forbidden: List<Set<Text>> = [],
  must_runs: List<Set<Text>> = [],
  off: Set<Text> = Set(),
}

type Small = Int where 0 <= it <= 11

type Step =
  | add_dimension
  | add_value(Small)
  | rename_dimension(Small)
  | rename_value(Small, Small)
  | switch_value(Small, Small)
  | delete_dimension(Small)
  | delete_value(Small, Small)
  | forbid([Small; 4])
  | require_run([Small; 4])
  | undo
  | reload

type Steps = List<Step> where it.size <= 10

fn Model.row_of(self, dimension: Size) -> Int {
  @dimensions[..dimension].sum(entry => entry.1.size + 1)
}

fn Model.rename(edit self, from: Str, to: Str) {
  for edit rule in @forbidden { rule = renamed(rule, from, to) }
  for edit rule in @must_runs { rule = renamed(rule, from, to) }
  @off = renamed(@off, from, to)
}

fn renamed(rule: Set<Text>, from: Str, to: Str) -> Set<Text> {
  Set.of(rule.map(name => if name == from { copy to } else { copy name }))
}

// Returns the keys that pick two values in a rule's dialog, and those values.
fn Model.pick(self, numbers: [Small; 4]) -> (Text, Set<Text>) {
  first = numbers[0] % (@dimensions.size - 1)
  second = first + 1 + numbers[1] % (@dimensions.size - 1 - first)
  a = numbers[2] % @dimensions[first].1.size
  b = numbers[3] % @dimensions[second].1.size
  keys = down.repeat(first) + " ".repeat(a + 1) + down.repeat(second - first) + " ".repeat(b + 1)
  (keys, Set.of([@dimensions[first].1[a], @dimensions[second].1[b]]))
}

// Takes a step that edits the form, and returns the keys that do the same. `fresh` is a new name.
fn Model.apply(edit self, step: Step, fresh: Str) -> Text {
  count = @dimensions.size
  match step {
    :add_dimension if count < 4 => {
      @dimensions.push((fresh, ["{fresh}a", "{fresh}b"]))
      "1a{fresh}: {fresh}a, {fresh}b\r"
    }
    :add_value(n) => {
      @dimensions[n % count].1.push(fresh)
      "{to_row(@row_of(n % count))}v{fresh}\r"
    }
    :rename_dimension(n) => {
      @dimensions[n % count].0 = fresh
      "{to_row(@row_of(n % count))}\r{clear_line}{fresh}\r"
    }
    :rename_value(n, m) => {
      at = m % @dimensions[n % count].1.size
      @rename(replace(edit @dimensions[n % count].1[at], fresh), fresh)
      "{to_row(@row_of(n % count) + 1 + at)}\r{clear_line}{fresh}\r"
    }
    :switch_value(n, m) => {
      at = m % @dimensions[n % count].1.size
      name = @dimensions[n % count].1[at]
      if @off.has(name) { _ = @off.swap_remove(name) } else { @off.add(name) }
      "{to_row(@row_of(n % count) + 1 + at)}o"
    }
    :delete_dimension(n) if count > 2 => {
      gone = Set.of(@dimensions.remove(n % count).1)
      @forbidden.retain(rule => not rule.has_any(gone))
      @must_runs = @must_runs.map(rule => rule.difference(gone)).filter(rule => not rule.is_empty())
      "{to_row(@row_of(n % count))}d"
    }
    :delete_value(n, m) if @dimensions[n % count].1.size > 1 => {
      at = m % @dimensions[n % count].1.size
      gone = @dimensions[n % count].1.remove(at)
      @forbidden.retain(rule => not rule.has(gone))
      @must_runs.retain(rule => not rule.has(gone))
      "{to_row(@row_of(n % count) + 1 + at)}d"
    }
    :forbid(numbers) => {
      (keys, rule) = @pick(numbers)
      if @forbidden.has(rule) { return "" }
      @forbidden.push(rule)
      "2a{keys}\r"
    }
    :require_run(numbers) => {
      (keys, rule) = @pick(numbers)
      if @must_runs.has(rule) { return "" }
      @must_runs.push(rule)
      "3a{keys}\r"
    }
    else => ""
  }
}

fn Model.permitted_jobs(self) -> List<Set<Text>> {
  var jobs: List<List<Text>> = [[]]
  for (_, values) in @dimensions {
    jobs = jobs.flat_map(job => values.map(value => job + [value]))
  }

  jobs
    .map(job => Set.of(job))
    .filter(job => not job.has_any(@off) and not @forbidden.any(rule => job.has_all(rule)))
}

fn pairs_of(jobs: [Set<Text>]) -> Set<(Text, Text)> {
  Set.of(jobs.flat_map(job => job.keys().flat_map(a => job.keys().map(b => (a, b)))))
}

fn Model.check(self, exported: Str) {
  listed = json.decode<Exported>(exported)
  permitted = @permitted_jobs()
  jobs = listed.jobs.map(job => Set.of(job.values.values()))
  expect jobs.all(job => permitted.has(job)) and pairs_of(jobs) == pairs_of(permitted)
  expect (listed.coverage == "full") == (permitted != []) and listed.minutes == 10 * jobs.size
  expect listed.off_values.flat_map(entry => entry.values())
    == @dimensions.flat_map(entry => entry.1.filter(name => @off.has(name)))
  for at, job in listed.jobs {
    expect @dimensions.all(((name, values)) => values.has(job.values[name]))
    expect job.must_run == @must_runs.any(rule => jobs[at].has_all(rule))
  }

  for rule in @must_runs {
    can_run = permitted.any(job => job.has_all(rule))
    expect jobs.any(job => job.has_all(rule)) == can_run
    expect listed.invalid_must_runs.any(names => Set.of(names.values()) == rule) != can_run
  }
}

// Types the keys and then exports, with no pause between, and returns the file's text.
fn press_and_export(edit app: App, edit session: ui.Session, keys: Str) -> Text {
  var exported = "", plan = Frozen.of(Plan(app.form))
  session.send_keys("{keys}e\r")
  _ = session.render((edit provider) => with ui.View = edit provider {
    if plan.form != app.form { plan = Frozen.of(Plan(app.form)) }
    view.show(edit app, plan, ready => exported = export.encode(ready))
  })

  exported
}

test "the export keeps the rules that were entered, through any edits, undos and reloads" (
  steps: Steps,
) {
  set_time_limit(120s)
  var app = App(platforms()), session = ui.Session.new((80, 24)), history = List<Model>()
  var model = Model {
    dimensions: app.form.dimensions.map(
      entry => (entry.name, entry.values.map(value => value.name))
    ),
  }

  rules: List<Step> = [:forbid([0, 0, 1, 1]), :forbid([1, 0, 0, 2]), :require_run([0, 1, 2, 1])]
  for at, step in rules + steps {
    var keys = ""
    match step {
      :undo => {
        model = history.pop() else model
        keys = "u"
      }
      :reload => {
        app = App(answers.decode(answers.encode(app.form)))
        history.clear()
      }
      else => {
        earlier = copy model
        keys = model.apply(step, "name{at}")
        if not keys.is_empty() { history.push(earlier) }
      }
    }

    model.check(press_and_export(edit app, edit session, keys))
  }
}
