# Build Matrix Request Form

This is a full-screen terminal form for a maintainer whose project shares a limited pool of build
machines. You enter the platforms and options that the project supports, and it works out a small set
of test jobs that between them test every usable pair of values. It estimates their machine time,
shows what would go untested within your allowance, spreads the rest over several runs, and exports
the list.

## An example
Build the program and start it. With no `matrix.json` in the folder, the form starts empty.

    stet build
    tmp/main

The number keys, Left and Right change the page, and Up and Down move within it. Esc closes a dialog,
`u` undoes a change, `e` exports and `q` quits. The summary at the bottom follows each change.

1. **Add the dimensions,** which are the things that vary between jobs. Press `a`, type
   `os: linux, windows, macos +15` and press Enter. Do the same with `cpu: x86, arm`. A job takes 10
   minutes and macos adds 15, so the summary says "6 jobs, 90 min. Full coverage of 6 usable pairs."
2. **Forbid a pair.** Press `2` and `a`. Press Right three times to pick macos, then Down, then Right
   twice to pick arm, and then Enter. The summary says "5 jobs, 65 min."
3. **Add a must-run,** a combination that has to be in every run. Press `3` and `a`. Press Right to
   pick linux, then Down, then Right to pick x86, and then Enter.
4. **Set the allowance,** the machine time for one run. Press `4`, Down and Enter, type `40` and press
   Enter. The summary says "4 jobs, 40 min. Partial coverage: 1 of 5 usable pairs untested." It also
   warns that macos is in no job.
5. **Let runs take turns.** Press Down, Enter and Backspace, type `3` and press Enter. Two runs are
   enough to bring full coverage back. Press `5` to see them:

       Job  Min  os       cpu
       Run 1: 4 jobs, 40 min
         1*  10  linux    x86
         2   10  linux    arm
         3   10  windows  x86
         4   10  windows  arm
       Run 2: 2 jobs, 35 min
         5*  10  linux    x86
         6   25  macos    x86
       * has a must-run

6. **Export the list.** Press `e` and Enter, and the form says "Exported 6 jobs to jobs.json." Press
   `q` to quit.

A build server can now ask for the run whose turn it is, by its build number:

    tmp/main --build 412

That prints run 2. Here, and in the file below, the JSON is shown on fewer lines.

    {
      "run": 2, "runs": 2, "minutes": 35, "allowance_minutes": 40,
      "jobs": [
        {"run": 2, "values": {"os": "linux", "cpu": "x86"}, "minutes": 10, "must_run": true},
        {"run": 2, "values": {"os": "macos", "cpu": "x86"}, "minutes": 25, "must_run": false}
      ],
      "invalid_must_runs": []
    }

It reads your answers from `matrix.json`, where the form has saved them:

    {
      "dimensions": [
        {"name": "os", "values": [
          {"name": "linux", "extra_minutes": 0},
          {"name": "windows", "extra_minutes": 0},
          {"name": "macos", "extra_minutes": 15}
        ]},
        {"name": "cpu", "values": [
          {"name": "x86", "extra_minutes": 0},
          {"name": "arm", "extra_minutes": 0}
        ]}
      ],
      "forbidden": [{"os": "macos", "cpu": "arm"}],
      "must_run": [{"os": "linux", "cpu": "x86"}],
      "base_minutes": 10, "allowance_minutes": 40, "runs": 3
    }

To use other files, name them, as in `tmp/main project.json --out ci.json` and then
`tmp/main project.json --build 412`. You can write `-o` for `--out`.

## Using the form
| Page | What's on it | Keys |
|-|-|-|
| 1 Dimensions | What varies, and the minutes that each value adds to a job | `a` add, `v` add values, Enter edit, `o` off or on, `d` delete |
| 2 Forbidden | Pairs of values that no job may have | `a` add, `d` delete |
| 3 Must run | Combinations that have to be in every run, which may leave dimensions open | `a` add, `d` delete |
| 4 Time | The minutes that each job takes, the allowance for one run, and the most runs in the rotation | Enter edit |
| 5 Jobs | The list, run by run | `<` and `>` scroll a wide table |
| 6 Coverage | Values that are in no job, and pairs that go untested or that the rules make impossible | |

A click on a page's name opens it too, and the Delete key does the same as `d`.

### When the allowance is too small
If the allowance is too small for full coverage, the form tries two lists, one of which starts from
quick must-run jobs, and keeps the one that tests more pairs within it. Both are built greedily, so
**a larger allowance can still sometimes test fewer pairs.** The must-runs stay in the list even if
they alone exceed the allowance, and the form then says by how much.

To test the rest, raise "Most runs in the rotation" on page 4, up to 31. Run 1 stays as it was. Each
later run has the must-runs, fits the allowance, and tests pairs that the earlier ones don't, making
use of the dimensions that your must-runs leave open. The rotation ends at your number, or when no run
could test anything more, and page 6 says so if more runs wouldn't help.

**Coverage is then for the runs together,** and a pair may be tested on just one night of the
rotation. The runs are built greedily too, so there may be a rotation that needs fewer.

The search for jobs that fit has a limited number of steps, and the form warns you if it's cut short.
There may then be quicker jobs than those on the list. **A search that's cut short can also end a
rotation early,** with pairs untested that another run could have tested.

### Values that are in no job
While a value's machines are down, press `o` on it to switch it *off*, and later again to switch it
on. It keeps its place, its time and its rules. Meanwhile no job has it and its pairs aren't usable.
**A must-run that needs it is left out,** with a warning.

Any other value that's in no job is *impossible* if no permitted job could have it, and otherwise
*untested*, for want of allowance. The summary warns of all three kinds, and page 6 names them all.
Coverage can be full although a value is off or impossible.

### Typing a value's time
A value's time is a word of its own after the name, as in `macos +15` or `macos + 15`. A plus inside
a word, as in `c++17` or `macos+15`, is part of the name and adds no time. To keep something that
looks like a time in a name, put `+0` after it, as in `gcc + 13 +0`.

A time has no commas. Where you add a dimension or values, the whole line is refused if a comma comes
straight after a time's last digit and straight before another digit, as in `macos +1,000`. A space
after the comma starts another value, so `n +1, 5` gives `n` and `5`.

## The files and `--build`
### The answers
The answers are saved as you change them, and the form starts from them next time. You can also write
the file by hand. A value that's off has `"off": true`, and `runs` is the most runs in the rotation.

If a save fails, the form shows "Not saved" and keeps trying. If it still fails when you quit, the
answers are printed and the exit code is 1. **Unsaved edits are lost if the terminal closes while
"Not saved" shows,** since there's then nowhere to print them.

The form doesn't reload. If something else, such as a pull, changes the answers file while it's open,
the form leaves that file alone, and refuses to save or export until you start it again. A missing
answers file stops neither.

### The export
The export is JSON, and a list that leaves pairs untested can be exported too. Its fields are about
the whole rotation.

| Field | What it holds |
|-|-|
| `coverage` | The verdict, such as `"full"` or `"partial"` |
| `minutes` | The minutes of all the runs together |
| `run_minutes` | Each run's minutes, which is what the allowance limits |
| `allowance_minutes` | The allowance, if there is one |
| `search_cut_short` | Whether the screen warns that the search was cut short |
| `jobs` | Every run's jobs in order, as in the example, with runs counted from 1 |
| `off_values`, `impossible_values`, `untested_values` | The values that are in no job, such as `{"cpu": "s390x"}`, in the form's order |
| `untested_pairs` | The usable pairs that are in no job |
| `invalid_must_runs` | The must-runs that are left out |

### One build's run
`--build N` needs no terminal and changes no file. Build 1 gets run 1, build 2 gets run 2, and so on,
starting again after the last. N is from 1 to 1,000,000,000,000. In the JSON, `runs` is how many there
are, and `minutes` and `jobs` are this run's. The summary and its warnings go to standard error. It
exits with 1 if the answers are missing or unreadable, if there are no jobs, or if the run can't be
printed. It exits with 2 for a bad N, or if you also give `--out`.

**A run that falls short, or that's over the allowance, still exits with 0.** So that a script can
tell, the JSON always has `invalid_must_runs`, and has `allowance_minutes` if there's an allowance.
Both are as in the export.

## What's proved
The proofs are about the plan, the edits to the answers, and the JSON. That the keys make the right
edits, and that the screens show the right plan, is only tested.

A *permitted* job has one value for each dimension, no forbidden pair and no value that's off. A pair
is two values of different dimensions. It's *usable*, and a must-run is *valid*, if some permitted job
could have it. The *full list* is the list that you'd get with no allowance. "In a job" means in a job
of any run.

**The plan.** These hold for every plan that's worked out, whatever the answers. The claims are in
src/plan.stet, and the words that they use are defined in src/terms.stet.
- Every job is permitted.
- Every valid must-run is in every run. The others, including any that needs a value that's off, are
  left out and reported as invalid.
- Coverage is called full only when every usable pair is in a job, and partial if one isn't. Exactly
  the usable pairs that are in no job are reported as untested. Without an allowance, there are none.
- A pair that only the other rules make unusable is reported too, unless it has a value that's off.
- With two or more dimensions, the verdict is "no job is possible" exactly when that's so.
- Exactly the values that are off are reported as off. Any other value that's in no job is reported
  as impossible if no permitted job could have it, and otherwise as untested. With fewer than two
  dimensions or no possible job, none is called impossible or untested.
- The estimate is the sum of the jobs' times.
- A run is over the allowance only if it's the only run, and each of its jobs has a must-run that no
  other job has. No list with the must-runs is then quicker.†
- Run 1 has no time left for a job of the full list that would test a new pair. No run has time
  left for any permitted job that would.†
- Each later run tests a pair that no earlier run does. Each of its jobs is the only one in the run
  with some must-run, or tests a pair that no earlier job does.
- In a run after the first, changing one value of a job that has a must-run never gives a run that
  tests more new pairs, and still has only permitted jobs, has every valid must-run and fits the
  allowance.
- There are never more runs than you asked for. If there are fewer, no run that has the must-runs
  and fits the allowance could test a pair that's untested.†
- If either of the two lists that are tried for run 1 fits the allowance, the one that's chosen fits,
  and counts at least as many tested pairs (src/selection.stet). The counting is only tested.
- With the allowance that's quoted for full coverage, or a larger one, one run tests every usable
  pair within it.
- The background planner only hands out a plan for the very answers that it's asked about.

† This sentence may not hold if the search was cut short, which the form and the export then say.

**The answers.** The claims are in form.stet, app.stet and answers.stet, and their words are defined
in names.stet.
- Every rule is about values that are on the form, and no name stands for two dimensions, or for two
  values of one.
- Adding a dimension or a value changes no rule's meaning. After a rename, the rules that had the old
  name have the new one. After a delete, the rules that are left name the same values as before, and
  the only rules that are lost are ones that named what was deleted.
- Adding, renaming or deleting a dimension, a value or a rule leaves the other values, their times, a
  job's time, the allowance and the most runs as they were.
- Switching a value changes only whether it's off, and switching it twice gives the same answers.
  Editing its name or time leaves it off or on.
- Undo brings back exactly the answers before the last change.
- If saved answers load, they have the same dimensions, values, rules, times and most runs, and the
  same values are off. If a file that's written by hand loads, it means just what it says, with its
  dimensions' and values' names trimmed.

**The export and `--build`.** The claims are in export.stet, build_run.stet and answers_file.stet, and
their words are defined in json_terms.stet.
- The export has the plan's runs, jobs, minutes, coverage, missing values, untested pairs and invalid
  must-runs, and says whether its search was cut short.
- In the export, no job has a forbidden pair or a value that's off, every valid must-run is in every
  run, only a lone run can be over the allowance, and "full" means that every usable pair is in a job.
- `off_values` has exactly the values that are off, and the other two lists of values have none of
  them. With two or more dimensions and a possible job, each value is either in a job or in one of
  the three lists, never both.
- An export is only written after checking that its file isn't the answers' file. That the check sees
  through symbolic links, even while that file is missing, is only tested.
- An export is only written after finding that the answers file is missing, or holds what the form
  counts as its own. That this is just what it last read or saved is only tested, and a change in the
  instant between that check and the write isn't seen.
- `--build` prints the plan's run for that build number, with the same rules about forbidden pairs,
  values that are off, must-runs and the allowance, and with that allowance and the plan's invalid
  must-runs. The code that reads the answers and prints the run changes no file.

The compiler also checks that planning uses no clock, file or outside randomness, so the same answers
give the same list, and that only a save of the answers or an export can change a file.

## What's only tested
Tests check each of these, and no proof does.
- Planning finishes, and its lists are short. They're built greedily, so they aren't always the
  shortest, nor the best use of an allowance.
- The two lists' pairs are counted rightly, a tie keeps the usual list, and the plan has the list
  which was chosen. That a later run is the better of its two lists is tested on examples.
- Run 1 is the list that a single run would have, and raising the most runs never changes the earlier
  ones.
- Switching values off gives the runs that deleting them would, a value which is typed in is on, and
  the right reason is given when all of a dimension's values are off.
- `--build` plans for the answers in the file, opens no form, and gives the messages and exit codes
  above.
- The search isn't cut short on small forms.
- No pair or value is counted twice on the screen, and missing values keep the form's order.
- The order in which rules were entered makes no difference, and a reload keeps their order.
- Fair edits are accepted, and a file which the form saved does load.
- Each key makes the right edit, the screens show what the plan says, and the plan which is shown or
  exported is the one for the answers on the form now.
- A time means the same when it's typed as it's shown, or with spaces after its plus, and one with a
  comma is refused. Long names are shown whole on a screen of 40 columns or more.
- The answers reach their file or are printed at the end, survive a crash or a failed save, and never
  overwrite what someone else put there.

Indexes and sums are checked at run time wherever the compiler hasn't shown them to be safe.

## Large forms
These times were measured by hand on twenty dimensions of ten values, and they vary with the machine
and the rules.
- With 500 forbidden pairs the list takes about a second, and with 3,000 one or two minutes. Rules
  that are built to be hard can take far longer, but the form still responds meanwhile.
- A rotation with an allowance of 100 and at most 31 runs takes under a second if there are no rules.
  With 500 forbidden pairs and 50 must-runs it has taken 1.3 to 2.2 seconds.

A search can be cut short on much smaller forms than that.
- With slow values, it can happen when the must-runs don't fit the allowance: from about 15 of them
  on eight dimensions, or 30 on six. Planning then takes up to about a second more.
- The search for a later run can be cut short when many must-runs only just fit.
- With no must-runs, sixteen forbidden pairs can be enough. Take `os` as in the example, and 32 options
  `no, yes +1` in couples that can't both be `no`, with an allowance of 100 and at most 31 runs.
