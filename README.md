# Build Matrix Request Form

A full-screen terminal form that turns a project's platforms and options into a small set of test
jobs, which between them test every usable pair of values. It estimates their machine time, shows
what would go untested within an allowance, rotates the rest over several runs, and exports the list.

    stet build
    tmp/main                              # answers in matrix.json, export to jobs.json
    tmp/main project.json --out ci.json
    tmp/main project.json --build 412     # no form: prints the run for build 412

The answers are saved as you change them, and the form starts from them next time.

## Using it
Press `a` and type `os: linux, windows, macos +15`, then Enter. Do the same with `cpu: x86, arm`.
The line at the bottom now says "6 jobs, 90 min. Full coverage of 6 usable pairs." Press `5` to see
the jobs, and `e` and Enter to export them.

| Page | What's on it | Keys |
|-|-|-|
| 1 Dimensions | What varies. `+15` is the minutes that a value adds to a job | `a` add, `v` add values, Enter edit, `o` off or on, `d` delete |
| 2 Forbidden | Pairs of values that no job may have | `a` add, `d` delete |
| 3 Must run | Combinations that have to be on the list, whole or partial | `a` add, `d` delete |
| 4 Time | The minutes that each job takes, the allowance for one run, and the most runs in the rotation | Enter edit |
| 5 Jobs | The list, run by run | `<` and `>` scroll a wide table |
| 6 Coverage | Values that are in no job, and pairs that go untested or that the rules make impossible | |

A value's time is a word of its own after the name, as in `macos +15` or `macos + 15`. A plus inside
a word, as in `c++17` or `macos+15`, is part of the name and adds no time. To keep something that
looks like a time in a name, put `+0` after it, as in `gcc + 13 +0`.

A time has no commas. Where you add a dimension or values, the whole line is refused if a comma comes
straight after a time's last digit and straight before another digit, as in `macos +1,000`. A space
after the comma starts another value, so `n +1, 5` gives `n` and `5`.

The number keys, Left and Right change the page, and Up and Down move within it. `u` undoes, `e`
exports and `q` quits.

While a value's machines are down, press `o` on it to switch it *off*, and later again to switch it
on. It keeps its place, its time and its rules, and is saved with `"off": true`. Meanwhile no job has
it and its pairs aren't usable. **A must-run that needs it is left out,** with a warning.

Any other value that's in no job is *impossible* if no permitted job could have it, and otherwise
*untested*, for want of allowance. The summary warns of all three kinds, and page 6 names them all.
Coverage can be full although a value is off or impossible.

If the allowance is too small for full coverage, the form tries two lists, one of which starts from
quick must-run jobs, and keeps the one that tests more pairs within it. Both are built greedily, so
**a larger allowance can still sometimes test fewer pairs.**

### Runs that take turns
If one run can't test everything, raise "Most runs in the rotation" on page 4, up to 31. Run 1 stays
as it was. Each later run has the must-runs, fits the allowance, and tests pairs that the earlier
ones don't. It makes use of the dimensions that your must-runs leave open: changing one value in a
must-run's job wouldn't test more. The rotation ends at your number, or when no run could test
anything more, and page 6 says so if more runs wouldn't help. With an allowance of 40, the form above
takes 3 runs.

**Coverage is then for the runs together,** and a pair may be tested on just one night of the
rotation. The runs are built greedily too, so there may be a rotation that needs fewer.

`--build N` needs no terminal and changes no file. Build 1 gets run 1, build 2 gets run 2, and so on,
starting again after the last. N is from 1 to 1,000,000,000,000. It prints `run`, `runs` (how many
there are), that run's `minutes` and its `jobs` as JSON, and the summary and its warnings go to
standard error. It exits with 1 if the answers are missing or unreadable, or there are no jobs, and
with 2 for a bad N or with `--out`.

**A run that falls short still exits with 0.** So that a script can tell, the JSON always has
`invalid_must_runs`, the must-runs that are left out, and has `allowance_minutes` if there's an
allowance. Both are as in the export.

### The export
The export is JSON. It has `coverage` (such as `"full"` or `"partial"`), `minutes`, `run_minutes`,
`allowance_minutes` if there's an allowance, `search_cut_short`, `jobs`, `off_values`,
`impossible_values`, `untested_values`, `untested_pairs` and `invalid_must_runs`. `run_minutes` has
each run's minutes, which is what the allowance limits, and `minutes` is their total. `jobs` has
every run's jobs in order, and the rest is about the whole rotation. `search_cut_short` is true when
the screen warns that there may be quicker jobs. The three lists of values have entries such as
`{"cpu": "s390x"}`, in the form's order. A job looks like this, with runs counted from 1:

    {"run": 1, "values": {"os": "macos", "cpu": "x86"}, "minutes": 25, "must_run": false}

The form doesn't reload. If something else, such as a pull, changes the answers file while it's open,
the export is refused until you start the form again. A missing answers file doesn't stop it.

## What's proved
The proofs are about the plan, the edits to the answers, and the JSON. That the keys make the right
edits, and that the screens show the right plan, is only tested.

A *permitted* job has one value for each dimension, no forbidden pair and no value that's off. A pair
is *usable*, and a must-run is *valid*, if some permitted job could have it. The *full list* is the
list that you'd get with no allowance. "In a job" means in a job of any run.

**The plan.** These hold for every plan that's worked out, whatever the answers. The claims are in
src/plan.stet, and the words that they use are defined in src/terms.stet.
- Every job is permitted.
- Every valid must-run is in every run. The others, including any that needs a value that's off, are
  left out and reported as invalid.
- Coverage is called full only when every usable pair is in a job, and partial if one isn't. Exactly
  the usable pairs that are in no job are reported as untested. Without an allowance, there are none.
- A pair that only the other rules make unusable is reported too, unless it has a value that's off.
- With two or more dimensions, the verdict is "no job is possible" exactly when that's so.
- Exactly the values that are off are reported as off. Any other value that's in no job is reported
  as impossible if no permitted job could have it, and otherwise as untested. With fewer than two
  dimensions or no possible job, none is called impossible or untested.
- The estimate is the sum of the jobs' times.
- A run is over the allowance only if it's the only run, and each of its jobs has a must-run that no
  other job has. No list with the must-runs is then quicker.†
- Run 1 has no time left for a job of the full list that would test a new pair. No run has time
  left for any permitted job that would.†
- Each later run tests a pair that no earlier run does. Each of its jobs is the only one in the run
  with some must-run, or tests a pair that no earlier job does.
- In a run after the first, changing one value of a job that has a must-run never gives a run that
  tests more new pairs, and still has only permitted jobs, has every valid must-run and fits the
  allowance.
- There are never more runs than you asked for. If there are fewer, no run that has the must-runs
  and fits the allowance could test a pair that's untested.†
- If either of the two lists that are tried for run 1 fits the allowance, the one that's chosen fits,
  and counts at least as many tested pairs (src/selection.stet). The counting is only tested.
- With the allowance that's quoted for full coverage, or a larger one, one run tests every usable
  pair within it.
- The background planner only hands out a plan for the very answers that it's asked about.

† This sentence may not hold if the search was cut short, which the form and the export then say.

**The answers.** The claims are in form.stet, app.stet and answers.stet, and their words are defined
in names.stet.
- Every rule is about values that are on the form, and no name stands for two dimensions, or for two
  values of one.
- Adding a dimension or a value changes no rule's meaning. After a rename, the rules that had the old
  name have the new one. After a delete, the rules that are left name the same values as before, and
  the only rules that are lost are ones that named what was deleted.
- Adding, renaming or deleting a dimension, a value or a rule leaves the other values, their times, a
  job's time, the allowance and the most runs as they were.
- Switching a value changes only whether it's off, and switching it twice gives the same answers.
  Editing its name or time leaves it off or on.
- Undo brings back exactly the answers before the last change.
- If saved answers load, they have the same dimensions, values, rules, times and most runs, and the
  same values are off. If a file that's written by hand loads, it means just what it says, with its
  dimensions' and values' names trimmed.

**The export and `--build`.** The claims are in export.stet, answers_file.stet and build_run.stet.
- The export has the plan's runs, jobs, minutes, coverage, missing values, untested pairs and invalid
  must-runs, and says whether its search was cut short.
- In the export, no job has a forbidden pair or a value that's off, every valid must-run is in every
  run, only a lone run can be over the allowance, and "full" means that every usable pair is in a job.
- `off_values` has exactly the values that are off, and the other two lists of values have none of
  them. With two or more dimensions and a possible job, each value is either in a job or in one of
  the three lists, never both.
- An export is only written after checking that its file isn't the answers' file. That the check sees
  through symbolic links, even while that file is missing, is only tested.
- An export is only written after finding that the answers file is missing, or holds what the form
  counts as its own. That this is just what it last read or saved is only tested, and a change in the
  instant between that check and the write isn't seen.
- `--build` prints the plan's run for that build number, with the same rules about forbidden pairs,
  values that are off, must-runs and the allowance, and with that allowance and the plan's invalid
  must-runs. The code that reads the answers and prints the run changes no file.

The compiler also checks that planning uses no clock, file or outside randomness, so the same answers
give the same list, and that only a save of the answers or an export can change a file.

## What's only tested
- That planning finishes, and that its lists are short. They're built greedily, so they aren't
  always the shortest, nor the best use of an allowance. Twenty dimensions of ten values, with 500
  forbidden pairs, take about a second, and with 3,000 one or two minutes. Rules that are built to
  be hard can take far longer, but the form still responds meanwhile.
- That the two lists' pairs are counted rightly, that a tie keeps the usual list, and that the plan
  has the list which was chosen. That a later run is the better of its two lists is tested on
  examples.
- That run 1 is the list that a single run would have, and that raising the most runs never changes
  the earlier ones.
- That switching values off gives the runs that deleting them would, that a value which is typed in
  is on, and the reason that's given when all of a dimension's values are off.
- That a rotation is quick to plan. Twenty dimensions of ten values, with an allowance of 100 and at
  most 31 runs, take under a second, even with 500 forbidden pairs and 50 must-runs.
- That `--build` plans for the answers in the file and opens no form, and what it says and exits with.
- That the search isn't cut short on small forms. With slow values it can be, when the must-runs
  don't fit the allowance: from about 15 of them on eight dimensions, or 30 on six. It then takes up
  to about a second more. The search for a later run can be cut short too, when many must-runs
  only just fit. So can a search with no must-runs, when there are many hundreds of forbidden pairs.
- That no pair or value is counted twice on the screen, and that missing values keep the form's order.
- That the order in which rules were entered makes no difference, and that a reload keeps their order.
- That fair edits are accepted, and that a file which the form saved does load.
- That each key makes the right edit, that the screens show what the plan says, and that the plan
  which is shown or exported is the one for the answers on the form now.
- That a time means the same when it's typed as it's shown, or with spaces after its plus, that one
  with a comma is refused, and that long names are shown whole on a screen of 40 columns or more.
- That the answers reach their file or are printed at the end, survive a crash or a failed save, and
  never overwrite what someone else put there.

Indexes and sums are checked at run time wherever the compiler hasn't shown them to be safe.
