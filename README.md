# Build Matrix Request Form

A full-screen terminal form that turns a project's platforms and options into a small set of test
jobs, which between them test every usable pair of values. It estimates their machine time, shows
what would go untested within an allowance, and exports the list.

    stet build
    tmp/main                              # answers in matrix.json, export to jobs.json
    tmp/main project.json --out ci.json

The answers are saved as you change them, and the next run starts from them.

## Using it
Press `a` and type `os: linux, windows, macos +15`, then Enter. Do the same with `cpu: x86, arm`.
The line at the bottom now says "6 jobs, 90 min. Full coverage of 6 usable pairs." Press `5` to see
the jobs, and `e` and Enter to export them.

| Page | What's on it | Keys |
|-|-|-|
| 1 Dimensions | What varies. `+15` is the minutes that a value adds to a job | `a` add, `v` add values, Enter edit, `d` delete |
| 2 Forbidden | Pairs of values that no job may have | `a` add, `d` delete |
| 3 Must run | Combinations that have to be on the list, whole or partial | `a` add, `d` delete |
| 4 Time | The minutes that each job takes, and the allowance for all of them | Enter edit |
| 5 Jobs | The list | `<` and `>` scroll a wide table |
| 6 Coverage | Pairs that go untested, and pairs that the rules make impossible | |

The number keys, Left and Right change the page, and Up and Down move within it. `u` undoes, `e`
exports and `q` quits.

The export is JSON. It has `coverage` (such as `"full"` or `"partial"`), `minutes`,
`allowance_minutes` if there's an allowance, `jobs`, `untested_pairs` and `invalid_must_runs`. A job
looks like this:

    {"values": {"os": "macos", "cpu": "x86"}, "minutes": 25, "must_run": false}

## What's proved
These hold for every plan that's worked out, whatever the answers. The claims are in src/plan.stet,
and the words that they use are defined in src/terms.stet.
- Every job has one value for each dimension, and no forbidden pair.
- Every must-run that any permitted job could hold is in a job. The others are reported as invalid.
- Coverage is called full only when every usable pair is in a job, and the pairs that are reported as
  untested are exactly the usable ones that aren't. Without an allowance, there are none.
- The estimate is the sum of the jobs' times. It's within the allowance, unless every job on the
  list holds a must-run.
- The background planner only hands out a plan for the very answers that it's asked about.

The compiler also checks that planning uses no clock, file or outside randomness, so the same answers
give the same list.

## What's only tested
- That planning finishes, and that its lists are short. They're built greedily, so they aren't
  always the shortest, nor the best use of an allowance. Twenty dimensions of ten values, with 500
  forbidden pairs, take about a second, and with 3,000 about a minute. Rules that are built to be
  hard can take far longer, but the form still responds meanwhile.
- That the order in which rules were entered makes no difference.
- Editing the answers, saving and loading them, and turning a plan into the screens and the export.

Indexes and sums are checked at run time wherever the compiler hasn't shown them to be safe.
