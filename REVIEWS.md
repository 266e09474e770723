# Reviews

## 2027-01-07, of 504f8f0
One small bug, in a rare setup. I found no wrong list, no wrong coverage and no panic.

### What I tried
All of it was on the built program, by `--build` or on a terminal.
- 2,500 small random forms against brute force, with values off, must-runs, allowances and rotations.
  I also compared switching off with deleting, reordered the rules, and changed the most runs.
- 1,500 forms of 5 to 12 dimensions, with up to 80 forbidden pairs and 10 must-runs. None took over
  0.3 s or was cut short. Then 200 yes/no options, and chains of version rules.
- Answers files that were cut short, doubled or empty, or had misspelled or repeated keys or a bad
  `off`. All were refused. Also the limits of `--build`, a full disk, and its output piped into itself.
- Two forms on one file, the file replaced or deleted while open, links, Ctrl-C and a closed terminal.
- Most of the ticket's cases 1, 3 and 5, odd names, pastes, keys under a dialog, screens down to 5 by 3,
  and 12 sessions of 720 random keys and clicks with resizes, each undone to its start.

### Bugs
**1. Through a link, the export takes the place of the answers while their file is missing.**
- Input: `matrix.json` has `os: linux, windows, macos +15` and `cpu: x86, arm`. Run
  `ln -s matrix.json jobs.json`, start the form, and press Down and `o`. Delete `matrix.json` from
  another shell. Press `e` and Enter, and then `q`.
- Right answer: "Not exported: that file holds the answers", and the answers come back on quitting.
  NOTES.md says that an export never replaces the answers, and that a deleted file comes back. The
  program does just that with `--out matrix.json`, and refuses the link too while the file is there.
- What it did: it said "Exported 4 jobs to jobs.json", and wrote the job list to `matrix.json`. On
  quitting it said that "something else has changed the file", printed the answers and exited with 1.
  The answers file is then refused as unreadable. Without the `o`, it exits with 0 and says nothing.
- The export also goes through when `matrix.json` is a link to `real.json`, the form is started with
  `--out real.json`, and `real.json` is deleted.

### For the owner to decide
README.md or NOTES.md allows each of these, but they could hurt a user.
1. **A build server can pass without a must-run.** On the form above, with macos off and the must-run
   `os=macos, cpu=arm`, `--build 1` exits with 0 and its JSON gives no sign of it. The only warning is
   on standard error, under "Full coverage". Should the JSON or the exit code say so?
2. **A build server can go over the allowance** in the same quiet way. With the must-run `os=macos`
   and an allowance of 20, `--build 1` prints a run of 25 min and exits with 0.
3. **With one dimension, values go unbuilt and unnamed.** With just `os` and the must-run `os=macos`,
   `--build 1` prints one job and exits with 0. It says that pairs take two dimensions, but not that
   linux and windows are in no job.
4. **A comma in a time is misread without a warning.** In a new dimension, `n +1,000` makes two values:
   `n`, which adds 1 min, and `000`.
5. **More allowance can test less.** Take `a: a0 +25, a1 +5, a2`, `b: b0 +5, b1, b2`,
   `c: c0, c1 +25, c2 +10` and `d: d0 +25, d1`, with the must-run `a=a0`. An allowance of 100 leaves
   24 pairs untested, and 105 leaves 28.
6. **Many forbidden pairs take minutes, and `--build` plans afresh on every build.** Twenty dimensions
   of ten values took 83 s with 3,000 random pairs. They took 57 s with 1,368 pairs that keep each
   dimension within one version of the next. (Other jobs were running on the machine.)
7. **A rotation can stop at one run, with only the warning about "quicker jobs".** That happened on
   twenty dimensions of ten values (+0 to +9), with ten must-runs that just fit and at most 31 runs.
   The warning doesn't say that more runs might have tested more.
8. **Edits are lost if the terminal is closed while "Not saved" shows,** since the only copy is printed
   to that terminal.
