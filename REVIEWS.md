# Reviews

## 2027-01-07, of 504f8f0
One small bug, in a rare setup. I found no wrong list, no wrong coverage and no panic.

### What I tried
All of it was on the built program, by `--build` or on a terminal.
- 2,500 small random forms against brute force, with values off, must-runs, allowances and rotations.
  I also compared switching off with deleting, reordered the rules, and changed the most runs.
- 1,500 forms of 5 to 12 dimensions, with up to 80 forbidden pairs and 10 must-runs. None took over
  0.3 s or was cut short. Then 200 yes/no options, and chains of version rules.
- Answers files that were cut short, doubled or empty, or had misspelled or repeated keys or a bad
  `off`. All were refused. Also the limits of `--build`, a full disk, and its output piped into itself.
- Two forms on one file, the file replaced or deleted while open, links, Ctrl-C and a closed terminal.
- Most of the ticket's cases 1, 3 and 5, odd names, pastes, keys under a dialog, screens down to 5 by 3,
  and 12 sessions of 720 random keys and clicks with resizes, each undone to its start.

### Bugs
**1. Through a link, the export takes the place of the answers while their file is missing.**
- Input: `matrix.json` has `os: linux, windows, macos +15` and `cpu: x86, arm`. Run
  `ln -s matrix.json jobs.json`, start the form, and press Down and `o`. Delete `matrix.json` from
  another shell. Press `e` and Enter, and then `q`.
- Right answer: "Not exported: that file holds the answers", and the answers come back on quitting.
  NOTES.md says that an export never replaces the answers, and that a deleted file comes back. The
  program does just that with `--out matrix.json`, and refuses the link too while the file is there.
- What it did: it said "Exported 4 jobs to jobs.json", and wrote the job list to `matrix.json`. On
  quitting it said that "something else has changed the file", printed the answers and exited with 1.
  The answers file is then refused as unreadable. Without the `o`, it exits with 0 and says nothing.
- The export also goes through when `matrix.json` is a link to `real.json`, the form is started with
  `--out real.json`, and `real.json` is deleted.

### For the owner to decide
README.md or NOTES.md allows each of these, but they could hurt a user.
1. **A build server can pass without a must-run.** On the form above, with macos off and the must-run
   `os=macos, cpu=arm`, `--build 1` exits with 0 and its JSON gives no sign of it. The only warning is
   on standard error, under "Full coverage". Should the JSON or the exit code say so?
2. **A build server can go over the allowance** in the same quiet way. With the must-run `os=macos`
   and an allowance of 20, `--build 1` prints a run of 25 min and exits with 0.
3. **With one dimension, values go unbuilt and unnamed.** With just `os` and the must-run `os=macos`,
   `--build 1` prints one job and exits with 0. It says that pairs take two dimensions, but not that
   linux and windows are in no job.
4. **A comma in a time is misread without a warning.** In a new dimension, `n +1,000` makes two values:
   `n`, which adds 1 min, and `000`.
5. **More allowance can test less.** Take `a: a0 +25, a1 +5, a2`, `b: b0 +5, b1, b2`,
   `c: c0, c1 +25, c2 +10` and `d: d0 +25, d1`, with the must-run `a=a0`. An allowance of 100 leaves
   24 pairs untested, and 105 leaves 28.
6. **Many forbidden pairs take minutes, and `--build` plans afresh on every build.** Twenty dimensions
   of ten values took 83 s with 3,000 random pairs. They took 57 s with 1,368 pairs that keep each
   dimension within one version of the next. (Other jobs were running on the machine.)
7. **A rotation can stop at one run, with only the warning about "quicker jobs".** That happened on
   twenty dimensions of ten values (+0 to +9), with ten must-runs that just fit and at most 31 runs.
   The warning doesn't say that more runs might have tested more.
8. **Edits are lost if the terminal is closed while "Not saved" shows,** since the only copy is printed
   to that terminal.

## 2027-01-07, second review, of 7a00b8e
I found no new bug. The code hasn't changed since the review above, so its bug is still there.

### What I tried
All of it was on the built program, where the first review hadn't looked.
- 300 sessions of edits by key and mouse, with undo and odd names, half of them typed ahead. Each
  saved file matched a model that goes by names. In the 193 that had jobs, the export matched every
  run from `--build`.
- Each way to spell `--out`, and exports to a folder, a pipe, a device and `sub/../FILE`. Hard links,
  links into another folder, file modes, and redirected input and output.
- Five signals during a long search, SIGTERM with unsaved answers, and 40 edits during a search. No
  saved edit was lost, and the abandoned searches stopped.
- Every page at 80 by 24 and 40 by 12 with several warnings, a picker of 16 dimensions, and undo
  while scrolled to a list's end.
- Timing: dimensions of up to 1,000 values, up to 1,000 must-runs, and 240 forms with at most 31 runs.
  With up to 500 forbidden pairs, only a form of 40,000 jobs took over 4 s (17 s).

### For the owner to decide
No rule forbids these, but they could hurt a user. The first matters most.
1. **One value that's too slow to run can waste most of a rotation.** Take `os: linux, windows`,
   `cpu: x86, arm, s390x +60`, `db: pg, mysql, sqlite` and `python: 3.10, 3.11, 3.12, 3.13`, with the
   must-runs `os=linux` and `os=windows`, and an allowance of 20. No job with s390x ever fits.
   - With s390x off, 6 runs test all 44 other pairs. With it on, the same 44 pairs take 22 runs, and
     `windows, x86, pg, 3.10` or `linux, x86, pg, 3.10` is in every one.
   - With at most 7 runs, 17 of the 44 go untested and python 3.13 is never built. Page 6 says that
     "the allowance leaves no time for a job with" it, although it adds no time.
   - README.md allows for "a rotation that needs fewer", but nothing on the screen hints at this.
2. **An open form silently exports old answers.** Start on `os: linux, windows, macos +15` and
   `cpu: x86, arm`. Add the forbidden pair macos and arm to the file from outside, as `git pull` would.
   Press `e` and Enter, and then `q`. The export has 6 jobs, including macos on arm, while `--build 1`
   has 5. There's no warning and the exit code is 0, since the change is only noticed after an edit.
3. **Options that no rule names make a slow form much slower.** Five dimensions of 30 versions, each
   within 4 of the next (2,600 forbidden pairs), took 8 s. With 20 yes/no options as well, they took
   96 s. Six of 20 versions, within 3 (1,360 pairs), went from 2 s to 47 s with 40 options. (Other
   jobs were running on the machine.)
4. **A search can be cut short with few rules and no must-runs.** README.md says that this takes "many
   hundreds of forbidden pairs", but 16 did it. Take `os` as in 2, and 32 options `no, yes +1` in
   couples that can't both be `no`, with an allowance of 100 and at most 31 runs. The form does warn.
5. **Two values can look the same.** `linux` followed by a zero-width space (U+200B), as copied from a
   web page, is accepted beside `linux`. It's saved with the hidden character, and gets its own jobs.
6. **`--out /dev/stdout` says "Exported", but leaves no list.** The JSON is written over the form's
   screen, and is gone on quitting. Redirecting or piping standard output stops the form from starting.
