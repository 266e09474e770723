# Notes

## Open questions about the spec
None.

## Rules that must always hold
1. No job contains a pair that I forbade or a value that's off, on the screen, in the export or from
   `--build`. Every job has one value for each dimension.
2. Every must-run combination that can be run is in every run. I'm told about one that can't.
3. I'm told that coverage is full only when every usable pair is in a job of some run. Otherwise
   I'm shown exactly the pairs that go untested.
4. Each run stays within my allowance, unless no list that has my must-runs would. Then the quickest
   such list is the only run. If the search for that is cut short, I'm told so.
   No job that tests a new pair fits in the time that a run leaves over, unless I'm told the same.
   The allowance that I'm quoted for full coverage does bring it, in one run.
5. The same answers always give me the same list.
6. The list that I see or export is for the answers on the form now, never for earlier ones.
7. My answers aren't lost without my being told, and a file that can't be read isn't overwritten.
8. A rule still means the values that I picked after a rename, a delete, an undo or a reload, and the
   export has the same runs, jobs, minutes, coverage and warnings as the form.
9. With two or more dimensions and a possible job, each value is in a job of some run or is named to
   me, never both. It's called off if I switched it off, or else impossible if no permitted job could
   have it, and otherwise untested. The screen and the export agree.
10. With too small an allowance, run 1 is the better of two lists: the usual one, and the one that
    starts from quick must-run jobs. Better means within the allowance, and with fewer untested pairs.
11. Each later run tests a pair that no earlier run does. Each of its jobs is the only one in the run
    with some must-run, or tests a pair that no earlier job does.
12. The rotation has at most my number of runs. It ends sooner with a pair untested only if no run
    that has my must-runs and fits the allowance could test it, unless I'm told that the search was
    cut short. Raising my number never changes the earlier runs.
13. `--build` gives the same runs as the screen and the export, in turn, and changes no file. Its
    JSON has the export's invalid must-runs and allowance, so a script can tell if a run falls short.
14. Switching a value off and on again gives me the same answers and the same list as before.
15. In a run after the first, changing one value of a job that has a must-run never gives a run that
    tests more new pairs, and still has only permitted jobs, has every valid must-run and fits the
    allowance.
16. An export never takes the answers' place, even by a link while their file is missing, and is
    never written once something else has put other answers in that file.

## Other rules that a user would notice
- A usable pair is two values, of different dimensions, that some whole permitted job has. So other
  rules can make a pair unusable although nobody forbade it. A must-run is valid on the same terms,
  and may leave dimensions open.
- A permitted job has no value that's off. So a must-run that names one is kept on the form, but is
  left out and reported as invalid until the value is on again. A value, pair or must-run that could
  only run beside one is impossible, unusable or invalid meanwhile. While anything is off, the reason
  that's given for these is "a forbidden pair or a value that's off".
- The jobs are those that I'd get by deleting the values that are off. A new rule can still name one.
- Must-runs stay in the list when they alone exceed the allowance, and the form says by how much.
- A search for jobs that fit the allowance stops after 500,000 steps, and the form then says that
  there may be quicker jobs.
- A list that leaves pairs untested may be exported. The file calls it partial, and lists the pairs.
- The order of the dimensions and of their values is part of the answers, and can change the list.
- Must-runs share a job where they can. If their jobs exceed the allowance, their open dimensions
  are filled in again with quick values, and then other ways to share them out are searched.
- The rest of a small allowance goes to those jobs of the full list that test the most new pairs per
  minute, and then to the quickest job for each pair that's still untested.
- The list that starts from quick must-run jobs spends the rest in the same way, and a tie keeps the
  usual one. Each list's search has its own steps, and the warning that one was cut short is about
  the list that's used.
- A later run is also the better of two lists. The usual one fills the must-runs in with pairs that
  earlier runs left. If neither tests a new pair, the untested pairs are tried in the form's order,
  each with every way to fill in and share out the must-runs, until one fits. That search has its
  own 500,000 steps. If they run out, the rotation ends with the warning, even if it has one run.
- Once a later run's list has spent its allowance, its must-run jobs' values are changed one at a time
  while that tests more, to the value that tests the most and the quicker in a tie. That comes before
  the two lists are compared, and is never cut short.
- "More runs wouldn't help" is also said of a lone list that's empty or over the allowance, if I
  asked for more than one run. It's never said when the rotation has as many runs as I asked for.
- With `--build`, the warning about values names them all, with their reasons. A lone list that's over
  the allowance is printed with its warning, and the exit code is 0. If the run can't be written to
  standard output, it's 1.
- Coverage is never called full with fewer than two dimensions, or when no job is possible, and no
  value is then named as impossible or untested. Those that are off are still named. An impossible
  value has no usable pair, so coverage can be full.
- If all of a dimension's values are off, the summary gives that as the reason why no job is possible,
  and names the first such dimension, even if it's the only one.
- The summary's warning names the values that are off, then the impossible ones, then the untested.
  It passes over a name that doesn't fit whole, and gives each one's reason only if all of them fit
  on the line that way.
- Names are trimmed. They can't be blank or hold control characters, and two dimensions, or two
  values of one dimension, can't differ only in case.
- A colon ends a new dimension's name, and commas separate new values. Edit a name to put one in it.
- Times are whole minutes, up to 1,000,000,000 so that totals can't overflow. A job takes at least 1,
  and 10 unless that's changed. They're shown without commas, and can be typed with or without "min".
  If full coverage takes longer than an allowance can be, the form says to clear the allowance.
- A later word of a value that starts with a plus and a digit is its time, and is refused if it
  isn't one. Spaces between the plus and the digit make no difference. If there are several such
  words, the last gives the time. Saved names are never read for a time.
- A dimension's last value can't be deleted. Deleting a value deletes the rules that name it.
  Deleting a dimension deletes its forbidden pairs, and a must-run keeps its other values.
- A value that's on is saved without `off`. A file whose `off` isn't true or false is unreadable.
- Undo goes back as far as the start of this run.
- If something else changes the answers file while the form is open, it isn't overwritten. A save
  that fails is flagged and retried. If it still fails at the end, the answers are printed and the
  exit code is 1. Ctrl-C otherwise exits with 130.
- Answers that were changed in this run are saved once more at the end. So a file that was deleted
  meanwhile comes back, and one that was replaced counts as a save that failed.
- An export asks first, and replaces any file of its name except the answers. It's refused when there
  are no jobs, or while they're being worked out.
- An export is refused unless the answers file is missing, or has the very bytes that the form last
  read or saved there, or those of a later save that failed but may have reached it. So earlier
  answers that something else puts back stop it too, as does a file that can't be read.
- A link that a save isn't allowed to follow, such as another user's in a shared temporary folder, is
  taken to lead nowhere while its file is missing. The answers can't be saved through one either.
