# Notes

## Open questions about the spec
None.

## Rules that must always hold
README.md defines *permitted*, *usable* and *valid*.
1. No job contains a pair that I forbade or a value that's off, on the screen, in the export or from
   `--build`. Every job has one value for each dimension.
2. Every must-run combination that can be run is in every run. I'm told about one that can't.
3. I'm told that coverage is full only when every usable pair is in a job of some run. Otherwise
   I'm shown exactly the pairs that go untested.
4. With two or more dimensions and a possible job, each value is in a job of some run or is named to
   me, never both. It's called off if I switched it off, or else impossible if no permitted job could
   have it, and otherwise untested.
5. Each run stays within my allowance, unless no list that has my must-runs would. Then the quickest
   such list is the only run. If the search for that is cut short, I'm told so.
   No job that tests a new pair fits in the time that a run leaves over, unless I'm told the same.
   The allowance that I'm quoted for full coverage does bring it, in one run.
6. With too small an allowance, run 1 is the better of two lists: the usual one, and the one that
   starts from quick must-run jobs. Better means within the allowance, and with fewer untested pairs.
7. Each later run tests a pair that no earlier run does. Each of its jobs is the only one in the run
   with some must-run, or tests a pair that no earlier job does. Changing one value of a job that has
   a must-run never gives a run that tests more new pairs, and still has only permitted jobs, has
   every valid must-run and fits the allowance.
8. The rotation has at most my number of runs. It ends sooner with a pair untested only if no run
   that has my must-runs and fits the allowance could test it, unless I'm told that the search was
   cut short. Raising my number never changes the earlier runs.
9. The same answers always give me the same list. Switching a value off and on again gives me the
   same answers as before.
10. The list that I see or export is for the answers on the form now, never for earlier ones.
11. The export has the same runs, jobs, minutes, coverage, missing values and warnings as the screen.
    `--build` gives those runs in turn, with the export's invalid must-runs and allowance, and changes
    no file.
12. A rule still means the values that I picked after a rename, a delete, an undo or a reload.
13. My answers aren't lost without my being told, and a file that can't be read isn't overwritten.
    An export never takes the answers' place, even by a link while their file is missing, and is never
    written once something else has put other answers in that file.

## Other rules that a user would notice
### Editing
- Names are trimmed. They can't be blank or hold control characters, and two dimensions, or two
  values of one dimension, can't differ only in case.
- A colon ends a new dimension's name, and commas separate new values. Edit a name to put one in it.
- Times are whole minutes, up to 1,000,000,000 so that totals can't overflow, and a job takes at
  least 1. They're shown without commas, and can be typed with or without "min".
- A later word of a value that starts with a plus and a digit, with or without spaces between them, is
  refused if it isn't a time. If there are several such words, the last gives the time. Saved names
  are never read for a time.
- A dimension's last value can't be deleted. Deleting a value deletes the rules that name it.
  Deleting a dimension deletes its forbidden pairs, and a must-run keeps its other values.
- Undo goes back as far as when the form was started.

### Planning
- The order of the dimensions and of their values is part of the answers, and can change the list.
- Must-runs share a job where they can. If their jobs exceed the allowance, their open dimensions
  are filled in again with quick values, and then other ways to share them out are searched.
- Each of the two lists spends the rest of the allowance on those jobs of the full list that test the
  most new pairs per minute, and then on the quickest job for each pair that's still untested. In a
  later run, the usual list fills the must-runs in with pairs that earlier runs left. Before a later
  run's lists are compared, their must-run jobs' values are changed one at a time while that tests
  more, to the value that tests the most and the quicker in a tie. That is never cut short.
- If neither of a later run's lists tests a new pair, a search tries the untested pairs in the form's
  order, each with every way to fill in and share out the must-runs, until one fits. If it's cut
  short, the rotation ends with the warning, even if it has one run.
- Each search has its own 500,000 steps. Of the two lists, only the one that's used can bring the
  warning that its search was cut short.

### What the form says
- Coverage is never called full with fewer than two dimensions, or when no job is possible.
- If full coverage takes longer than an allowance can be, the form says to clear the allowance.
- "More runs wouldn't help" is also said of a lone list that's empty or over the allowance, if I
  asked for more than one run. It's never said when the rotation has as many runs as I asked for.
- The summary's warning names the values that are off, then the impossible ones, then the untested.
  It passes over a name that doesn't fit whole, and gives each one's reason only if all of them fit
  on the line that way. With `--build`, it names them all, with their reasons.
- A new rule can name a value that's off. While any is off, the reason that's given for whatever is
  impossible, unusable or invalid is "a forbidden pair or a value that's off". If all of a dimension's
  values are off, the summary gives that as the reason why no job is possible, and names the first
  such dimension, even if it's the only one.

### Files
- A value that's on is saved without `off`. A file whose `off` isn't true or false is unreadable.
- Answers that were changed since the form was started are saved once more at the end. So a file that
  was deleted meanwhile comes back, and one that was replaced counts as a save that failed. Ctrl-C
  exits with 130, unless that save fails.
- An export asks first, and replaces any file of its name except the answers. It's refused when there
  are no jobs, or while they're being worked out. It's also refused unless the answers file is
  missing, or has the very bytes that the form last read or saved there, or those of a later save that
  failed but may have reached it. So earlier answers that something else puts back stop it too, as
  does a file that can't be read.
- A link that a save isn't allowed to follow, such as another user's in a shared temporary folder, is
  taken to lead nowhere while its file is missing. The answers can't be saved through one either.
