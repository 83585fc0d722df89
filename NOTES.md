# Notes

## Open questions
None.

## Rules that must always hold
1. Two tasks share a box exactly when each depends on the other, directly or indirectly.
2. Reordering never changes who depends on whom.
3. A link that I marked as impossible to guess is never proposed as an assumption, or recorded as
   one.
4. I can follow the working order: whatever a task needs is done earlier, or is assumed, or is
   worked out together with it.
5. I'm never asked to assume a link needlessly. In a box of any size, no suggestion can be dropped,
   or traded for any number of weaker ones, while the others stay: a circle would be left that an
   assumption could open. A box of up to 14 tasks also gets the best set there is, with the fewest
   strong assumptions, then medium, then weak. In a larger box, changing several assumptions at once
   may give a better set. This rule and rule 9 are about suggestions, for the circles that my open
   and held assumptions leave.
6. When an assumption proves wrong, no task that was built on it is missing from its list.
7. My marks aren't lost, and neither are the ones that someone else saved in the file. If my table
   can't be saved there, it's kept in a file of its own, even if the terminal hangs up. Only when no
   such file can be written either, as on a full disk, is printing it at the end all that's left.
8. No task is deleted unless I confirm it.
9. A box of up to 60 tasks that four strong assumptions can open never gets more strong ones than it
   needs, whatever the order of entry. If that takes time, the key's speed gives way, but a key takes
   at most a quarter of a second at 60 tasks.
10. Whatever a begun or done task relies on is done, or is on record as an open assumption, or began
    together with it.
11. An open assumption stays in the plan until I say that it held, take its task back, remove its
    link, or undo it.
12. If I begin only ready tasks and change no mark, the working order and the choice of links to
    assume never change. Adding or deleting a task counts as a change of marks.
13. Hiding the done tasks never changes the file, the working order, or which tasks are ready.
14. The cursor is never in a hidden row or column.
15. Hiding the done tasks never changes ASSUMPTIONS or "Ready to check".
16. `q` never prints the plan of a table that the file no longer holds without saying so.
17. While Ctrl-Z has the program suspended, my last change is in the file or in a copy, if either can
    be written.

## Other rules
- If every link in a circle is impossible to guess, its tasks are to be worked out together, and the
  plan says so. No link between two of them is assumed.
- Weaker links are preferred, however many. One set of assumptions is better than another if it has
  fewer strong ones, then fewer medium ones, then fewer weak ones. A strong link is suggested when a
  circle has nothing weaker that can be guessed.
- The screen and the printed plan agree, and one table always gets one plan, on any machine.
- A box of more than 14 tasks gets less of a search in a larger table. So adding tasks elsewhere can
  change its assumptions, within the limits that README.md gives.
- A wrong assumption spreads to the task that made it, and to every task that uses that one's real
  results, directly or indirectly. A task that only *assumed* one of those results is listed apart,
  as one whose assumption has to be checked again.
- Tasks that depend on fewer others come first in the working order, as far as the boxes allow. Ties
  go by the order of entry.
- A task's number is its position in the order that's shown, counting hidden tasks too. The plan
  always uses working order.
- For a suggestion, the tasks to revisit include later ones that haven't begun. For an open
  assumption they're just the begun or done ones, and the tasks to check again are the begun or done
  ones with an open or held assumption about one of those. The lists are the same for all of one
  task's assumptions, so the plan gives them once for that task.
- The plan goes by the table as it stands, and not by how it came about. It counts as followed for as
  long as each open or held assumption is one that it would suggest with nothing begun. Otherwise, a
  circle that's left in a large box keeps its first order unless the search finds a better set.
- Once I've left the plan, a better set of suggestions matters more than rows that stay put. So a
  later `s` on a ready task can change the suggestions and the order in a box of more than 14 tasks.
  In a smaller box it never does.
- The working order still notes "assume" for an assumption that held, since that's why the task can
  come before its source. The sentence about a large box goes once the box has no suggestion left.
- When every task is done and nothing is left to check, NOW says so.
- `s`, `f` and `w` act on all the tasks that are worked out together with the row's. The question
  before `s` counts the links of all of them, and the one before `w` counts the others as built on it.
- `s` is refused on a begun or done task, `f` on any but a begun one, `w` on one that hasn't begun, and
  `c` anywhere but on an open assumption. The reason stays until the next key, which works as usual.
- A new link in a begun or done task's row is an open assumption even if its source is done. Between
  tasks that began together it's a plain link, and one can be cleared if the rest still tie them.
- Deleting a task removes the links on it, and so the open assumptions about it too.
- A table with tasks opens in working order, and an empty one in the order of entry. The cursor stays
  on its link when rows move.
- While done tasks are hidden, a task goes as soon as it's done, and comes back as soon as it isn't.
  With none done, the table and the plan look the same either way.
- If the cursor's row is hidden, it moves to the next row that's shown, or to the last if there's none
  after, and so does its column. That goes for the cell that undo or redo returns to as well. After a
  deletion it goes to the row that was shown above, or below if there was none.
- Moves count only the rows and columns that are shown, and `n` passes over an assumption in a hidden
  one. So to press `c` or `w` for a done task, I first show it. If no row is shown, the screen says
  why, and keys that need a row do nothing.
- A box goes around those of its tasks that are shown, in the table and the plan, if there are at
  least two. The summary, the words below the table and the questions count hidden tasks and links
  too, and notes such as "assume 7" keep a hidden task's number.
- While done tasks are hidden, the line after the plan's summary says how many. They're left out of
  the working order, whose heading is omitted if nothing is left under it.
- `z` works on the table and under `p`. It isn't saved, and isn't a step of undo. The plan that `q`
  prints hides what the screen did.
- A task can't rely on itself, so keys that mark do nothing on the diagonal.
- `!` in an empty cell makes a strong link that's impossible to guess. Changing a link's strength
  keeps its `!`.
- A name can't be blank or have control characters, and has to differ from the others by more than
  case.
- Delete and Backspace clear a link, as `0` does. Keys with Alt only edit a name that's being typed.
- The question before a deletion counts the links in the task's row and column.
- Only a plain `y` confirms a question. Any other key, or a paste, closes it and does nothing else,
  but Ctrl-C stops the program. A key that the terminal library doesn't know, such as the keypad's 5,
  is ignored there as anywhere.
- What's left of a split key is dropped on every screen, even from a name that's being typed, and
  even if its last character is `q`. A paste, Ctrl-C, Ctrl-Z or a key that the library doesn't know
  counts as that last character. So does an Esc, which may begin another split key too.
- Below the table, names that don't fit are shortened with `…`, the longer one first, so that the
  rest of the sentence stays whole. How to answer a question moves to the second line before its
  name is shortened.
- Undo reaches back to when the file was opened. Undo and redo ask nothing, even when they take back
  a task that I added, or repeat a deletion that I confirmed.
- The file keeps the order of entry, and isn't written until something changes. Saving puts a `'`
  before a name that a spreadsheet would take for a number or a formula.
- A file's columns are matched to its rows by name, and `0` counts as an empty cell. A file with a
  mistake is refused with its line number, and left alone.
- A file's states are a mistake if they break rule 10, if a task that hasn't begun has an assumption,
  if one held about a task that isn't done, if tasks that are worked out together differ in state or
  assume one another's results, or if other tasks used one another's real results in a circle.
- If a save fails, or someone else has changed the file, a warning stays on the screen and the save
  is tried again. If it still can't be made at the end, the table is printed in place of the plan.
- From my first change on, the file is checked every second and at the end, so someone who saves over
  my marks, or removes the file, causes that warning too.
- Two people's changes to one file aren't merged. Whoever's table isn't the one in the file gets a
  warning and a copy, even if the other only added to it.
- Until my first change, the file is checked every second and at `q`. Any difference in its bytes
  counts, even in one that holds the same table. A table that came through a pipe is never out of
  date.
- A mark is accepted even when no file at all can be written, with a warning, and is printed at the
  end. On a full disk, a hang-up then loses it.
- A hang-up ends the program after five seconds, even if it hasn't caught up with the keys by then.
- A copy of an unsaved table can be read only by its owner. It's removed if the same run saves the
  table after all, unless someone has changed the copy. Later runs don't mention, merge or remove it.
- If someone changes, moves or removes a copy that's still needed, another is made under a new name.
- The exit code is 1 if the file can't be read or saved or there's no terminal, 2 for a wrong
  command line, and 130 after Ctrl-C, which saves but prints no plan.
