# Notes

## Open questions
None.

## Rules that must always hold
1. Two tasks share a box exactly when each depends on the other, directly or indirectly.
2. Reordering never changes who depends on whom.
3. A link that I marked as impossible to guess is never suggested as an assumption, or recorded as
   one.
4. I can follow the working order: whatever a task needs is done earlier, or is assumed, or is
   worked out together with it. If I begin only ready tasks and change no mark, that order and the
   links to assume never change. Adding or deleting a task counts as a change of marks.
5. I'm never asked to assume a link needlessly, in the circles that my open and held assumptions
   leave. No suggestion can be dropped, or traded for any number of weaker ones, while the others
   stay. A box of up to 14 tasks gets the best set. One of up to 60 that four strong assumptions can
   open gets the fewest strong ones, whatever the order of entry. Speed gives way to that, but a key
   takes at most a quarter of a second at 60 tasks.
6. When an assumption proves wrong, no task that was built on it is missing from its list.
7. Whatever a begun or done task relies on is done, or is an open assumption, or began together with
   it. An open assumption stays until I say that it held, take its task back, remove its link, or
   undo it.
8. My marks aren't lost, and neither are those that someone else saved in the file. If my table can't
   be saved there, it's kept in a copy, even if the terminal hangs up, and before Ctrl-Z suspends the
   program. Only when no copy can be written either is printing it at the end all that's left.
9. `q` never prints the plan of a table that the file no longer holds without saying so.
10. No task is deleted unless I confirm it.
11. Hiding the done tasks never changes the file, the working order, which tasks are ready,
    ASSUMPTIONS or "Ready to check". The cursor is never in a hidden row or column.

## Other rules

### The plan
- One table always gets one plan, on the screen and in print, on any machine. Tasks that depend on
  fewer others come first, as far as the boxes allow, and ties go by the order of entry.
- No link is assumed between tasks that are worked out together.
- A box of more than 14 tasks gets less of a search in a larger table, so adding tasks elsewhere can
  change its suggestions. The sentence about a better set goes once the box has no suggestion left.
- The plan counts as followed while each open or held assumption is one that it would suggest with
  nothing begun. Otherwise, a circle that's left in a box of more than 14 tasks keeps its first order
  unless the search finds a better set, so even a ready `s` can move rows there, but nowhere else.
- The plan gives the tasks to revisit, and to check again, once for all of a task's assumptions. The
  working order still notes "assume" for one that held. When nothing is left to do or check, NOW says
  so.

### Following the work
- `s`, `f` and `w` act on all the tasks that are worked out together with the row's, and their
  questions count for all of them. Once begun, they can't be parted or deleted until taken back.
- `s` is refused on a begun or done task, `f` on any but a begun one, `w` on one that hasn't begun,
  `c` anywhere but on an open assumption, and `!` in a begun or done task's row. The reason stays
  until the next key, which works as usual.
- A new link in a begun or done task's row is an open assumption, even if its source is done. Between
  tasks that began together it's a plain link, and one can be cleared if the rest still join them.

### Hiding
- `z` works on the table and under `p`, and holds for the plan that `q` prints. It isn't saved, and
  isn't a step of undo. A task goes as soon as it's done, and comes back as soon as it isn't.
- Numbers, the summary and the words below the table count hidden tasks and their links too. A box
  goes around its shown tasks if there are two or more, and an empty working order has no heading.
- If any task is hidden, the plan says how many after its summary. So does a line below the table,
  which also counts the assumptions that are ready to check.
- Moves and `n` pass over hidden rows and columns. A cursor in one, even after undo or redo, goes to
  the next that's shown, or else to the last. If none is, the screen says why, and keys that need a
  row do nothing.

### Keys and the screen
- A table with tasks opens in working order, and an empty one in the order of entry. Rows are
  numbered in the screen's order, and the plan always in working order. The cursor stays on its link
  when rows move, and after a deletion goes to the shown row above, or else below.
- Keys that mark do nothing on the diagonal. `!` in an empty cell makes a strong link, and a new
  strength keeps the `!`. Delete and Backspace work as `0` does. Keys with Alt only edit a name.
- A name can't be blank or have control characters, and has to differ from the others by more than
  case, so `Masse` is taken once there's a `Maße`.
- The question before a deletion counts the links in the task's row and column. Open assumptions
  about the task go with them.
- Only a plain `y` confirms a question. Any other key, even Ctrl-Z, or a paste just closes it, but
  Ctrl-C stops the program. A key that the terminal library doesn't know is ignored.
- Undo reaches back to when the file was opened, and neither it nor redo asks anything.
- Below the table, names that don't fit are shortened with `…`, the longer one first. How to answer a
  question moves to the second line before its name is shortened.
- When Esc and then `[`, or Alt-`[`, aren't read as part of a whole key, however far apart they come,
  any digits and `;` that follow are dropped, on every screen, and so is one more key or paste. Ctrl-C
  and Ctrl-Z count as that key but still work, and an Esc counts too but may begin another split key.

### The file
- The file is UTF-8, keeps the order of entry, and isn't written until something changes. Saving puts
  a `'` before a name that a spreadsheet would take for a number or a formula.
- Columns are matched to rows by name, and `0` is an empty cell. A file with a mistake is refused with
  its line number, and left alone.
- It's a mistake if the states break rule 7, if a task that hasn't begun has an assumption, if one held
  about a task that isn't done, if tasks that are worked out together differ in state or assume one
  another's results, or if other tasks used one another's real results in a circle.
- The file is checked every second and at the end. Any difference in its bytes counts, as does its
  being removed or unreadable, and two people's changes are never merged. Before my first change that
  makes the plan out of date, unless the table came through a pipe. After it, it's a failed save.
  Either warning goes if the file gets its old bytes back.
- A failed save is tried again. If it still fails at the end, the table is printed in place of the
  plan. Marks are accepted even when no copy can be written, and a hang-up then loses them.
- Only its owner can read a copy. If someone changes, moves or removes one that's still needed,
  another is made under a new name. An unchanged copy is removed if the same run saves the table after
  all, and later runs don't mention, merge or remove it.
- The exit code is 1 if the file can't be read or saved or there's no terminal, 2 for a wrong command
  line, and 130 after Ctrl-C, which saves but prints no plan.
