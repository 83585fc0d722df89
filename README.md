# Who Waits for Whom

In a building project, the architects need the engineers' figures, while the engineers need the
architects' plans, so nobody can begin. This terminal program finds such circles. You mark in a
square table how strongly each task relies on every other. The program puts the tasks in a working
order, boxes those that wait for one another, and suggests weak links to replace with provisional
assumptions. It also tells you which tasks to revisit if an assumption proves wrong.

## Printing a plan
A table is a CSV file that a spreadsheet can open. This one is examples/annex.csv:

```
Task,Survey,Plans,Figures,Tender
Survey,,,,
Plans,3,,1,
Figures,,3!,,
Tender,,3,2,
```

Each row's task relies on the tasks of the columns that are marked. A `1` is a weak link, a `2` a
medium one and a `3` a strong one, and `!` means that the result is impossible to guess. So Plans
relies weakly on Figures, while Figures can't begin without Plans.

Build the program in the project's folder, and print the plan:

    stet build
    tmp/main --print examples/annex.csv

```
4 tasks, 1 box, 1 assumption

WORKING ORDER
  1. Survey
┌ 2. Plans  [assume 3]
└ 3. Figures
  4. Tender

ASSUMPTIONS
Plans (2) begins on assumptions about:
  - Figures (3), a weak link
  If one proves wrong, revisit whichever of these have begun:
    Plans (2), Figures (3), Tender (4)
```

## Marking a table
Without `--print`, the program opens the table on the screen, and prints the plan when you quit. It
saves every change as you make it, so try it on a copy. A name with no file starts an empty table.

    cp examples/ministry.csv tmp/ministry.csv
    tmp/main tmp/ministry.csv

```
                           1   2   3   4   5   6   7   8   9  10  11  12
 ○ 1 Site survey           ■   ·   ·   ·   ·   ·   ·   ·   ·   ·   ·   ·
 ○ 2 Ministry brief        ·   ■   ·   ·   ·   ·   ·   ·   ·   ·   ·   ·
   3 Soil report           2   ·   ■   ·   ·   ·   ·   ·   ·   ·   ·   ·
                                     ┌───────────────────────┐
   4 Architectural plans   3   3!  · │ ◆   2!  ·  [1] [1]  · │ ·   ·   ·
   5 Fire safety           ·   ·   · │ 3!  ◆   ·   ·   ·   · │ ·   ·   ·
   6 Facade design         ·   ·   · │ 3   ·   ■   ·   ·   · │ ·   ·   ·
   7 Structural figures    ·   ·   · │ 3!  ·   2   ■   ·  [1]│ ·   ·   ·
   8 Heating and air       ·   ·   · │ 3   ·   2   ·   ■   · │ ·   ·   ·
   9 Foundations           ·   ·   3!│ ·   ·   ·   3   ·   ■ │ ·   ·   ·
                                     └───────────────────────┼───────┐
  10 Cost estimate         ·   ·   ·   2   ·   ·   2   1   · │ ■  [1]│ ·
  11 Budget approval       ·   1   ·   ·   ·   ·   ·   ·   · │ 3!  ■ │ ·
                                                             └───────┘
  12 Tender documents      ·   ·   ·   3   ·   ·   ·   ·   2   ·   3!  ■
```

A mark in brackets, such as `[1]`, is a suggested assumption. Tasks with `◆` are in a circle whose
links are all impossible to guess, so they have to be worked out together.

| Key | What it does |
|-|-|
| arrows, `h` `j` `k` `l` | Move the cursor. |
| `1` `2` `3`, `0` | Mark a weak, medium or strong link, or clear it. |
| `!` | Mark the link as impossible to guess, or possible again. This turns down a suggestion. |
| `n` | Go to the next suggested or open assumption, and mark the tasks to revisit with `↺`. |
| `o` | Switch between working order and the order of entry, in which rows stay put. |
| `a`, `r`, `D` | Add tasks, or rename or delete this row's task. `D` asks first, and `y` confirms. |
| `u`, `U` | Undo or redo. |
| `p`, `?` | Read the plan or the help. |
| `q` | Quit, and print the plan. |
| Ctrl-Z | Save, and suspend the program until `fg`. |

## Following the work
A task is ready, `○`, when each of its links is on a done task or is a suggested assumption. Press
`s` when it begins, `◐`, and `f` when it's done, `✓`. If it isn't ready, `s` asks first.

When a task begins, each of its links on a task that isn't done becomes an open assumption, `{1}`.
Once that other task is done, press `c` on the link if the assumption held, which shows as `(1)`. If
it was wrong, press `w` to take back the row's task and all that's built on it, which asks first too.
The file has `begun` or `done` on its diagonal, `1?` for an open assumption and `1=` for a held one.

The plan then starts with what's under way, ready to begin and ready to check. It calls a done task
provisional while it's among those to revisit for an open assumption. A task whose own assumption
held against a provisional result isn't called so, though it may have to be checked again.

As long as you begin only ready tasks and change no mark, no row moves and the same links are
assumed. Otherwise, the suggestions are chosen again for the circles that your assumptions leave.

Press `z`, or add `--hide-done`, to hide the done tasks from the table and the working order. The
others keep their numbers, and the rest of the plan stays the same, so it may name hidden tasks.
Press `z` again before you use `c` or `w` on one of them.

## Limits
**Large boxes.** One set of suggestions is better than another if it has fewer strong links, then
fewer medium ones, then fewer weak ones. A box of up to 14 tasks gets the best set. For a larger box
the plan says that a better set may exist, but two promises hold:
- A box of up to 60 tasks that four strong assumptions can open gets the fewest strong ones possible.
- If every link on a task that was entered later can be guessed, the set is no worse than assuming
  just those links.

**Speed.** A change takes at most a quarter of a second at 60 tasks. At 1,000 tasks it usually takes
a tenth of a second or less, and about a second if half of all cells are marked.

**Saving.** A save puts `Task` in the file's first cell, in place of any title. If the file can't be
saved, or someone else has changed it, it's left alone, and your table goes to a copy with a name
such as `unsaved-ministry-3fa91c20.csv`. The copy is in the working folder, or else in
`~/.local/state/whowaits`. A warning on the screen names it, and it opens like any other table.

If the file changes while you've only looked at it, the screen warns within two seconds that the plan
may be out of date, and so does the plan that `q` prints. Open the file again to see the new table.

**Stopping.** A kill or a power cut can lose about the last quarter of a second of changes. A stop
that another program sends, as by `kill -STOP`, doesn't wait for a save either. A hang-up ends the
program after five seconds, and loses any keys that it hasn't caught up with. Keys that you type while
the terminal takes no output wait until it does, and are lost if it's then closed.

**Slow lines.** A slow line can split a key such as Delete or an arrow into pieces. That key is lost,
so press it again. It may close a question, the plan, the help or a dialog, with any name that you
were typing. On terminals that send the left arrow as Esc and `OD`, it may also ask about deleting a
task, but only `y` deletes one.

## What's proved
`stet prove` proves these statements for every table. They're about what the program works out, and
what each command does to the table. They don't cover what's drawn or printed, or the file's text.

- **Boxes.** Two tasks share a box exactly when each depends on the other, directly or indirectly.
  They're worked out together exactly when that's so by links that can't be guessed.
- **Order.** Reordering keeps every task and exactly the links that you marked. Whatever a task needs
  comes earlier, or is assumed, or is worked out together with it.
- **Suggestions.** A link that's impossible to guess is never an assumption. Each suggestion is about
  a later task in the same box, and opens a circle that would stay closed without it, even if you
  assumed every weaker link that can be guessed.
- **Wrong assumptions.** The tasks to revisit are exactly the one that assumed and those that use its
  results, directly or indirectly. The tasks to check again are exactly the others that assumed one
  of those results. For an open assumption, both lists have only tasks that have begun.
- **Following the work.** Whatever a begun or done task relies on is done, or is an open assumption,
  or is worked out together with it. The check on a file finds any table that breaks this rule, and
  beginning, finishing and recording that an assumption held all keep it. Taking a task back keeps
  it if the plan suggests nothing for a begun task, which is only tested. These four commands change
  no mark, and close an assumption only if it held or its task is taken back.
- **Editing.** Setting a link changes just its cell, adding or renaming a task changes no link, and
  deleting a task takes just its row and column. Apart from undo and redo, a task is only deleted or
  taken back when you press `y` at that question.
- **Hiding.** Just the done tasks are hidden. Hiding changes neither the table nor the entries under
  "Ready to check" and ASSUMPTIONS, and the cursor isn't in a hidden row or column while any is shown.
- **Saving.** Every change is noted as one to save, and only counts as saved once the table has been
  written to the file or found there. A save that fails tries to keep a copy. A file is only replaced
  or removed after a check that it holds what this run last read or wrote there. That check is a
  library's, which is trusted, and can miss another program's write in the instant after it.

## What's only tested
`stet test --scripts` checks the rest, much of it against plain models on randomly drawn tables.

- Each key runs the right command, and no piece of a split key acts as a key, apart from the limits
  above. Undo and redo restore the table.
- The screen and the printed plan show what was worked out, and a table reads back as it was saved.
- The suggestions are as good as promised above, and following the plan doesn't change them. The time
  for a change is tested at 60 tasks, and was measured by hand at 1,000.
- The right tasks are ready, and the commands that follow the work do all that they should and are
  refused at the right times. Marking, clearing and deleting keep the rule for following the work.
- The file or a copy has your last change however the program is stopped, within the limits above,
  and the warnings appear when they should. The tests include a full disk, a power cut and a second
  person at work on the file.

Indexes and arithmetic that aren't proved safe are checked at run time.
