# Who Waits for Whom

A square table of information needs among design teams, for the terminal. You mark how strongly each
task relies on every other. It reorders rows and columns together, boxes the tasks that wait for one
another in circles, and suggests weak links to replace with provisional assumptions. When you quit,
it prints a working order and the tasks to revisit if an assumption proves wrong. Once the work has
begun, it follows what's ready, under way and done, and which assumptions are still to be checked.

```
                           1   2   3   4   5   6   7   8   9  10  11  12
 ○ 1 Site survey           ■   ·   ·   ·   ·   ·   ·   ·   ·   ·   ·   ·
 ○ 2 Ministry brief        ·   ■   ·   ·   ·   ·   ·   ·   ·   ·   ·   ·
   3 Soil report           2   ·   ■   ·   ·   ·   ·   ·   ·   ·   ·   ·
                                     ┌───────────────────────┐
   4 Architectural plans   3   3!  · │ ◆   2!  ·  [1] [1]  · │ ·   ·   ·
   5 Fire safety           ·   ·   · │ 3!  ◆   ·   ·   ·   · │ ·   ·   ·
   6 Facade design         ·   ·   · │ 3   ·   ■   ·   ·   · │ ·   ·   ·
   7 Structural figures    ·   ·   · │ 3!  ·   2   ■   ·  [1]│ ·   ·   ·
   8 Heating and air       ·   ·   · │ 3   ·   2   ·   ■   · │ ·   ·   ·
   9 Foundations           ·   ·   3!│ ·   ·   ·   3   ·   ■ │ ·   ·   ·
                                     └───────────────────────┼───────┐
  10 Cost estimate         ·   ·   ·   2   ·   ·   2   1   · │ ■  [1]│ ·
  11 Budget approval       ·   1   ·   ·   ·   ·   ·   ·   · │ 3!  ■ │ ·
                                                             └───────┘
  12 Tender documents      ·   ·   ·   3   ·   ·   ·   ·   2   ·   3!  ■
```

A row relies on its marked columns. `[1]` is a suggested assumption, and `3!` is impossible to guess.
Tasks with `◆` are in a circle that no assumption can open, and have to be worked out together.
A task with `○` is ready to begin, one with `◐` has begun, and one with `✓` is done.

## Running it

    stet build
    cp examples/ministry.csv tmp/ministry.csv
    tmp/main tmp/ministry.csv            # opens the table
    tmp/main --print tmp/ministry.csv    # just prints the plan
    tmp/main tmp/new.csv                 # starts an empty table

Add `--hide-done` to open or print a table with the done tasks hidden.

| Key | What it does |
|-|-|
| arrows, `h` `j` `k` `l` | move |
| `1` `2` `3`, `0` | mark a weak, medium or strong link, or clear it |
| `!` | mark the link as impossible to guess, or possible again. This is how to turn down a suggestion |
| `s`, `f` | begin this row's task, or mark it done. `s` asks first if the task isn't ready |
| `c` | record that this open assumption held, once its source is done |
| `w` | take back this row's task, and all that's built on it. It asks first |
| `n` | go to the next suggested or open assumption, and mark the tasks to revisit with `↺` |
| `o` | switch between working order and the order of entry, in which rows stay put |
| `z` | hide the tasks that are done, or show them again |
| `a`, `r`, `D` | add tasks, or rename or delete this row's task. `D` asks first, and `y` confirms |
| `u`, `U` | undo, redo |
| `p`, `?` | read the plan, or the help |
| `q` | quit, and print the plan |
| Ctrl-Z | save, and suspend the program until `fg` |

Every change is saved as you make it. The file is comma-separated UTF-8 that a spreadsheet can open,
with the tasks' names in its first row and first column, and marks such as `2` or `3!` in its cells.
It has `begun` or `done` on the diagonal, `1?` for an open assumption and `1=` for one that held.
A save puts `Task` in the file's first cell, in place of any title that was there.

Keys that you type while the terminal takes no output wait until it does, and are lost if it's then
closed.

If the file can't be saved, or someone else has changed it, it's left alone, and your changes go to
a copy with a name such as `unsaved-ministry-3fa91c20.csv`. That's in the working folder, or in
`~/.local/state/whowaits` if it can't be written there. A warning on the screen names it, and you
can open it like any other table.

If you've changed nothing, and the file is changed, removed or made unreadable, the screen warns
within two seconds that the plan may be out of date. The plan that `q` prints then begins with the
same warning. The table isn't loaded again, so quit and open it again to see the new one. The warning
goes if the file gets its old bytes back.

## On a slow line
A terminal sends Delete as Esc and `[3~`, and the arrows in a like way, and a slow line can part
those characters. When Esc and then `[` aren't read as part of a whole key, however far apart they
come, any digits and `;` that follow do nothing, and nor does the one key after them. Ctrl-C and
Ctrl-Z still work. The rule has limits:
- The key that was split is lost, so press it again.
- Its Esc or its `[` may still close a question, and a lone Esc still closes the plan, the help or a
  dialog, with any name that you were typing.
- If you type Esc and then `[` yourself, or Alt-`[`, your next digits and one more key are lost too.
- It doesn't cover keys that are sent another way, such as Esc and `OD`, which is the left arrow on some
  terminals. If that's split, it may ask about deleting a task, but only `y` deletes one.

## Following the work
A task is ready when each of its links is on a done task or is a suggested assumption. When it begins,
each link on a task that isn't done becomes an open assumption, `{1}`. Once that task is done, press
`c` if the assumption held, which shows as `(1)`, or `w` to take back what was built on it. Tasks that
are worked out together begin and finish as one.

The plan then starts with what's under way, ready to begin and ready to check. It notes a done task as
provisional for as long as it's among those to revisit for an open assumption. A task whose own
assumption held against a provisional result isn't noted, though it may have to be checked again.

If you begin only ready tasks and change no mark, no row moves and the same links are assumed.
Otherwise, the suggestions are chosen again for the circles that your assumptions leave.

In the row of a begun or done task, a new link is an open assumption, and `!` is refused. Tasks that
began together can't be parted or deleted until they're taken back.

`z` hides the done tasks from the table and the working order, and the others keep their numbers.
ASSUMPTIONS and "Ready to check" stay the same, word for word, so they may name hidden tasks. The
line below the table that counts the hidden tasks also counts the assumptions that are ready to
check. Show the done tasks again to press `c` or `w` for them.

## How good the suggestions are
One set is better than another if it has fewer strong assumptions, then medium, then weak.
- A box of up to 14 tasks gets the best set.
- A box of up to 60 tasks that four strong assumptions can open gets the fewest strong ones
  possible, whatever the order of entry.
- In a box of any size, if every link on a task that was entered later can be guessed, the set is no
  worse than assuming just those links.
- Beyond that, the program looks for a better set as far as time allows, and less hard in a larger
  table. So the plan ends with a sentence for each box that has more than 14 tasks and a suggestion,
  which says that a better set may exist.

These figures are for tables shaped like a project, 100 of each kind, entered in a shuffled order.
Each task relies on two of the five before it, and a few more links are on later tasks. Assuming just
those would do, but the program isn't told which they are.

| Tasks | Links on later tasks | Strengths | Assumptions on average | Tables with more assumptions than such links |
|-:|-:|-|-|-|
| 60 | 4 | strong | 3.4, the fewest possible in every table | none |
| 60 | 4 | medium | 3.5, the fewest possible in every table | none |
| 60 | 8 | strong | 5.9 | none |
| 60 | 15 | mixed | 0.2 strong, 2.9 medium and 9.1 weak | 10, since weaker ones are preferred |
| 200 | 4 | strong | 3.6 | 3, with 5 at most |
| 1,000 | 4 | strong | 3.8 | 7, with 6 at most |

A key that changes the table has to take at most a quarter of a second at 60 tasks. On the machine
that was measured it takes about 20 ms, or 25 ms for a box that was bred to defeat the search. At
1,000 tasks it takes 10 to 25 ms if the boxes have up to 200 tasks, about 0.1 s if all are in one
sparse box, and 0.8 s if half of all cells are marked. That's at most 1.5 times what it took with a
quick search alone, against a limit of twice. The exception is 16 bred boxes in one table, which take
up to 0.13 s, where a quick search takes 0.01 s. There the speed gives way to the fewest strong
assumptions. Once you've left the plan, the boxes are searched twice, so a key takes about twice as
long: up to 0.1 s at 60 tasks, on a machine where it otherwise took up to 0.05 s.

## What's proved
The proofs cover what the program works out, and what each step does to the table. It's only tested
that each key runs the right step, that the screen and the printed plan show what was worked out,
and that a table is turned into a file's text and back correctly.

The plan, for any table:
- Two tasks share a box exactly when each depends on the other, directly or indirectly. Boxes never
  overlap, and each has at least two tasks that are shown.
- The reordered table has every task once, with exactly the links that it had.
- A link that's marked as impossible to guess is never an assumption.
- Whatever a task needs comes earlier, or is assumed, or is worked out together with it.
- Two tasks are worked out together exactly when links that can't be guessed tie them in a circle.
- Each suggestion is needed: it opens a circle that would stay closed without it, even if you also
  assumed every weaker link that can be guessed. It's always about a later task in the same box.
- The plan's assumptions are exactly the suggested and the open ones.
- The tasks to revisit are exactly the one that assumed and those that use its results, directly or
  indirectly. The tasks to check again are exactly the others that assumed one of those results, even
  if that held. Both lists are in working order, and for an open assumption they have only begun or
  done tasks.
- A task is provisional exactly when it's among those to revisit for an open assumption.

Following the work has one main rule. Whatever a begun or done task relies on is done, or is an open
assumption, or is worked out together with it and just as far along.
- A table that breaks the rule never passes the check that's made when a file is opened.
- Beginning a task, finishing one and recording that an assumption held all keep the rule.
- Taking a task back keeps it too, as long as the plan suggests no assumption for a begun or done
  task. That it never does is only tested.
- None of those four steps changes a link's strength or its `!`.
- Those steps close an open assumption only if it's the one that held, or its task is taken back.
  Changing a link's strength never closes one.

It's only tested that marking, clearing and deleting keep the rule, that the four steps do all that
they should, and that they're refused at the right times.

Hiding the done tasks:
- The table and the working order leave out the done tasks, and no others. The rest of the working
  order keeps its sequence.
- The entries under "Ready to check" and ASSUMPTIONS are the same as with every task shown.
- Hiding or showing them doesn't change the table, what's worked out from it, or the steps of undo,
  and doesn't count as a change to save.
- The cursor is never in a hidden row or column, as long as any is shown. Where it moves to is only
  tested.

Editing:
- The table has exactly the links that you marked, in either order.
- Setting a link changes just the cell under the cursor. Adding or renaming a task changes no mark
  and no other name. Deleting a task takes just its own row and column.
- A task is only deleted or taken back when you press `y` at that question, though undo and redo
  don't ask. That the question names the right task, and that other keys close it, is only tested.

Saving:
- Every change to the table, even an undo, is noted as one to save. When the save happens is only
  tested.
- Before the program replaces or removes a file, it checks that the file holds just what this run
  read or wrote there. The check itself is a library's, which is trusted, and can miss another
  program's write in the instant after it.
- Your changes only count as saved if the current table has just been written to the file, or found
  there.
- A save that fails tries to keep a copy, which only counts as kept on the same terms. The copy is
  only cleared away after a save that succeeds. The warning that tells you of it is only tested.
- A look at the file only finds it unchanged if it has just read the bytes that this run last read or
  saved there, or if the table came through a pipe. That the screen and `q` look, and warn just when
  they should, is only tested.

## What's only tested
- That following the plan changes neither the order nor the assumptions, in boxes of up to 60 tasks,
  and that the circles that are left get the same limits as any others once you've left it.
- Which tasks are ready, and what each command does once work has begun, against a plain model on
  tables of 7 tasks. On tables of up to 4, a file's states are accepted exactly when the commands can
  make them.
- That a box of up to 14 tasks gets the best set of assumptions: the fewest strong ones, then medium,
  then weak. The tests compare tables of 5 tasks with every other choice, and boxes of up to 14 with
  a search of their own.
- The limits for a larger box. Its strong assumptions are compared with a plain search on drawn tables
  of up to 60 tasks, and its set with the order of entry on tables of up to 200. The time for a plan
  is tested at 60 tasks, and was measured by hand at 1,000.
- That the screen and the printed plan show what was worked out. Both are compared in full with plain
  models on tables of up to 26 tasks, and the printed plan also on one of 1,000.
- That with done tasks hidden, the printed plan has the same words outside its working order, and
  that each key changes the table as it would with all of them shown. The count of assumptions to
  check is compared with the plan's list.
- The keys, undo, and reading and saving the file, also with a full disk, a power cut or a second
  person at work on it.
- That no piece of a split key acts as a key of its own, with drawn keys, cuts and gaps.
- That the file or a copy has the last mark, however the program is stopped and whatever others have
  done to those files. A kill or a power cut can lose the changes of about the last quarter of a
  second. A hang-up ends the program after five seconds, and so can lose marks that it hasn't caught
  up with by then, as when dozens are typed ahead into a table of 1,000 tasks.
- That the file or a copy has the last mark before Ctrl-Z suspends the program. A stop that's sent by
  another program, as by `kill -STOP`, doesn't wait for a save.

Indexes and arithmetic that aren't proved safe are checked at run time.
