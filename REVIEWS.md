# Reviews

## 2027-01-09, of cdbc751
One small bug, in saving. None was found in the boxes, the order, the suggestions or the progress.

### Bug: a change made just before Ctrl-Z isn't saved while the program is suspended
- **Input:** From bash, open a copy of examples/ministry.csv. Press `s`, and 0.2 s later Ctrl-Z. Run
  `--print` on the file, wait 30 s, and run `kill -9 %1`.
- **Right answer:** The plan has Site survey under way, and the file has `begun`. README.md says that
  every change is saved as you make it, and that a kill can lose only about the last quarter of a
  second. Rule 7 says that marks aren't lost.
- **What it did:** The screen showed `◐`, but `--print` gave the old plan with no warning, and 30 s
  later the file still lacked the change. After the kill it was gone, with no copy.
- **How far it goes:** With 0.3 s before Ctrl-Z the change is saved. `fg`, a plain `kill`, leaving the
  shell and closing the terminal all save it too, but `bg` doesn't.

### For the owner to decide
These follow NOTES.md, so they aren't counted as bugs. The first three use this table:

    Task,Plans,Figures,Costs,Tender
    Plans,done,1?,,
    Figures,3,,,
    Costs,2=,,done,
    Tender,,,3,done

1. **Should hiding drop a warning?** `--print` says that if the assumption of Plans proves wrong, you
   must check again what Costs assumed. With `--hide-done` that warning is gone, though the list to
   revisit keeps its done tasks and looks complete. The other way round, that list still names Plans,
   where the ticket says that no hidden task is named. That's the open question in NOTES.md.
2. **Is work final if it was checked against a provisional result?** Costs and Tender print as plain
   "done", and Tender is on no list. Yet if Plans changes, both may have to be done again.
3. **Should deleting a done task warn that it clears others?** With `2` for `2=`, Costs and Tender are
   both provisional. Delete Costs, which only asks about "its 2 links", and Tender becomes plain
   "done" and leaves the list to revisit, while the assumption that it rests on is still open.
4. **Should `n` reach a check that's due while done tasks are hidden?** An assumption can only be
   checked once its source is done, and then its column is hidden. So with `--hide-done`, `n` never
   goes to one, and nothing on the table's screen says that one is due. Only the plan does.

### What was tried
All of it was done with the built program, on a terminal or with `--print`.
- 200 drawn tables of up to 9 tasks, with up to 150 drawn keys each, against a model of the review's
  own. It compared the cells, readiness, the hidden rows, the best set, undo and the saved file.
- 1,500 tables of 15 to 60 tasks that four strong assumptions can open, each in two orders of entry.
  Both orders got the same number of strong ones, and never more than had been planted.
- 50 odd names, saved and read back: formulas, quotes, commas, numbers, other scripts, 300 letters.
- The example cut short at every byte, doubled, piped in, and with other separators and encodings.
  A cut that leaves nothing, or just `Task`, opens as an empty table. Any that loses a cell is refused.
- Symbolic, dangling and hard links, a missing folder, two people at once, pastes, four signals, and
  a kill during steady typing. A save parts a hard link from its twin.
- Screens down to one cell, and a list to revisit that's taller than the screen.
- Tables of up to 2,000 tasks, which printed in about a second at most. A change took up to 0.05 s at
  60 tasks, and about 0.1 s at 1,000.

A full disk, a power cut and a file without write permission weren't tried.

## 2027-01-09, of ed07e15
No new bug was found. The code is the same as in the review above, so its bug and questions stand.

### For the owner to decide
README.md or NOTES.md allows each of these, so they aren't counted as bugs. Each was seen in the built
program, with a copy of examples/ministry.csv unless it says otherwise.

1. **Should `q` warn that the plan it prints is out of date?** Open the file in two terminals. In one,
   press `n`, `!` and `q`. In the other, press just `q`. That plan still has Architectural plans assume
   Structural figures, a link that the file now marks as impossible to guess. There's no warning, and
   the exit code is 0. NOTES.md says that someone who has only looked isn't told.
2. **Should opening a table mention a copy that a hang-up left?** Press `s`, wait half a second, copy
   the example over the file, and close the terminal at once. The mark is kept in `unsaved-….csv`, but
   the terminal was gone before that could be said. Neither the next run nor `--print` mentions it, so
   the mark looks lost.
3. **Should keys count while the terminal takes no output?** Stop its output, as `tcflow(TCOOFF)` does,
   and press `l`, `h` and `s`. The screen is frozen, and 25 s later the file still lacks the mark. If
   output resumes, it's saved. If the terminal is closed instead, the program ends at once, and the
   mark is gone with no copy. README.md says that a hang-up can lose marks that it hasn't caught up
   with, but its example is dozens of them in a table of 1,000 tasks.
4. **Should a save keep the file's first cell?** A title there, such as "Health ministry, revision 3",
   becomes `Task` at the first change, without a word.
5. **Are these two names rightly refused?** `Masse` (mass) is "taken" once there's a `Maße`
   (dimensions), since both are `MASSE` in capitals. A Hebrew name with a right-to-left mark, U+200F,
   is refused for "control characters" that the user can't see. A file with either doesn't open.

### What was tried
- 600 drawn projects of up to 188 tasks, with up to three clusters of up to 80, and some firm circles.
  Each was followed for up to 70 steps, on the plan and off it, by writing the states into the file.
  All 32,306 printed plans matched a model of the review's own in what's ready, to revisit and to check
  again. Rule 12 held, and no box of up to 14 tasks moved at a ready `s`. At every tenth step, an exact
  search confirmed rule 9's count of strong assumptions.
- Boxes of up to 59 tasks with strong links, bred for 14 minutes to be slow. Off the plan, a key took
  0.08 s at most. Tables of 1,000 tasks with firm circles, or with every link an open assumption,
  printed in under a second.
- A read-only file, a read-only folder, another user's file, and locks held by another program. A file
  moved away and back, a working folder removed while in use, and a copy opened as a table. No mark was
  lost, and the file's permissions were kept. Without the right to give files away, a save makes
  another user's file one's own.
- A limit on file size, in place of a full disk. The old file stayed whole, the screen warned, and `q`
  printed the table. A hang-up lost the mark, as NOTES.md says.
- Saving while a name dialog, the plan, the help or the question of `D` or `w` is open. Arrows, Tab
  and pastes in the name dialog. A pasted list of names, one to a line, becomes a single name.
- About 1,600 drawn names made of quotes, signs, digits and invisible characters, typed, saved and read
  back. 400 tasks added and all undone. Odd file names, `TERM=dumb` and the C locale.
- 16 files as a spreadsheet or a hand might leave them, such as with a title row, an empty last column
  or lone CRs. Each was refused with a line number.

A power cut, a disk that's really full and a network folder weren't tried.
