# Reviews

## 2027-01-09, of cdbc751
One small bug, in saving. None was found in the boxes, the order, the suggestions or the progress.

### Bug: a change made just before Ctrl-Z isn't saved while the program is suspended
- **Input:** From bash, open a copy of examples/ministry.csv. Press `s`, and 0.2 s later Ctrl-Z. Run
  `--print` on the file, wait 30 s, and run `kill -9 %1`.
- **Right answer:** The plan has Site survey under way, and the file has `begun`. README.md says that
  every change is saved as you make it, and that a kill can lose only about the last quarter of a
  second. Rule 7 says that marks aren't lost.
- **What it did:** The screen showed `◐`, but `--print` gave the old plan with no warning, and 30 s
  later the file still lacked the change. After the kill it was gone, with no copy.
- **How far it goes:** With 0.3 s before Ctrl-Z the change is saved. `fg`, a plain `kill`, leaving the
  shell and closing the terminal all save it too, but `bg` doesn't.

### For the owner to decide
These follow NOTES.md, so they aren't counted as bugs. The first three use this table:

    Task,Plans,Figures,Costs,Tender
    Plans,done,1?,,
    Figures,3,,,
    Costs,2=,,done,
    Tender,,,3,done

1. **Should hiding drop a warning?** `--print` says that if the assumption of Plans proves wrong, you
   must check again what Costs assumed. With `--hide-done` that warning is gone, though the list to
   revisit keeps its done tasks and looks complete. The other way round, that list still names Plans,
   where the ticket says that no hidden task is named. That's the open question in NOTES.md.
2. **Is work final if it was checked against a provisional result?** Costs and Tender print as plain
   "done", and Tender is on no list. Yet if Plans changes, both may have to be done again.
3. **Should deleting a done task warn that it clears others?** With `2` for `2=`, Costs and Tender are
   both provisional. Delete Costs, which only asks about "its 2 links", and Tender becomes plain
   "done" and leaves the list to revisit, while the assumption that it rests on is still open.
4. **Should `n` reach a check that's due while done tasks are hidden?** An assumption can only be
   checked once its source is done, and then its column is hidden. So with `--hide-done`, `n` never
   goes to one, and nothing on the table's screen says that one is due. Only the plan does.

### What was tried
All of it was done with the built program, on a terminal or with `--print`.
- 200 drawn tables of up to 9 tasks, with up to 150 drawn keys each, against a model of the review's
  own. It compared the cells, readiness, the hidden rows, the best set, undo and the saved file.
- 1,500 tables of 15 to 60 tasks that four strong assumptions can open, each in two orders of entry.
  Both orders got the same number of strong ones, and never more than had been planted.
- 50 odd names, saved and read back: formulas, quotes, commas, numbers, other scripts, 300 letters.
- The example cut short at every byte, doubled, piped in, and with other separators and encodings.
  A cut that leaves nothing, or just `Task`, opens as an empty table. Any that loses a cell is refused.
- Symbolic, dangling and hard links, a missing folder, two people at once, pastes, four signals, and
  a kill during steady typing. A save parts a hard link from its twin.
- Screens down to one cell, and a list to revisit that's taller than the screen.
- Tables of up to 2,000 tasks, which printed in about a second at most. A change took up to 0.05 s at
  60 tasks, and about 0.1 s at 1,000.

A full disk, a power cut and a file without write permission weren't tried.
