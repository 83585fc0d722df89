#!/usr/bin/env python3
# Prints the plan for large tables in which work has begun out of turn, and checks it against them.
import random
import re

from tables import dense, print_plan, ring

random.seed(1)


def tasks_in(text):
    return [int(task) for task in re.findall(r"T(\d+) \(", text)]


# A key is slowest when the plan has just been left, since a box is then searched twice.
for marks in [ring(leap) for leap in (2, 7, 11)] + [dense()]:
    marks = {cell: mark + "?" * (cell[0] == 0) for cell, mark in marks.items()}
    _, seconds = print_plan(marks | {(0, 0): "begun"}, range(60), range(60))
    assert seconds < 0.25, seconds

# Of 1,000 tasks, 600 were done in the order of entry, and ten more are under way.
SIZE, DONE, BEGUN = 1000, 600, 610
stages = {(task, task): "done" if task < DONE else "begun" for task in range(BEGUN)}
marks = {}
for task in range(SIZE):
    for source in random.sample(range(max(task - 30, 0), min(task + 10, SIZE)), 3):
        if source != task:
            is_assumed = task < BEGUN and source >= min(task, DONE)
            has_held = source < DONE and (task < 400 or random.random() < 0.9)
            marks[task, source] = random.choice("123") + ("=" if has_held else "?") * is_assumed

plan, _ = print_plan(marks | stages, range(SIZE), range(SIZE))
now, _, rest = plan.partition("WORKING ORDER")
_, under_way, ready, checks = re.split("Under way:|Ready to begin:|Ready to check:", now)
notes = {int(task): words for task, words in re.findall(r"^. +\d+\. T(\d+)(.*)$", rest, re.M)}
order = list(notes)
place = {task: at for at, task in enumerate(order)}
assert sorted(order) == list(range(SIZE))
assert tasks_in(under_way) == [task for task in order if DONE <= task < BEGUN]

# A link on a task that comes later is a suggestion.
waiting = {task for task, source in marks if source >= DONE and place[source] < place[task]}
assert tasks_in(ready) == [task for task in order if task >= BEGUN and task not in waiting]

open_cells = [cell for cell, mark in marks.items() if mark.endswith("?")]
open_cells.sort(key=lambda cell: (place[cell[0]], place[cell[1]]))
assert tasks_in(checks) == [task for cell in open_cells if cell[1] < DONE for task in cell]

provisional = {task for task, _ in open_cells}
for (task, source), mark in marks.items():
    if mark.isdigit() and source in provisional:
        provisional.add(task)

for task in order:
    assert ("[done" in notes[task]) == (task < DONE), task
    assert ("provisional" in notes[task]) == (task < DONE and task in provisional), task

# Hiding takes the done tasks out of the working order, and no more.
hidden, _ = print_plan(marks | stages, range(SIZE), range(SIZE), "--hide-done")
hidden_now, _, hidden_rest = hidden.partition("WORKING ORDER")
assert hidden_now == now.replace("\n", f"\n{DONE} done tasks are hidden.\n", 1)

entries = re.findall(r"^. +(\d+)\. T(\d+)(.*)$", hidden_rest, re.M)
assert entries == [(str(place[task] + 1), str(task), notes[task]) for task in order if task >= DONE]

whole, shown = (text.partition("ASSUMPTIONS\n")[2] for text in (rest, hidden_rest))
assert shown == whole and "Then check again" in whole
