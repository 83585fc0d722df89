#!/usr/bin/env python3
# Gives the built program the boxes that keep its search busiest. A key that changes the table works
# out one plan, as --print does, so this goes by the processor time of that.
import random
import re

from tables import dense, print_plan, ring

random.seed(1)


def project():
    """Four strong assumptions can open it."""
    marks = {}
    for task in range(60):
        for source in random.sample(range(max(task - 5, 0), task), min(task, 2)):
            marks[task, source] = "3"
    for _ in range(4):
        marks[tuple(sorted(random.sample(range(60), 2)))] = "3"
    return marks


def print_shuffled(size, marks):
    """Enters the tasks in a shuffled order, and returns the plan and the seconds that it took."""
    tasks = random.sample(range(size), size)
    return print_plan(marks, tasks, tasks)


for at, marks in enumerate([ring(leap) for leap in range(2, 12)] + [dense(), project()]):
    _, seconds = print_shuffled(60, marks)
    assert seconds < 0.25, (at, seconds)

# A table of 1,000 tasks leaves little time for each box, but the limit on strong assumptions holds.
marks = {}
for start in range(0, 960, 60):
    marks |= {(start + task, start + source): mark for (task, source), mark in project().items()}

plan, _ = print_shuffled(1000, marks)
projects = [int(task) // 60 for task in re.findall(r"^  - T(\d+) ", plan, re.M)]
assert projects and all(projects.count(project) <= 4 for project in projects), projects
