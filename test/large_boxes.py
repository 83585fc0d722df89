#!/usr/bin/env python3
# Gives the built program the boxes that keep its search busiest. A key that changes the table works
# out one plan, as --print does, so this goes by the processor time of that.
import os
import random
import re
import resource
import subprocess

random.seed(1)


def ring(leap):
    """It has long circles with no shortcut, and many ways to open them."""
    return {(task, (task + step) % 60): "3" for task in range(60) for step in (1, leap)}


def dense():
    return {(a, b): random.choice("123") for a in range(60) for b in range(60) if a != b}


def project():
    """Four strong assumptions can open it."""
    marks = {}
    for task in range(60):
        for source in random.sample(range(max(task - 5, 0), task), min(task, 2)):
            marks[task, source] = "3"
    for _ in range(4):
        marks[tuple(sorted(random.sample(range(60), 2)))] = "3"
    return marks


def plan_of(size, marks):
    """Enters the tasks in a shuffled order, and returns the plan and the seconds that it took."""
    tasks = random.sample(range(size), size)
    with open("boxes.csv", "w") as file:
        print("Task", *(f"T{source}" for source in tasks), sep=",", file=file)
        for task in tasks:
            cells = (marks.get((task, source), "") for source in tasks)
            print(f"T{task}", *cells, sep=",", file=file)

    before = resource.getrusage(resource.RUSAGE_CHILDREN).ru_utime
    command = [os.environ["PROGRAM"], "--print", "boxes.csv"]
    plan = subprocess.run(command, check=True, capture_output=True, encoding="utf-8").stdout
    return plan, resource.getrusage(resource.RUSAGE_CHILDREN).ru_utime - before


for at, marks in enumerate([ring(leap) for leap in range(2, 12)] + [dense(), project()]):
    _, seconds = plan_of(60, marks)
    assert seconds < 0.25, (at, seconds)

# A table of 1,000 tasks leaves little time for each box, but the limit on strong assumptions holds.
marks = {}
for start in range(0, 960, 60):
    marks |= {(start + task, start + source): mark for (task, source), mark in project().items()}

plan, _ = plan_of(1000, marks)
projects = [int(task) // 60 for task in re.findall(r"^  - T(\d+) ", plan, re.M)]
assert projects and all(projects.count(project) <= 4 for project in projects), projects
