#!/usr/bin/env python3
# Prints the plan for a table of 1,000 tasks, and checks it against the table.
import os
import random
import re
import subprocess

SIZE = 1000
random.seed(1)

# Tasks rely on their neighbors in both directions, and on distant ones only backward.
marks = {}
for task in range(SIZE):
    nearby = range(task // 100 * 100, task // 100 * 100 + 100)
    for source in random.sample(nearby, 4) + [random.randrange(task + 1)]:
        if source != task:
            marks[task, source] = random.choice("123") + ("!" if random.random() < 0.2 else "")

rows = random.sample(range(SIZE), SIZE)
with open("large.csv", "w") as file:
    print("Task", *(f"T{source}" for source in range(SIZE)), sep=",", file=file)
    for task in rows:
        cells = (marks.get((task, source), "") for source in range(SIZE))
        print(f"T{task}", *cells, sep=",", file=file)

command = [os.environ["PROGRAM"], "--print", "large.csv"]
plan = subprocess.run(command, check=True, capture_output=True, encoding="utf-8").stdout

place, box_of, together, assumed_places = {}, {}, {}, {}
for bracket, number, name, notes in re.findall(r"^(.) +(\d+)\. T(\d+)(.*)$", plan, re.M):
    task = int(name)
    place[task] = int(number)
    if bracket in " ┌":
        box = task
    box_of[task] = box
    joint = re.search(r"work out (\d+)", notes)
    together[task] = int(joint[1]) if joint else place[task]
    assumed_places[task] = [int(n) for n in re.findall(r"\d+", notes.partition("assume")[2])]

assert sorted(place.values()) == list(range(1, SIZE + 1)), "each task has a place of its own"

sources = [[] for _ in range(SIZE)]
for (task, source), mark in marks.items():
    sources[task].append(source)
    is_awaited = place[source] > place[task] and together[source] != together[task]
    assert is_awaited == (place[source] in assumed_places[task]), (task, source)
    assert not (is_awaited and mark.endswith("!")), (task, source)


def reach(start):
    found, pending = {start}, [start]
    while pending:
        new = set(sources[pending.pop()]) - found
        found |= new
        pending += new
    return found


reaches = [reach(task) for task in range(SIZE)]
for a in range(SIZE):
    for b in range(a):
        assert (box_of[a] == box_of[b]) == (b in reaches[a] and a in reaches[b]), (a, b)
