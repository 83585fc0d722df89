#!/usr/bin/env python3
# Prints the plan for a table of 1,000 tasks, and checks it against the table.
import random
import re

from tables import print_plan

SIZE = 1000
random.seed(1)

# Tasks rely on their neighbors in both directions, and on distant ones only backward.
marks = {}
for task in range(SIZE):
    nearby = range(task // 100 * 100, task // 100 * 100 + 100)
    for source in random.sample(nearby, 4) + [random.randrange(task + 1)]:
        if source != task:
            marks[task, source] = random.choice("123") + ("!" if random.random() < 0.2 else "")

plan, _ = print_plan(marks, random.sample(range(SIZE), SIZE), range(SIZE))

place, box_of, knot_of, assumed_places = {}, {}, {}, {}
for bracket, number, name, notes in re.findall(r"^(.) +(\d+)\. T(\d+)(.*)$", plan, re.M):
    task = int(name)
    place[task] = int(number)
    if bracket in " ┌":
        box = task
    box_of[task] = box
    knot = re.search(r"work out (\d+)", notes)
    knot_of[task] = int(knot[1]) if knot else place[task]
    assumed_places[task] = [int(n) for n in re.findall(r"\d+", notes.partition("assume")[2])]

assert sorted(place.values()) == list(range(1, SIZE + 1)), "each task has a place of its own"

sources = [[] for _ in range(SIZE)]
users, assumers = [[] for _ in range(SIZE)], [[] for _ in range(SIZE)]
for (task, source), mark in marks.items():
    sources[task].append(source)
    is_awaited = place[source] > place[task] and knot_of[source] != knot_of[task]
    assert is_awaited == (place[source] in assumed_places[task]), (task, source)
    assert not (is_awaited and mark.endswith("!")), (task, source)
    (assumers if is_awaited else users)[source].append(task)


def reach(start, links):
    found, pending = {start}, [start]
    while pending:
        new = set(links[pending.pop()]) - found
        found |= new
        pending += new
    return found


reaches = [reach(task, sources) for task in range(SIZE)]
for a in range(SIZE):
    for b in range(a):
        assert (box_of[a] == box_of[b]) == (b in reaches[a] and a in reaches[b]), (a, b)


def cited(text):
    """The tasks that the text names, each of which has to come with its own number."""
    found = [(int(name), int(number)) for name, number in re.findall(r"T(\d+) \((\d+)\)", text)]
    assert all(place[task] == number for task, number in found), text
    return [task for task, _ in found]


def in_order(tasks):
    return sorted(tasks, key=place.get)


*sections, caveats = plan.partition("ASSUMPTIONS\n")[2].strip().split("\n\n")
listed = []
for section in sections:
    heading, _, lists = section.partition("If one proves wrong")
    revisit, _, check = lists.partition("Then check again")
    assumer, *assumed = cited(heading)
    listed.append(assumer)

    built_on = reach(assumer, users)
    doubted = {task for source in built_on for task in assumers[source]} - built_on
    assert [place[source] for source in assumed] == assumed_places[assumer], assumer
    assert cited(revisit) == in_order(built_on), assumer
    assert cited(check) == in_order(doubted), assumer

assert listed == in_order(task for task in range(SIZE) if assumed_places[task])

boxes = {}
for task in in_order(range(SIZE)):
    boxes.setdefault(box_of[task], []).append(task)
assert caveats.split("\n") == [
    f"Box {place[box[0]]}–{place[box[-1]]} has more than 14 tasks, "
    "so a better set of assumptions may exist."
    for box in boxes.values()
    if len(box) > 14 and any(assumed_places[task] for task in box)
]
