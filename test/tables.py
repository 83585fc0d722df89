# Helpers for the scripts that print the plan of a large table. A table is a dict from (task, source)
# to what the file has in that cell, so a task's stage is under (task, task).
import os
import random
import resource
import subprocess


def print_plan(marks, rows, columns, *options):
    """Writes the table with its tasks in these orders, and returns the plan that --print gives and
    the seconds of processor time that it took."""
    with open("table.csv", "w") as file:
        print("Task", *(f"T{source}" for source in columns), sep=",", file=file)
        for task in rows:
            cells = (marks.get((task, source), "") for source in columns)
            print(f"T{task}", *cells, sep=",", file=file)

    before = resource.getrusage(resource.RUSAGE_CHILDREN).ru_utime
    command = [os.environ["PROGRAM"], "--print", *options, "table.csv"]
    plan = subprocess.run(command, check=True, capture_output=True, encoding="utf-8").stdout
    return plan, resource.getrusage(resource.RUSAGE_CHILDREN).ru_utime - before


def ring(leap):
    """A box of 60 tasks that has long circles with no shortcut, and many ways to open them."""
    return {(task, (task + ahead) % 60): "3" for task in range(60) for ahead in (1, leap)}


def dense():
    """A box of 60 tasks with a link in every cell."""
    return {(a, b): random.choice("123") for a in range(60) for b in range(60) if a != b}
