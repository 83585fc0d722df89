#!/usr/bin/env python3
# Closes a real terminal on a table that someone else has changed, and looks for the marks. Only the
# built program is held to the limits in package.stet.
import os
import signal
from pathlib import Path

from terminals import PROGRAM, start, wait_for

OURS = "Task,Plans,Figures\nPlans,,{}\nFigures,3!,\n"
THEIRS = "Task,Plans,Figures\nPlans,,3\nFigures,1,\n"
signal.alarm(120)


def check(case, copy_folder, removes_working_folder):
    top = Path(case).absolute()
    for folder in ["shared", "work", "home"]:
        (top / folder).mkdir(parents=True)
    table = top / "shared/pair.csv"
    table.write_text(OURS.format(1))

    child, terminal = start([PROGRAM, table], top / "work", top / "home")
    wait_for(terminal, b"Figures")
    table.write_text(THEIRS)
    if removes_working_folder:
        (top / "work").rmdir()
    os.write(terminal, b"n2")
    wait_for(terminal, b"medium")
    os.close(terminal)
    os.waitpid(child, 0)

    assert table.read_text() == THEIRS
    [copy] = (top / copy_folder).iterdir()
    assert copy.read_text(encoding="utf-8-sig") == OURS.format(2)
    assert copy.stat().st_mode & 0o077 == 0, "only its owner can read the copy"


check("nearby", "work", removes_working_folder=False)
check("at_home", "home/.local/state/whowaits", removes_working_folder=True)
