#!/usr/bin/env python3
# Presses Ctrl-Z under a real shell, and looks at the files as soon as its prompt is back.
import os
import shutil
import signal
import subprocess
from pathlib import Path

from terminals import PROGRAM, start, wait_for

MINISTRY = (Path(__file__).parent.parent / "examples/ministry.csv").read_bytes()
THEIRS = b"Task,Plans,Figures\nPlans,,3\nFigures,1,\n"
PROMPT = b"Stopped"
signal.alarm(120)


class Shell:
    """A shell in a new folder, from which a fresh copy of the example has been opened."""

    def __init__(self, case):
        self.folder = Path(case).absolute()
        self.folder.mkdir()
        self.table = self.folder / "ministry.csv"
        self.table.write_bytes(MINISTRY)
        command = [shutil.which("bash"), "--norc", "+o", "history", "-i"]
        self.child, self.terminal = start(command, self.folder, self.folder)
        self.type(f"'{PROGRAM}' ministry.csv\n", b"Site survey")

    def type(self, keys, expected):
        os.write(self.terminal, keys.encode())
        wait_for(self.terminal, expected)

    def copies(self):
        return [copy.read_bytes() for copy in self.folder.glob("unsaved-*.csv")]

    def finish(self, keys):
        """Resumes the program, and types keys that end it."""
        self.type("fg; echo code $?; exit\n", b"Site survey")
        self.type(keys, b"code ")
        os.close(self.terminal)
        os.waitpid(self.child, 0)


shell = Shell("saved")
shell.type("s\x1a", PROMPT)
plan = subprocess.run([PROGRAM, "--print", shell.table], check=True, capture_output=True).stdout
assert b"Under way:\n    Site survey (1)\n" in plan and shell.copies() == []
shell.finish("uq")
assert b"begun" not in shell.table.read_bytes()

shell = Shell("kept")
shell.table.write_bytes(THEIRS)
shell.type("s\x1a", PROMPT)
[copy] = shell.copies()
assert b"begun" in copy and shell.table.read_bytes() == THEIRS
shell.finish("q")

shell = Shell("unchanged")
before = shell.table.stat()
shell.type("j\x1a", PROMPT)
assert shell.table.stat().st_mtime_ns == before.st_mtime_ns and shell.copies() == []
shell.finish("q")
assert shell.table.read_bytes() == MINISTRY
