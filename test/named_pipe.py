#!/usr/bin/env python3
# Watching the file mustn't wait for a named pipe that nobody writes to, which a fake can't show.
import os
import signal
import time
from pathlib import Path

from terminals import PROGRAM, start, wait_for

TABLE = "Task,Plans,Figures\nPlans,,1\nFigures,3!,\n"
WARNING = b"The file has changed"
signal.alarm(120)


def quit_and_read(child, terminal):
    os.write(terminal, b"q")
    output = wait_for(terminal, b"ASSUMPTIONS")
    assert os.waitpid(child, 0)[1] == 0
    return output


# A table that came through a pipe isn't out of date.
os.mkfifo("piped.csv")
child, terminal = start([PROGRAM, "piped.csv"])
Path("piped.csv").write_text(TABLE)
wait_for(terminal, b"Figures")
time.sleep(1.5)
assert WARNING not in quit_and_read(child, terminal)

# One whose file has been replaced by a pipe is.
Path("pair.csv").write_text(TABLE)
child, terminal = start([PROGRAM, "pair.csv"])
wait_for(terminal, b"Figures")
os.replace("piped.csv", "pair.csv")
wait_for(terminal, WARNING)
assert WARNING in quit_and_read(child, terminal)
