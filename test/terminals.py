# Helpers for the scripts that run the built program on a real terminal.
import fcntl
import os
import pty
import select
import struct
import termios

PROGRAM = os.environ["PROGRAM"]


def start(command, folder=".", home="."):
    """Runs the command on a terminal of its own, and returns its process id and that terminal."""
    settings = {"HOME": os.path.abspath(home), "TERM": "xterm"}
    child, terminal = pty.fork()
    if child == 0:
        fcntl.ioctl(0, termios.TIOCSWINSZ, struct.pack("4H", 24, 80, 0, 0))
        os.chdir(folder)
        os.execve(command[0], command, settings)

    return child, terminal


def wait_for(terminal, text):
    """Returns all that was read, up to the text and perhaps beyond."""
    seen = b""
    while text not in seen:
        assert select.select([terminal], [], [], 20)[0], (text, seen)
        seen += os.read(terminal, 4096)

    return seen
