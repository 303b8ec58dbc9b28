"""Runs the built program, $PROGRAM, on the files topics and subscriptions, and times its keys."""
import fcntl
import os
import pty
import re
import select
import struct
import subprocess
import termios
import time

FIRST_ROW, DOWN, RIGHT, ENTER, CLEAR = "\x1b[H", "\x1b[B", "\x1b[C", "\r", "\x15"


def move_to(path):
    return "m" + CLEAR + path + ENTER


def write_lines(name, lines):
    with open(name, "w") as file:
        file.writelines(f"{line}\n" for line in lines)


def squeezed(output):
    """Drops escape sequences and spaces, since a space may be sent as a move of the cursor."""
    return re.sub(rb"\x1b\[[0-9;?]*[A-Za-z]| ", b"", output)


class Editor:
    def __init__(self, plan, most_seconds, pipes=()):
        """With `pipes`, the program reads those two file descriptors in place of the files."""
        self.plan, self.most_seconds, self.pipes = plan, most_seconds, pipes

    def __enter__(self):
        self.keyboard, terminal = pty.openpty()
        fcntl.ioctl(terminal, termios.TIOCSWINSZ, struct.pack("4H", 30, 100, 0, 0))
        inputs = [f"/dev/fd/{pipe}" for pipe in self.pipes] or ["topics", "subscriptions"]
        command = [os.environ["PROGRAM"], *inputs, self.plan]
        self.program = subprocess.Popen(command, stdin=terminal, stdout=terminal, pass_fds=self.pipes)
        return self

    def __exit__(self, *_):
        self.program.kill()

    def press(self, keys, expected):
        """Types the keys, and then Ctrl-L so that the whole screen is sent again."""
        start, output = time.monotonic(), b""
        os.write(self.keyboard, (keys + "\x0c").encode())
        while squeezed(expected.encode()) not in squeezed(output):
            assert select.select([self.keyboard], [], [], self.most_seconds)[0], f"too slow to show {expected}"
            output += os.read(self.keyboard, 65536)
        print(f"{time.monotonic() - start:5.2f} s  {expected}")

    def quit(self):
        os.write(self.keyboard, b"q")
        while self.program.poll() is None and select.select([self.keyboard], [], [], 1)[0]:
            os.read(self.keyboard, 65536)
        assert self.program.wait(30) == 0
