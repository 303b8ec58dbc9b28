#!/usr/bin/env python3
"""Exports from the built program, $PROGRAM, when its inputs are pipes, as a shell's <(…) gives."""
import fcntl
import os
import pty
import select
import struct
import subprocess
import termios


def pipe_of(text):
    reader, writer = os.pipe()
    os.write(writer, text)
    os.close(writer)
    return reader


def wait_for(*texts):
    output = b""
    while not any(text in output for text in texts):
        assert select.select([keyboard], [], [], 20)[0], output
        output += os.read(keyboard, 65536)


inputs = [pipe_of(b"a/x\n"), pipe_of(b"log a/+\n")]
keyboard, terminal = pty.openpty()
fcntl.ioctl(terminal, termios.TIOCSWINSZ, struct.pack("4H", 24, 80, 0, 0))
command = [os.environ["PROGRAM"], *(f"/dev/fd/{pipe}" for pipe in inputs), "piped.json"]
program = subprocess.Popen(command, stdin=terminal, stdout=terminal, pass_fds=inputs)
try:
    wait_for(b"Listeners")
    os.write(keyboard, b"e\x0c")
    wait_for(b"Exported", b"failed")
finally:
    program.kill()

with open("new-subscriptions.txt") as file:
    assert file.read() == "log\ta/+\n"
