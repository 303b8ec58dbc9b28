#!/usr/bin/env python3
"""Exports from the built program, $PROGRAM, when its inputs are pipes, as a shell's <(…) gives."""
import os

from editor import Editor


def pipe_of(text):
    reader, writer = os.pipe()
    os.write(writer, text)
    os.close(writer)
    return reader


with Editor("piped.json", most_seconds=20, pipes=[pipe_of(b"a/x\n"), pipe_of(b"log a/+\n")]) as editor:
    editor.press("", "Listeners")
    editor.press("e", "Exported")

with open("new-subscriptions.txt") as file:
    assert file.read() == "log\ta/+\n"
