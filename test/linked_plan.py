#!/usr/bin/env python3
"""Exports from the built program, $PROGRAM, when the plan's path is a real link to a missing file."""
import os
import shutil

from editor import ENTER, Editor, write_lines

write_lines("topics", ["a/x"])
write_lines("subscriptions", ["log a/+"])
for name in ["new-topics.txt", "new-subscriptions.txt"]:
    os.symlink(f"out/{name}", f"to-{name}")
    for target in [name, os.path.abspath(f"out/{name}"), f"../to-{name}"]:
        os.mkdir("out")
        os.symlink(target, "out/plan.json")
        with Editor("out/plan.json", most_seconds=20) as editor:
            editor.press("", "Listeners")
            editor.press("s" + ENTER + "e", f"The export failed: {name} is the plan's file")
            assert os.listdir("out") == ["plan.json"]
            editor.press("w", "Saved.")
        shutil.rmtree("out")
