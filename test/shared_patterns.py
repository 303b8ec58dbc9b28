#!/usr/bin/env python3
"""Renames 100,000 topics in the built program, $PROGRAM, for 10,000 listeners that each pick ten of
a few shared patterns."""
import json
import random

from editor import DOWN, Editor, move_to, write_lines

# A step takes a second or two. One that goes through each listener's topics takes 25 or more.
MOST_SECONDS = 10

rng = random.Random(1)
topics = [f"plant/site{a}/dev{b}/m{c}" for a in range(100) for b in range(50) for c in range(20)]
metrics = [f"plant/+/+/m{c}" for c in range(20)]
sites = [f"plant/site{a}/#" for a in range(100)]
devices = [f"plant/+/dev{b}/+" for b in range(50)]


def shuffled(lines):
    return rng.sample(lines, len(lines))


def rename(name, pool, in_order):
    subscriptions = [(f"u{n}", pattern) for n in range(10_000) for pattern in rng.sample(pool, 10)]
    write_lines("topics", in_order(topics))
    write_lines("subscriptions", in_order([" ".join(pair) for pair in subscriptions]))
    with Editor(f"{name}.json", MOST_SECONDS) as editor:
        editor.press("", "Listeners")
        editor.press(DOWN + move_to("factory"), "Done: move plant")
        editor.press("f", "Following is on.")
        editor.press("f", "Following is off.")
        editor.press("w", "Saved.")
    with Editor(f"{name}.json", MOST_SECONDS) as editor:
        editor.press("", "Carrying on")

    with open(f"{name}.json") as file:
        rows = [(row["listener"], row["old"], row["new"]) for row in json.load(file)["replacements"]]
    assert sorted(rows) == sorted((who, old, [old.replace("plant", "factory")]) for who, old in subscriptions)


rename("sorted", metrics, sorted)
rename("shuffled", metrics, shuffled)

# These patterns each match only a hundredth of the topics.
rename("narrow", sites, shuffled)

# These overlap, so that no two topics match just the same ones.
rename("overlapping", metrics + sites + devices + ["plant/#"], shuffled)
