#!/usr/bin/env python3
"""Reshapes 100,000 topics in the built program, $PROGRAM, and checks what it saves and exports.

The check shares nothing with the program: it works out the new names and the matches by itself.
"""
import json

from editor import DOWN, ENTER, FIRST_ROW, RIGHT, Editor, move_to, write_lines

METRICS = "temp humidity power state door light motion battery signal error".split()

# A step takes a second or two. One that goes through every topic for every listener takes 40 or more.
MOST_SECONDS = 20

sites = [f"site{n:02}" for n in range(100)]
devices = [f"dev{n:02}" for n in range(100)]
topics = [f"plant/{s}/{d}/{m}" for s in sites for d in devices for m in METRICS]
unlisted = [f"plant/{s}/{d}/smoke" for s in sites for d in devices]
subscriptions = (
    [("archive", "#"), ("plant", "plant/#")]
    + [(f"graph-{m}", f"plant/+/+/{m}") for m in METRICS]
    + [(f"panel-{s}", f"plant/{s}/#") for s in sites]
    + [(f"vendor-{d}", f"plant/+/{d}/+") for d in devices]
    + [(f"agent-{s}-{d}", f"plant/{s}/{d}/+") for s in sites for d in devices]
    + [(f"alarm-{s}", f"plant/{s}/+/smoke") for s in sites]
    + [(f"logger-{n}", "plant/#") for n in range(10_000)]
    # No two agents have the same patterns, but they share broad ones, which may break or still work.
    + [
        (f"agent-{s}-{d}", pattern)
        for s in sites
        for n, d in enumerate(devices)
        for pattern in [["#"], ["plant/#"], ["+/+/+/+", f"plant/{s}/#"], ["plant/#", "plant/+/+/state"]][n % 4]
    ]
)


def new_name(topic):
    _, site, device, metric = topic.split("/")
    if site == "site00":
        return f"factory/site01/annex/{device}/{metric}"
    return f"factory/{site}/{metric}/{device}" if site == "site02" else f"factory/{site}/{device}/{metric}"


def tree_of(names):
    root = {}
    for position, name in enumerate(names):
        node = root
        for word in name.split("/"):
            node = node.setdefault(word, {})
        node[None] = position
    return root


def matching(node, levels):
    if levels in ([], ["#"]) and None in node:
        yield node[None]
    if levels and levels[0] in "+#":
        for word, child in node.items():
            if word is not None:
                yield from matching(child, levels if levels[0] == "#" else levels[1:])
    elif levels and levels[0] in node:
        yield from matching(node[levels[0]], levels[1:])


write_lines("topics", topics)
write_lines("subscriptions", (f"{listener} {pattern}" for listener, pattern in subscriptions))

with Editor("plan.json", MOST_SECONDS) as editor:
    editor.press("", "Listeners")
    editor.press(FIRST_ROW + DOWN + move_to("factory"), "Done: move plant")
    editor.press(RIGHT + DOWN * 3 + "s" + ENTER, "Done: swap")
    editor.press(FIRST_ROW + DOWN * 2 + move_to("factory/site01"), "Refused")
    editor.press("/annex" + ENTER, "Done: move factory")
    editor.press("u", "Undone")
    editor.press("r", "Done: move factory")
    editor.press("t", "100,000 topics renamed")
    editor.press("tw", "Saved.")
    with open("plan.json") as file:
        plan = json.load(file)
    editor.press("f", "Following is on.")
    editor.press("u", "Undone")
    editor.press("r", "Done: move factory")
    editor.press("w", "Saved.")
    editor.press("e", "Exported")
    editor.quit()

with open("plan.json") as file:
    followed_plan = json.load(file)
assert [(row["old"], row["new"]) for row in plan["names"]] == [(t, new_name(t)) for t in sorted(topics)]

before, after = tree_of(topics), tree_of(map(new_name, topics))
replacements = {(row["listener"], row["old"]): tuple(row["new"]) for row in plan["replacements"]}

# Listeners that have the same pattern and the same replacements are checked once.
for pattern, replacement in {(pattern, replacements.get((listener, pattern))) for listener, pattern in subscriptions}:
    wanted = set(matching(before, pattern.split("/")))
    still_works = set(matching(after, pattern.split("/"))) == wanted
    assert still_works == (replacement is None), pattern
    new_patterns = [pattern] if still_works else replacement
    assert {topic for new in new_patterns for topic in matching(after, new.split("/"))} == wanted, pattern
    assert len(new_patterns) <= 3, (pattern, new_patterns)

# With following on, the known topics are still exact, and only a flagged subscription misses others.
assert followed_plan["follow"] is True and followed_plan["names"] == plan["names"]
unlisted_before, unlisted_after = tree_of(unlisted), tree_of(map(new_name, unlisted))
followed = {(row["listener"], row["old"]): tuple(row["new"]) for row in followed_plan["replacements"]}
flagged = {(row["listener"], row["old"]) for row in followed_plan["listed_only"]}
assert {pattern for _, pattern in flagged} == {"plant/site01/#"}, flagged
for pattern, new_patterns, is_flagged in {(key[1], followed.get(key, key[1:]), key in flagged) for key in subscriptions}:
    levels, new_levels = pattern.split("/"), [new.split("/") for new in new_patterns]
    assert {topic for new in new_levels for topic in matching(after, new)} == set(matching(before, levels)), pattern
    received = {topic for new in new_levels for topic in matching(unlisted_after, new)}
    assert is_flagged or received >= set(matching(unlisted_before, levels)), pattern

new_lists = {
    "new-topics.txt": set(map(new_name, topics)),
    "new-subscriptions.txt": {f"{key[0]}\t{new}" for key in subscriptions for new in followed.get(key, key[1:])},
}
for name, lines in new_lists.items():
    with open(name) as file:
        assert file.read() == "".join(f"{line}\n" for line in sorted(lines)), name
