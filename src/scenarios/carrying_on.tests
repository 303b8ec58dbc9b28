// Starting on a saved plan, which may have to be redrafted.
import server/scenarios { read_file, run_command, write_file }
import ../helpers/keys { last_row, left, move_to, rename_home }
import ../helpers/sample_home { home_plan }
import ../main {
  arguments, plan_text, press, quit, refusal, save_and_quit, saved_plan, screen, start, start_on,
  with_files, write_lines,
}
import ../plan_file

const shed_topics: List<Text> = [
  "home/hall/temp", "home/kitchen/temp", "home/shed/temp", "home/shed/lamp",
]

const shed_subscriptions: List<Text> = ["heat home/+/temp", "panel home/#", "shed home/shed/#"]
const move_shed = last_row + left + move_to("garden/shed")

// The version before following wrote these bytes.
const earlier_plan = """
  \{
    "names": [
      \{
        "old": "a/x",
        "new": "b/x"
      }
    ],
    "replacements": [
      \{
        "listener": "log",
        "old": "a/+",
        "new": [
          "b/+"
        ]
      }
    ],
    "moves": [
      \{
        "type": "move",
        "branch": [
          "a"
        ],
        "to": [
          "b"
        ]
      }
    ]
  }

  """

test "w saves the plan, and the next run carries on from it" with scenarios {
  with_files(() => {
    first = start()
    press(first, rename_home, "unsaved")
    expect read_file("plan") is none
    press(first, "w", "Saved.")
    expect read_file("plan") == plan_text("home")
    expect read_file("topics") == sample_home.topics_text
    expect read_file("subscriptions") == sample_home.subscriptions_text

    second = start()
    expect screen(second).contains("was home/hall/lamp") and not screen(second).contains("unsaved")
    press(second, "uw", "Saved.")
    expect read_file("plan") == plan_file.encode(home_plan())
  })
}

test "a saved plan is redrafted for topics that are new, unless they'd collide" with scenarios {
  with_files(() => {
    write_file("plan", plan_text("home"))
    write_file("topics", sample_home.topics_text + "\nhome/attic/temp")
    process = start()
    expect screen(process).contains("redrafted") and screen(process).contains("unsaved")
    press(process, "wy", "Saved.")
    expect read_file("plan") is some(text) and text.contains("homes/attic/temp")

    write_lines("topics", ["home/a", "homes/a"])
    expect run_command(arguments) == refusal(
      "the moves in plan no longer fit the topics: home/a and homes/a would both be homes/a"
    )
  })
}

test "carrying on restores following, and switching it off is a change to be saved" with scenarios {
  with_files(() => {
    saved = save_and_quit(start_on(shed_topics, shed_subscriptions), move_shed + "f")
    expect saved.contains(`"garden/shed/#"`) and saved.contains(`"follow": true`)

    second = start()
    expect screen(second).contains("Following:")
      and screen(second).contains("garden/shed/temp  1 topic")
    quit(second)
    press(start(), "fq", "isn't saved")
  })
}

test "following stays on for a topic that's added, whether or not the plan is redrafted"
    with scenarios {
  with_files(() => {
    saved = save_and_quit(start_on(shed_topics, shed_subscriptions), move_shed + "f")
    added: Text = each("home/loft/temp", "home/shed/door")
    write_lines("topics", shed_topics + [added])
    process = start()
    expect screen(process).contains("Following:")
    expect screen(process).contains("redrafted") == (added == "home/shed/door")
    press(process, if added == "home/shed/door" { "wy" } else { "w" }, "Saved.")
    redrafted = saved_plan()
    expect redrafted.cut_text(`"replacements"`).1 == saved.cut_text(`"replacements"`).1
  })
}

test "a plan from before there was following starts with it off, and counts as saved"
    with scenarios {
  with_files(() => {
    write_file("plan", earlier_plan)
    process = start_on(["a/x"], ["log a/+", "smoke a/smoke"])
    expect screen(process).contains("Carrying on") and not screen(process).contains("Following")
    expect not screen(process).contains("unsaved")
    press(process, "ffw", "Saved.")
    expect read_file("plan") == earlier_plan
  })
}

test "an earlier version's plan is redrafted if it moved the broker's own topics" with scenarios {
  with_files(() => {
    write_lines("topics", ["$SYS/uptime", "home"])
    write_file(
      "plan",
      """
        \{"names": [\{"old": "$SYS/uptime", "new": "x/$SYS/uptime"}, \{"old": "home", "new": "x/home"}],
         "replacements": [], "moves": [\{"type": "move", "branch": [], "to": ["x"]}]}
        """,
    )
    shown = screen(start())
    expect shown.contains("redrafted") and shown.contains("all topics 2 (1 renamed)")
  })
}

test "an earlier version's plan is left alone if it made a name that can't be listed"
    with scenarios {
  with_files(() => {
    write_lines("topics", ["a/ b"])
    write_file(
      "plan",
      """
        \{"names": [\{"old": "a/ b", "new": " b"}], "replacements": [],
         "moves": [\{"type": "move", "branch": ["a"], "to": []}]}
        """,
    )
    expect run_command(arguments) == refusal(
      "the moves in plan no longer fit the topics: a/ b would have no usable name: "
        + "it begins or ends with a space, which the input files would drop"
    )
  })
}

test "it won't start on a move that's now refused, even if the next would mend the name"
    with scenarios {
  with_files(() => {
    saved = """
      \{"names": [\{"old": "a/ b", "new": "z/ b"}], "replacements": [],
       "moves": [\{"type": "move", "branch": ["a"], "to": []},
                 \{"type": "move", "branch": [], "to": ["z"]}]}
      """
    write_lines("topics", ["a/ b"])
    write_file("plan", saved)
    expect run_command(arguments) == refusal(
      "the moves in plan no longer fit the topics: a/ b would have no usable name: "
        + "it begins or ends with a space, which the input files would drop"
    )
    expect read_file("plan") == saved
  })
}

test "an earlier version's plan that moved a branch with a byte-order mark is redrafted"
    with scenarios {
  with_files(() => {
    write_lines("topics", ["home/a", "\u{feff}home/b"])
    write_file(
      "plan",
      """
        \{"names": [\{"old": "\u{feff}home/b", "new": "home/b"}], "replacements": [],
         "moves": [\{"type": "move", "branch": ["\u{feff}home"], "to": ["home"]}]}
        """,
    )
    process = start()
    expect screen(process).contains("redrafted") and screen(process).contains("▾ home 2 ")
    press(process, "u", "Undone")
    press(process, "r", "Done")
  })
}
