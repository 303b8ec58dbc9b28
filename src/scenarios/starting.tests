// Starting on the input files, or refusing to.
import server/scenarios { run_command, write_file }
import ../helpers/keys { down, move_to, swap_levels }
import ../helpers/texts { compact }
import ../main {
  arguments, press, quit, refusal, save_and_quit, saved_plan, screen, start, with_files,
}

const example_topics: [u8] = embed "../../example/topics.txt"
const example_subscriptions: [u8] = embed "../../example/subscriptions.txt"

test "README.md's example saves its plan, and carries on from it" with scenarios {
  with_files(() => {
    write_file("topics", example_topics)
    write_file("subscriptions", example_subscriptions)
    saved = save_and_quit(start(), down.repeat(3) + swap_levels)
    expect compact(saved) == compact("""
      \{
        "names": [
          \{"old": "home/bedroom/humidity", "new": "home/humidity/bedroom"},
          \{"old": "home/bedroom/lamp", "new": "home/lamp/bedroom"},
          \{"old": "home/bedroom/temp", "new": "home/temp/bedroom"},
          \{"old": "home/garage/door", "new": "home/door/garage"},
          \{"old": "home/garage/lamp", "new": "home/lamp/garage"},
          \{"old": "home/garage/temp", "new": "home/temp/garage"},
          \{"old": "home/kitchen/humidity", "new": "home/humidity/kitchen"},
          \{"old": "home/kitchen/lamp", "new": "home/lamp/kitchen"},
          \{"old": "home/kitchen/temp", "new": "home/temp/kitchen"}
        ],
        "replacements": [
          \{"listener": "alarm", "old": "home/garage/door", "new": ["home/door/garage"]},
          \{"listener": "heating", "old": "home/+/temp", "new": ["home/temp/+"]},
          \{"listener": "lights", "old": "+/+/lamp", "new": ["+/+/lamp", "home/lamp/+"]}
        ],
        "moves": [\{"type": "swap", "branch": ["home"], "first": 2, "second": 3}]
      }
      """)
    expect screen(start()).contains("Carrying on from the saved plan.")
  })
}

test "it shows the topics, and q quits" with scenarios {
  with_files(() => {
    process = start()
    press(process, "", "shed")
    quit(process)
  })
}

test "it says why it can't start" with scenarios {
  with_files(() => {
    expect run_command(arguments).stderr.contains("can't use the terminal")
    expect run_command(arguments.replace("topics", "nothing"))
      == refusal("nothing: no such file or folder")
    write_file("subscriptions", "log a/#/b")
    expect run_command(arguments) == refusal("subscriptions, line 1: # has to be the last level")
    write_file("topics", "# none yet\n")
    expect run_command(arguments) == refusal("topics lists no topics")
    write_file("topics", "a\nb/#\n")
    expect run_command(arguments) == refusal("topics, line 2: a topic's name can't have + or #")
  })
}

test "it won't start if saving would replace a file that isn't a plan" with scenarios {
  with_files(() => {
    expect run_command("topics subscriptions ./topics")
      == refusal("./topics is an input, so the plan can't be saved there")
    expect run_command("topics subscriptions subscriptions")
      == refusal("subscriptions is an input, so the plan can't be saved there")
    write_file("plan", "shopping list")
    expect run_command(arguments).stderr.contains("plan isn't a plan, so it's left alone")
  })
}

test "two lists that were joined with their byte-order marks have one branch, and one listener"
    with scenarios {
  with_files(() => {
    write_file("topics", "home/a/temp\n\u{feff}home/b/temp\n\u{feff}# more\n\u{feff}home/a/temp")
    write_file("subscriptions", "heat home/+/temp\n\u{feff}heat home/b/#")
    process = start()
    expect screen(process).contains("all topics 2 ") and screen(process).count("▾ home ") == 1
    expect screen(process).contains("0 of 1 to rewrite")
    press(process, down + move_to("house") + "w", "Saved.")
    saved = saved_plan()
    expect compact(saved).starts_with(compact("""
      \{"names": [
        \{"old": "home/a/temp", "new": "house/a/temp"},
        \{"old": "home/b/temp", "new": "house/b/temp"}
      ],
      "replacements": [
        \{"listener": "heat", "old": "home/+/temp", "new": ["house/+/temp"]},
        \{"listener": "heat", "old": "home/b/#", "new": ["house/b/#"]}
      ],
      """))
  })
}
