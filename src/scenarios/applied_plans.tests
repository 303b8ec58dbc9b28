// Starting on a saved plan that the broker may already have been given.
import server/scenarios { CommandResult, read_file, run_command, write_file }
import ../helpers/keys { down, swap_levels }
import ../helpers/sample_home { plan_from_files }
import ../main {
  arguments, plan_text, refusal, save_and_quit, screen, start, start_on, with_files, write_lines,
}
import ../model { SmallBroker }
import ../plan_file

fn applied_refusal(name: Str) -> CommandResult {
  refusal(
    "the plan seems to have been applied, since topics lists its new name {name}. "
      + "plan is left alone, so give another path for a new plan"
  )
}

test "it won't start on a plan that has been applied, even in part" with scenarios {
  with_files(() => {
    saved = save_and_quit(
      start_on(["home/hall/temp", "home/shed/temp"], ["heat home/+/temp"]),
      down + swap_levels,
    )
    write_lines("subscriptions", ["heat home/temp/+"])
    write_lines("topics", ["home/temp/hall", "home/temp/shed"])
    expect run_command(arguments) == applied_refusal("home/temp/hall")
    write_lines("topics", ["home/hall/temp", "home/temp/shed"])
    expect run_command(arguments) == applied_refusal("home/temp/shed")
    expect read_file("plan") == saved
  })
}

test "a plan that was applied is recognized even if its moves would now collide" with scenarios {
  with_files(() => {
    write_file("plan", plan_text("home"))
    write_lines("topics", ["home/hall/lamp", "homes/hall/lamp"])
    expect run_command(arguments) == applied_refusal("homes/hall/lamp")
  })
}

test "a plan that was applied is recognized by a name that the inputs trim" with scenarios {
  with_files(() => {
    write_file(
      "plan",
      """
        \{"names": [\{"old": "a /x", "new": "x/a "}], "replacements": [],
         "moves": [\{"type": "swap", "branch": [], "first": 1, "second": 2}]}
        """,
    )
    write_lines("topics", ["x/a "])
    expect run_command(arguments) == applied_refusal("x/a")
  })
}

test "whichever topics have their new names, it refuses just the plans that this gives away" (
  small: SmallBroker,
  is_applied: [Bool; 9],
) with scenarios {
  broker = small.broker()
  saved =
    plan_file.encode(plan_from_files(broker.topics_text, broker.subscriptions_text, broker.moves))
  listed = List.filled_by(broker.topics.size, at => {
    if is_applied[at] { broker.topics[at].new_path } else { broker.topics[at].old_path }
  })

  telltales = listed.filter(path => not broker.topics.any(topic => topic.old_path == path))
  with_files(() => {
    write_file("plan", saved)
    write_lines("topics", listed)
    outcome = run_command(arguments)
    if telltales.is_empty() {
      expect not outcome.stderr.contains("applied")
    } else {
      expect telltales.any(path => outcome == applied_refusal(path))
    }

    expect read_file("plan") == saved
  })
}

test "a swap that hasn't been applied is redrafted for a new topic" with scenarios {
  with_files(() => {
    _ = save_and_quit(
      start_on(["home/hall/temp", "home/shed/temp"], ["heat home/+/temp"]),
      down + swap_levels,
    )
    write_lines("topics", ["home/hall/temp", "home/shed/temp", "home/loft/temp"])
    shown = screen(start())
    expect shown.contains("redrafted") and shown.contains("(3 renamed)")
  })
}

test "a plan that only exchanges names carries on" with scenarios {
  with_files(() => {
    _ = save_and_quit(start_on(["d/1/2", "d/2/1"], []), down + swap_levels)
    expect screen(start()).contains("Carrying on")
  })
}
