// Exporting the new lists, and starting on them.
import server/scenarios { HostProcess, becomes_true, main_host, read_file }
import ../helpers/keys { down, last_row, left, move_to, rename_home, rename_office }
import ../helpers/sample_home { home_plan, move }
import ../helpers/texts { exported }
import ../main { decline, press, screen, start, start_on, with_files }
import ../new_lists

fn start_and_move_to_house() -> HostProcess {
  process = start_on(
    ["home/shed/temp", "home/shed/lamp", "home/hall/temp", "$SYS/uptime"],
    ["monitor $SYS/#", "heat home/+/temp", "Home Assistant\thome/#"],
    "out/plan.json",
  )
  press(process, down.repeat(3) + move_to("house"), "Done: move home to house")
  process
}

fn has_exported(top: Str) -> Bool {
  read_file("out/new-topics.txt")
      == "$SYS/uptime\n{top}/hall/temp\n{top}/shed/lamp\n{top}/shed/temp\n"
    and read_file("out/new-subscriptions.txt")
      == "Home Assistant\t{top}/#\nheat\t{top}/+/temp\nmonitor\t$SYS/#\n"
}

test "e exports the plan that's on the screen, and doesn't change whether it's saved"
    with scenarios {
  with_files(() => {
    process = start_and_move_to_house()
    press(process, "e", exported)
    expect has_exported("house") and read_file("out/plan.json") is none
    press(process, "q", "isn't saved")

    decline(process, "isn't saved")
    press(process, "ue", exported)
    expect has_exported("home")
    process.type_text("rweq")
    expect process.wait_for_exit(10s) == 0 and has_exported("house")
  })
}

test "started on the exported files, it finds every listener unchanged, and won't export over them"
    with scenarios {
  with_files(() => {
    press(start_and_move_to_house(), "e", exported)
    next = start("out/new-topics.txt out/new-subscriptions.txt out/plan.json")
    expect screen(next).contains("all topics 4 ") and screen(next).contains("0 of 3 to rewrite ")
    expect screen(next).count("unchanged") == 3

    press(next, move_to("top") + "e", "The export failed: new-topics.txt is one of the inputs")
    expect has_exported("house")
  })
}

test "an export has the followed sets while following is on, and the drafts once it's off"
    with scenarios {
  with_files(() => {
    process = start_on(
      ["home/hall/temp", "home/shed/temp"],
      ["heat home/+/temp", "heat home/shed/temp", "smoke home/+/smoke"],
      "out/plan.json",
    )
    press(process, "f" + last_row + left + move_to("garden/shed") + "e", exported)
    expect read_file("out/new-subscriptions.txt")
      == "heat\tgarden/shed/temp\nheat\thome/+/temp\nsmoke\tgarden/shed/smoke\nsmoke\thome/+/smoke\n"
    press(process, "f", "Following is off.")
    press(process, "e", exported)
    expect read_file("out/new-subscriptions.txt")
      == "heat\t+/+/temp\nheat\tgarden/shed/temp\nsmoke\thome/+/smoke\n"
  })
}

test "with no subscription left, their file is exported empty, and can be started on"
    with scenarios {
  with_files(() => {
    press(start_on(["a/x"], ["spy b/#"], "out/plan.json"), down + move_to("b") + "e", exported)
    expect read_file("out/new-topics.txt") == "b/x\n"
      and read_file("out/new-subscriptions.txt") == ""
    expect screen(start("out/new-topics.txt out/new-subscriptions.txt plan"))
      .contains("all topics 1 ")
  })
}

test "after an export fails, the move is still there and can be saved" with scenarios {
  with_files(() => {
    process = start_and_move_to_house()
    main_host().edit_disk(disk => disk.folders["out/new-topics.txt"] = true)
    press(process, "e", "The export failed: out/new-topics.txt: it's a folder")
    expect not screen(process).contains("Exported")
      and read_file("out/new-subscriptions.txt") is none
    press(process, "w", "Saved.")
    expect read_file("out/plan.json") is some(text) and text.contains("house/hall/temp")
  })
}

test "two editors that export at once leave both files of one of them" with scenarios {
  with_files(() => {
    editors = [start(), start()]
    press(editors[0], rename_home, "unsaved")
    press(editors[1], rename_office, "unsaved")
    for one in editors { one.type_text("e") }
    expect becomes_true(10s, () => editors.all(one => screen(one).contains(exported)))
    expect ["home", "office"].any(from => {
      plan = home_plan([move(from, "{from}s")])
      read_file("new-topics.txt") == new_lists.topics_text(plan)
        and read_file("new-subscriptions.txt") == new_lists.subscriptions_text(plan)
    })
  })
}
