// When a save asks before it replaces the plan's file.
import server/scenarios { becomes_true, main_host, read_file, write_file }
import ../helpers/keys { down, move_to, rename_home, rename_office, swap_levels }
import ../helpers/sample_home { home_plan }
import ../helpers/texts { differs }
import ../main {
  decline, plan_text, press, save_and_quit, saved_plan, screen, start, start_on, with_files,
}
import ../plan_file

// Moves home to house and saves, and then narrows the file's new pattern. Returns the edited text.
fn save_and_edit_by_hand() -> Text {
  saved = save_and_quit(
    start_on(["home/hall/temp", "home/shed/temp"], ["heat home/+/temp"]),
    down + move_to("house"),
  )
  edited = saved.replace("house/+/temp", "house/hall/temp")
  write_file("plan", edited)
  edited
}

test "of two editors that save at once, the later one asks before it overwrites" with scenarios {
  with_files(() => {
    editors = [start(), start()]
    plans = [plan_text("home"), plan_text("office")]
    editors[0].type_text(rename_home + "w")
    editors[1].type_text(rename_office + "w")
    expect becomes_true(10s, () => {
      editors.any(one => screen(one).contains("Saved."))
        and editors.any(one => screen(one).contains("Someone else"))
    })

    later = if screen(editors[0]).contains("Saved.") { 1 } else { 0 }
    expect read_file("plan") == plans[1 - later]
    press(editors[later], "y", "Saved.")
    expect read_file("plan") == plans[later]
  })
}

test "a save asks before it replaces a plan that only exchanged names, and was applied"
    with scenarios {
  with_files(() => {
    first = start_on(["d/1/2", "d/2/1"], ["x d/1/2"], "out/plan.json")
    first.type_text(down + swap_levels + "weq")
    expect first.wait_for_exit(10s) == 0
    saved = saved_plan("out/plan.json")

    second = start("out/new-topics.txt out/new-subscriptions.txt out/plan.json")
    press(second, "w", differs)
    expect screen(second).contains("may have been applied or edited by hand")
    expect not screen(second).contains("Someone else")
    decline(second, differs)
    expect read_file("out/plan.json") == saved
    press(second, "q", "isn't saved")
    press(second, "w", differs)
    decline(second, differs)
    expect second.wait_for_exit(10s) is none and read_file("out/plan.json") == saved
  })
}

test "a save asks just once before it replaces a plan that was edited by hand" with scenarios {
  with_files(() => {
    _ = save_and_quit(
      start_on(["home/hall/temp", "home/shed/temp"], ["heat home/+/temp"]),
      down + move_to("house"),
    )
    saved = save_and_quit(start(), "")
    narrowed = saved.replace("house/+/temp", "house/hall/temp")
    write_file("plan", narrowed)
    process = start()
    press(process, "w", differs)
    expect read_file("plan") == narrowed
    press(process, "y", "Saved.")
    expect read_file("plan") == saved and saved.contains("house/+/temp")
    press(process, "u", "Undone")
    press(process, "w", "Saved.")
    expect read_file("plan") is some(text) and not text.contains("house")
  })
}

test "if someone else has since replaced a redrafted plan, one question says both" with scenarios {
  with_files(() => {
    write_file("plan", plan_text("home").replace("homes/+/temp", "homes/hall/temp"))
    process = start()
    write_file("plan", plan_text("office"))
    press(process, "qw", differs)
    expect screen(process).contains("Someone else") and read_file("plan") == plan_text("office")
    press(process, "y", "Saved.")
    expect read_file("plan") == plan_text("home")
  })
}

test "if the file changes while the question is open, y asks again, about just that change"
    with scenarios {
  with_files(() => {
    edited = save_and_edit_by_hand()
    process = start()
    press(process, "w", differs)
    write_file("plan", edited + "\n")
    press(process, "y", "Someone else has changed the plan's file.")
    expect not screen(process).contains(differs) and read_file("plan") == edited + "\n"
    press(process, "y", "Saved.")
    expect read_file("plan") is some(text) and text.contains("house/+/temp")
  })
}

test "a yes stands if its save fails" with scenarios {
  with_files(() => {
    edited = save_and_edit_by_hand()
    process = start()
    press(process, "w", differs)
    main_host().edit_disk(disk => {
      _ = disk.files.swap_remove("plan")
      disk.folders["plan"] = true
    })

    press(process, "y", "Not saved:")
    expect screen(process).contains(differs)
    decline(process, differs)
    main_host().edit_disk(disk => { _ = disk.folders.swap_remove("plan") })
    write_file("plan", edited)
    press(process, "w", "Saved.")
    expect read_file("plan") is some(text) and text.contains("house/+/temp")
  })
}

test "if a redrafted plan's file is gone, there's nothing to ask about" with scenarios {
  with_files(() => {
    write_file("plan", plan_text("home").replace("homes/+/temp", "homes/hall/temp"))
    process = start()
    main_host().edit_disk(disk => { _ = disk.files.swap_remove("plan") })
    press(process, "w", "Saved.")
    press(process, "u", "Undone")
    press(process, "w", "Saved.")
    expect read_file("plan") == plan_file.encode(home_plan())
  })
}

test "a save asks about an empty file only if the plan had a file before" with scenarios {
  with_files(() => {
    process = start()
    write_file("plan", "")
    press(process, rename_home + "w", "Saved.")
    write_file("plan", "")
    press(process, "w", "Someone else")
    expect read_file("plan") == ""
  })
}
