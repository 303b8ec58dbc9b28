// Saves that fail, and quitting with moves that haven't been saved.
import server/scenarios { main_host, read_file, write_file }
import ../helpers/keys { ctrl_c, rename_home }
import ../main { plan_text, press, screen, start, with_files }

test "a full disk keeps the old plan and the new moves, and the save can be tried again"
    with scenarios {
  with_files(() => {
    write_file("plan", plan_text("office"))
    process = start()
    main_host().edit_disk(disk => disk.free_bytes = 0)
    press(process, "u" + rename_home + "w", "Not saved")
    expect read_file("plan") == plan_text("office") and screen(process).contains("unsaved")
    main_host().edit_disk(disk => disk.free_bytes = 1 << 30)
    press(process, "w", "Saved.")
    expect read_file("plan") == plan_text("home")
  })
}

test "neither an export nor a save makes the plan's folder" with scenarios {
  with_files(() => {
    process = start("topics subscriptions gone/plan.json")
    press(process, rename_home + "e", "The export failed: gone: no such file or folder")
    press(process, "w", "Not saved: gone/plan.json: no such file or folder")
    main_host().edit_disk(disk => { expect not disk.folders.has("gone") })
    expect screen(process).contains("unsaved")
  })
}

test "it doesn't quit if the last save fails" with scenarios {
  with_files(() => {
    process = start()
    main_host().edit_disk(disk => disk.free_bytes = 0)
    press(process, rename_home + "qw", "Not saved")
    expect process.wait_for_exit(10s) is none
  })
}

test "Ctrl-C isn't a success" with scenarios {
  with_files(() => {
    process = start()
    process.type_text(ctrl_c)
    expect process.wait_for_exit(10s) == 130
  })
}

test "Ctrl-C asks first if there are unsaved moves, even from a dialog" with scenarios {
  with_files(() => {
    process = start()
    press(process, rename_home + each("", "m") + ctrl_c, "isn't saved")
    process.type_text(ctrl_c)
    expect process.wait_for_exit(10s) == 130 and read_file("plan") is none
  })
}
