// These tests run the real main on a simulated machine.
import extra/tui
import server/scenarios {
  CommandResult, HostProcess, becomes_true, main_host, read_file, run_command, start_command,
  write_file,
}
import ./helpers/keys {
  ctrl_c, down, escape, last_row, left, move_to, rename_home, rename_office, swap_levels,
}
import ./helpers/sample_home { home_plan, move, plan_from_files, plan_of }
import ./helpers/texts { compact, differs, exported }
import ./model { SmallBroker }
import ./new_lists

pub const arguments = "topics subscriptions plan"

// The machine has the sample home's two input files, and an empty folder named out.
pub fn with_files(scene: fn()) {
  scenarios.run(
    main,
    autostart: false,
    files: [("topics", sample_home.topics_text), ("subscriptions", sample_home.subscriptions_text)],
    () => {
      main_host().edit_disk(disk => disk.folders["out"] = true)
      scene()
    },
  )
}

pub fn write_lines(path: Str, lines: [Text]) { write_file(path, lines.join("\n")) }

pub fn start(command: Str = arguments) -> HostProcess {
  process = start_command(command, has_terminal: true)
  press(process, "", "Topics")
  process
}

// Starts on these inputs, in place of the sample home's.
pub fn start_on(known: [Text], subscribed: [Text], plan: Str = "plan") -> HostProcess {
  write_lines("topics", known)
  write_lines("subscriptions", subscribed)
  start("topics subscriptions {plan}")
}

pub fn screen(process: HostProcess) -> Text {
  var pane = tui.Pane.new(80, 24, 0)
  _ = pane.push(process.terminal_output().bytes)
  pane.frame(0).text()
}

// Types the keys, and waits for the screen to show the text.
pub fn press(process: HostProcess, keys: Str, expected: Str) {
  process.type_text(keys)
  expect becomes_true(10s, () => screen(process).contains(expected))
}

// Presses Esc, and waits for the question to go.
pub fn decline(process: HostProcess, question: Str) {
  process.type_text(escape)
  expect becomes_true(10s, () => not screen(process).contains(question))
}

pub fn quit(process: HostProcess) {
  process.type_text("q")
  expect process.wait_for_exit(10s) == 0
}

// Types the keys, saves and quits. Returns the plan's text.
pub fn save_and_quit(process: HostProcess, keys: Str) -> Text {
  press(process, keys + "w", "Saved.")
  quit(process)
  saved_plan()
}

pub fn saved_plan(path: Str = "plan") -> Text { read_file(path) else panic("it wasn't saved") }

// What the sample home's plan holds once home is renamed homes, or office is renamed offices.
pub fn plan_text(from: Str) -> Text { plan_file.encode(home_plan([move(from, "{from}s")])) }

pub fn refusal(message: Str) -> CommandResult {
  CommandResult { exit_code: 1, stderr: "topic-mover: {message}\n" }
}

test "it shows the topics, and q quits" with scenarios {
  with_files(() => {
    process = start()
    press(process, "", "shed")
    quit(process)
  })
}

test "Ctrl-C isn't a success" with scenarios {
  with_files(() => {
    process = start()
    process.type_text(ctrl_c)
    expect process.wait_for_exit(10s) == 130
  })
}

test "it says why it can't start" with scenarios {
  with_files(() => {
    expect run_command(arguments).stderr.contains("can't use the terminal")
    expect run_command(arguments.replace("topics", "nothing"))
      == refusal("nothing: no such file or folder")
    write_file("subscriptions", "log a/#/b")
    expect run_command(arguments) == refusal("subscriptions, line 1: # has to be the last level")
    write_file("topics", "# none yet\n")
    expect run_command(arguments) == refusal("topics lists no topics")
    write_file("topics", "a\nb/#\n")
    expect run_command(arguments) == refusal("topics, line 2: a topic's name can't have + or #")
  })
}

test "w saves the plan, and the next run carries on from it" with scenarios {
  with_files(() => {
    first = start()
    press(first, rename_home, "unsaved")
    expect read_file("plan") is none
    press(first, "w", "Saved.")
    expect read_file("plan") == plan_text("home")
    expect read_file("topics") == sample_home.topics_text
    expect read_file("subscriptions") == sample_home.subscriptions_text

    second = start()
    expect screen(second).contains("was home/hall/lamp") and not screen(second).contains("unsaved")
    press(second, "uw", "Saved.")
    expect read_file("plan") == plan_file.encode(home_plan())
  })
}

test "a saved plan is redrafted for topics that are new, unless they'd collide" with scenarios {
  with_files(() => {
    write_file("plan", plan_text("home"))
    write_file("topics", sample_home.topics_text + "\nhome/attic/temp")
    process = start()
    expect screen(process).contains("redrafted") and screen(process).contains("unsaved")
    press(process, "wy", "Saved.")
    expect read_file("plan") is some(text) and text.contains("homes/attic/temp")

    write_file("topics", "home/a\nhomes/a")
    expect run_command(arguments) == refusal(
      "the moves in plan no longer fit the topics: home/a and homes/a would both be homes/a"
    )
  })
}

const shed_topics: List<Text> = [
  "home/hall/temp", "home/kitchen/temp", "home/shed/temp", "home/shed/lamp",
]

const shed_subscriptions: List<Text> = ["heat home/+/temp", "panel home/#", "shed home/shed/#"]
const move_shed = last_row + left + move_to("garden/shed")

test "carrying on restores following, and switching it off is a change to be saved" with scenarios {
  with_files(() => {
    saved = save_and_quit(start_on(shed_topics, shed_subscriptions), move_shed + "f")
    expect saved.contains(`"garden/shed/#"`) and saved.contains(`"follow": true`)

    second = start()
    expect screen(second).contains("Following:")
      and screen(second).contains("garden/shed/temp  1 topic")
    quit(second)
    press(start(), "fq", "isn't saved")
  })
}

test "following stays on for a topic that's added, whether or not the plan is redrafted"
    with scenarios {
  with_files(() => {
    saved = save_and_quit(start_on(shed_topics, shed_subscriptions), move_shed + "f")
    added: Text = each("home/loft/temp", "home/shed/door")
    write_lines("topics", shed_topics + [added])
    process = start()
    expect screen(process).contains("Following:")
    expect screen(process).contains("redrafted") == (added == "home/shed/door")
    press(process, if added == "home/shed/door" { "wy" } else { "w" }, "Saved.")
    redrafted = saved_plan()
    expect redrafted.cut_text(`"replacements"`).1 == saved.cut_text(`"replacements"`).1
  })
}

// The version before following wrote these bytes.
const earlier_plan = """
  \{
    "names": [
      \{
        "old": "a/x",
        "new": "b/x"
      }
    ],
    "replacements": [
      \{
        "listener": "log",
        "old": "a/+",
        "new": [
          "b/+"
        ]
      }
    ],
    "moves": [
      \{
        "type": "move",
        "branch": [
          "a"
        ],
        "to": [
          "b"
        ]
      }
    ]
  }

  """

test "a plan from before there was following starts with it off, and counts as saved"
    with scenarios {
  with_files(() => {
    write_file("plan", earlier_plan)
    process = start_on(["a/x"], ["log a/+", "smoke a/smoke"])
    expect screen(process).contains("Carrying on") and not screen(process).contains("Following")
    expect not screen(process).contains("unsaved")
    press(process, "ffw", "Saved.")
    expect read_file("plan") == earlier_plan
  })
}

fn applied_refusal(name: Str) -> CommandResult {
  refusal(
    "the plan seems to have been applied, since topics lists its new name {name}. "
      + "plan is left alone, so give another path for a new plan"
  )
}

test "it won't start on a plan that has been applied, even in part" with scenarios {
  with_files(() => {
    saved = save_and_quit(
      start_on(["home/hall/temp", "home/shed/temp"], ["heat home/+/temp"]),
      down + swap_levels,
    )
    write_file("subscriptions", "heat home/temp/+")
    write_file("topics", "home/temp/hall\nhome/temp/shed")
    expect run_command(arguments) == applied_refusal("home/temp/hall")
    write_file("topics", "home/hall/temp\nhome/temp/shed")
    expect run_command(arguments) == applied_refusal("home/temp/shed")
    expect read_file("plan") == saved
  })
}

test "a plan that was applied is recognized even if its moves would now collide" with scenarios {
  with_files(() => {
    write_file("plan", plan_text("home"))
    write_file("topics", "home/hall/lamp\nhomes/hall/lamp")
    expect run_command(arguments) == applied_refusal("homes/hall/lamp")
  })
}

test "a plan that was applied is recognized by a name that the inputs trim" with scenarios {
  with_files(() => {
    write_file(
      "plan",
      """
        \{"names": [\{"old": "a /x", "new": "x/a "}], "replacements": [],
         "moves": [\{"type": "swap", "branch": [], "first": 1, "second": 2}]}
        """,
    )
    write_file("topics", "x/a ")
    expect run_command(arguments) == applied_refusal("x/a")
  })
}

test "whichever topics have their new names, it refuses just the plans that this gives away" (
  small: SmallBroker,
  is_applied: [Bool; 9],
) with scenarios {
  broker = small.broker()
  saved =
    plan_file.encode(plan_from_files(broker.topics_text, broker.subscriptions_text, broker.moves))
  listed = List.filled_by(broker.topics.size, at => {
    if is_applied[at] { broker.topics[at].new_path } else { broker.topics[at].old_path }
  })

  telltales = listed.filter(path => not broker.topics.any(topic => topic.old_path == path))
  with_files(() => {
    write_file("plan", saved)
    write_file("topics", listed.join("\n"))
    outcome = run_command(arguments)
    if telltales.is_empty() {
      expect not outcome.stderr.contains("applied")
    } else {
      expect telltales.any(path => outcome == applied_refusal(path))
    }

    expect read_file("plan") == saved
  })
}

test "a swap that hasn't been applied is redrafted for a new topic" with scenarios {
  with_files(() => {
    _ = save_and_quit(
      start_on(["home/hall/temp", "home/shed/temp"], ["heat home/+/temp"]),
      down + swap_levels,
    )
    write_file("topics", "home/hall/temp\nhome/shed/temp\nhome/loft/temp")
    shown = screen(start())
    expect shown.contains("redrafted") and shown.contains("(3 renamed)")
  })
}

test "an earlier version's plan is redrafted if it moved the broker's own topics" with scenarios {
  with_files(() => {
    write_file("topics", "$SYS/uptime\nhome")
    write_file(
      "plan",
      """
        \{"names": [\{"old": "$SYS/uptime", "new": "x/$SYS/uptime"}, \{"old": "home", "new": "x/home"}],
         "replacements": [], "moves": [\{"type": "move", "branch": [], "to": ["x"]}]}
        """,
    )
    shown = screen(start())
    expect shown.contains("redrafted") and shown.contains("all topics 2 (1 renamed)")
  })
}

test "an earlier version's plan is left alone if it made a name that can't be listed"
    with scenarios {
  with_files(() => {
    write_file("topics", "a/ b")
    write_file(
      "plan",
      """
        \{"names": [\{"old": "a/ b", "new": " b"}], "replacements": [],
         "moves": [\{"type": "move", "branch": ["a"], "to": []}]}
        """,
    )
    expect run_command(arguments) == refusal(
      "the moves in plan no longer fit the topics: a/ b would have no usable name: "
        + "it begins or ends with a space, which the input files would drop"
    )
  })
}

test "an earlier version's plan that moved a branch with a byte-order mark is redrafted"
    with scenarios {
  with_files(() => {
    write_file("topics", "home/a\n\u{feff}home/b")
    write_file(
      "plan",
      """
        \{"names": [\{"old": "\u{feff}home/b", "new": "home/b"}], "replacements": [],
         "moves": [\{"type": "move", "branch": ["\u{feff}home"], "to": ["home"]}]}
        """,
    )
    process = start()
    expect screen(process).contains("redrafted") and screen(process).contains("▾ home 2 ")
    press(process, "u", "Undone")
    press(process, "r", "Done")
  })
}

test "a plan that only exchanges names carries on" with scenarios {
  with_files(() => {
    _ = save_and_quit(start_on(["d/1/2", "d/2/1"], []), down + swap_levels)
    expect screen(start()).contains("Carrying on")
  })
}

test "it won't start if saving would replace a file that isn't a plan" with scenarios {
  with_files(() => {
    expect run_command("topics subscriptions ./topics")
      == refusal("./topics is an input, so the plan can't be saved there")
    expect run_command("topics subscriptions subscriptions")
      == refusal("subscriptions is an input, so the plan can't be saved there")
    write_file("plan", "shopping list")
    expect run_command(arguments).stderr.contains("plan isn't a plan, so it's left alone")
  })
}

test "of two editors that save at once, the later one asks before it overwrites" with scenarios {
  with_files(() => {
    editors = [start(), start()]
    plans = [plan_text("home"), plan_text("office")]
    editors[0].type_text(rename_home + "w")
    editors[1].type_text(rename_office + "w")
    expect becomes_true(10s, () => {
      editors.any(one => screen(one).contains("Saved."))
        and editors.any(one => screen(one).contains("Someone else"))
    })

    later = if screen(editors[0]).contains("Saved.") { 1 } else { 0 }
    expect read_file("plan") == plans[1 - later]
    press(editors[later], "y", "Saved.")
    expect read_file("plan") == plans[later]
  })
}

test "a full disk keeps the old plan and the new moves, and the save can be tried again"
    with scenarios {
  with_files(() => {
    write_file("plan", plan_text("office"))
    process = start()
    main_host().edit_disk(disk => disk.free_bytes = 0)
    press(process, "u" + rename_home + "w", "Not saved")
    expect read_file("plan") == plan_text("office") and screen(process).contains("unsaved")
    main_host().edit_disk(disk => disk.free_bytes = 1 << 30)
    press(process, "w", "Saved.")
    expect read_file("plan") == plan_text("home")
  })
}

test "Ctrl-C asks first if there are unsaved moves, even from a dialog" with scenarios {
  with_files(() => {
    process = start()
    press(process, rename_home + each("", "m") + ctrl_c, "isn't saved")
    process.type_text(ctrl_c)
    expect process.wait_for_exit(10s) == 130 and read_file("plan") is none
  })
}

test "it doesn't quit if the last save fails" with scenarios {
  with_files(() => {
    process = start()
    main_host().edit_disk(disk => disk.free_bytes = 0)
    press(process, rename_home + "qw", "Not saved")
    expect process.wait_for_exit(10s) is none
  })
}

fn start_and_move_to_house() -> HostProcess {
  process = start_on(
    ["home/shed/temp", "home/shed/lamp", "home/hall/temp", "$SYS/uptime"],
    ["monitor $SYS/#", "heat home/+/temp", "Home Assistant\thome/#"],
    "out/plan.json",
  )
  press(process, down.repeat(3) + move_to("house"), "Done: move home to house")
  process
}

fn has_exported(top: Str) -> Bool {
  read_file("out/new-topics.txt")
      == "$SYS/uptime\n{top}/hall/temp\n{top}/shed/lamp\n{top}/shed/temp\n"
    and read_file("out/new-subscriptions.txt")
      == "Home Assistant\t{top}/#\nheat\t{top}/+/temp\nmonitor\t$SYS/#\n"
}

test "e exports the plan that's on the screen, and doesn't change whether it's saved"
    with scenarios {
  with_files(() => {
    process = start_and_move_to_house()
    press(process, "e", exported)
    expect has_exported("house") and read_file("out/plan.json") is none
    press(process, "q", "isn't saved")

    decline(process, "isn't saved")
    press(process, "ue", exported)
    expect has_exported("home")
    process.type_text("rweq")
    expect process.wait_for_exit(10s) == 0 and has_exported("house")
  })
}

test "started on the exported files, it finds every listener unchanged, and won't export over them"
    with scenarios {
  with_files(() => {
    press(start_and_move_to_house(), "e", exported)
    next = start("out/new-topics.txt out/new-subscriptions.txt out/plan.json")
    expect screen(next).contains("all topics 4 ") and screen(next).contains("0 of 3 to rewrite ")
    expect screen(next).count("unchanged") == 3

    press(next, move_to("top") + "e", "The export failed: new-topics.txt is one of the inputs")
    expect has_exported("house")
  })
}

test "an export has the followed sets while following is on, and the drafts once it's off"
    with scenarios {
  with_files(() => {
    process = start_on(
      ["home/hall/temp", "home/shed/temp"],
      ["heat home/+/temp", "heat home/shed/temp", "smoke home/+/smoke"],
      "out/plan.json",
    )
    press(process, "f" + last_row + left + move_to("garden/shed") + "e", exported)
    expect read_file("out/new-subscriptions.txt")
      == "heat\tgarden/shed/temp\nheat\thome/+/temp\nsmoke\tgarden/shed/smoke\nsmoke\thome/+/smoke\n"
    press(process, "f", "Following is off.")
    press(process, "e", exported)
    expect read_file("out/new-subscriptions.txt")
      == "heat\t+/+/temp\nheat\tgarden/shed/temp\nsmoke\thome/+/smoke\n"
  })
}

test "with no subscription left, their file is exported empty, and can be started on"
    with scenarios {
  with_files(() => {
    press(start_on(["a/x"], ["spy b/#"], "out/plan.json"), down + move_to("b") + "e", exported)
    expect read_file("out/new-topics.txt") == "b/x\n"
      and read_file("out/new-subscriptions.txt") == ""
    expect screen(start("out/new-topics.txt out/new-subscriptions.txt plan"))
      .contains("all topics 1 ")
  })
}

test "after an export fails, the move is still there and can be saved" with scenarios {
  with_files(() => {
    process = start_and_move_to_house()
    main_host().edit_disk(disk => disk.folders["out/new-topics.txt"] = true)
    press(process, "e", "The export failed: out/new-topics.txt: it's a folder")
    expect not screen(process).contains("Exported")
      and read_file("out/new-subscriptions.txt") is none
    press(process, "w", "Saved.")
    expect read_file("out/plan.json") is some(text) and text.contains("house/hall/temp")
  })
}

test "two editors that export at once leave both files of one of them" with scenarios {
  with_files(() => {
    editors = [start(), start()]
    press(editors[0], rename_home, "unsaved")
    press(editors[1], rename_office, "unsaved")
    for one in editors { one.type_text("e") }
    expect becomes_true(10s, () => editors.all(one => screen(one).contains(exported)))
    expect ["home", "office"].any(from => {
      plan = home_plan([move(from, "{from}s")])
      read_file("new-topics.txt") == new_lists.topics_text(plan)
        and read_file("new-subscriptions.txt") == new_lists.subscriptions_text(plan)
    })
  })
}

test "two lists that were joined with their byte-order marks have one branch, and one listener"
    with scenarios {
  with_files(() => {
    write_file("topics", "home/a/temp\n\u{feff}home/b/temp\n\u{feff}# more\n\u{feff}home/a/temp")
    write_file("subscriptions", "heat home/+/temp\n\u{feff}heat home/b/#")
    process = start()
    expect screen(process).contains("all topics 2 ") and screen(process).count("▾ home ") == 1
    expect screen(process).contains("0 of 1 to rewrite")
    press(process, down + move_to("house") + "w", "Saved.")
    saved = saved_plan()
    expect compact(saved).starts_with(compact("""
      \{"names": [
        \{"old": "home/a/temp", "new": "house/a/temp"},
        \{"old": "home/b/temp", "new": "house/b/temp"}
      ],
      "replacements": [
        \{"listener": "heat", "old": "home/+/temp", "new": ["house/+/temp"]},
        \{"listener": "heat", "old": "home/b/#", "new": ["house/b/#"]}
      ],
      """))
  })
}

test "a save asks before it replaces a plan that only exchanged names, and was applied"
    with scenarios {
  with_files(() => {
    first = start_on(["d/1/2", "d/2/1"], ["x d/1/2"], "out/plan.json")
    first.type_text(down + swap_levels + "weq")
    expect first.wait_for_exit(10s) == 0
    saved = saved_plan("out/plan.json")

    second = start("out/new-topics.txt out/new-subscriptions.txt out/plan.json")
    press(second, "w", differs)
    expect screen(second).contains("may have been applied or edited by hand")
    expect not screen(second).contains("Someone else")
    decline(second, differs)
    expect read_file("out/plan.json") == saved
    press(second, "q", "isn't saved")
    press(second, "w", differs)
    decline(second, differs)
    expect second.wait_for_exit(10s) is none and read_file("out/plan.json") == saved
  })
}

test "a save asks just once before it replaces a plan that was edited by hand" with scenarios {
  with_files(() => {
    _ = save_and_quit(
      start_on(["home/hall/temp", "home/shed/temp"], ["heat home/+/temp"]),
      down + move_to("house"),
    )
    saved = save_and_quit(start(), "")
    narrowed = saved.replace("house/+/temp", "house/hall/temp")
    write_file("plan", narrowed)
    process = start()
    press(process, "w", differs)
    expect read_file("plan") == narrowed
    press(process, "y", "Saved.")
    expect read_file("plan") == saved and saved.contains("house/+/temp")
    press(process, "u", "Undone")
    press(process, "w", "Saved.")
    expect read_file("plan") is some(text) and not text.contains("house")
  })
}

test "if someone else has since replaced a redrafted plan, one question says both" with scenarios {
  with_files(() => {
    write_file("plan", plan_text("home").replace("homes/+/temp", "homes/hall/temp"))
    process = start()
    write_file("plan", plan_text("office"))
    press(process, "qw", differs)
    expect screen(process).contains("Someone else") and read_file("plan") == plan_text("office")
    press(process, "y", "Saved.")
    expect read_file("plan") == plan_text("home")
  })
}

test "if a redrafted plan's file is gone, there's nothing to ask about" with scenarios {
  with_files(() => {
    write_file("plan", plan_text("home").replace("homes/+/temp", "homes/hall/temp"))
    process = start()
    main_host().edit_disk(disk => { _ = disk.files.swap_remove("plan") })
    press(process, "w", "Saved.")
    press(process, "u", "Undone")
    press(process, "w", "Saved.")
    expect read_file("plan") == plan_file.encode(home_plan())
  })
}

// Moves home to house and saves, and then narrows the file's new pattern. Returns the edited text.
fn save_and_edit_by_hand() -> Text {
  saved = save_and_quit(
    start_on(["home/hall/temp", "home/shed/temp"], ["heat home/+/temp"]),
    down + move_to("house"),
  )
  edited = saved.replace("house/+/temp", "house/hall/temp")
  write_file("plan", edited)
  edited
}

test "if the file changes while the question is open, y asks again, about just that change"
    with scenarios {
  with_files(() => {
    edited = save_and_edit_by_hand()
    process = start()
    press(process, "w", differs)
    write_file("plan", edited + "\n")
    press(process, "y", "Someone else has changed the plan's file.")
    expect not screen(process).contains(differs) and read_file("plan") == edited + "\n"
    press(process, "y", "Saved.")
    expect read_file("plan") is some(text) and text.contains("house/+/temp")
  })
}

test "a yes stands if its save fails" with scenarios {
  with_files(() => {
    edited = save_and_edit_by_hand()
    process = start()
    press(process, "w", differs)
    main_host().edit_disk(disk => {
      _ = disk.files.swap_remove("plan")
      disk.folders["plan"] = true
    })

    press(process, "y", "Not saved:")
    expect screen(process).contains(differs)
    decline(process, differs)
    main_host().edit_disk(disk => { _ = disk.folders.swap_remove("plan") })
    write_file("plan", edited)
    press(process, "w", "Saved.")
    expect read_file("plan") is some(text) and text.contains("house/+/temp")
  })
}

test "a save asks about an empty file only if the plan had a file before" with scenarios {
  with_files(() => {
    process = start()
    write_file("plan", "")
    press(process, rename_home + "w", "Saved.")
    write_file("plan", "")
    press(process, "w", "Someone else")
    expect read_file("plan") == ""
  })
}

test "neither an export nor a save makes the plan's folder" with scenarios {
  with_files(() => {
    process = start("topics subscriptions gone/plan.json")
    press(process, rename_home + "e", "The export failed: gone: no such file or folder")
    press(process, "w", "Not saved: gone/plan.json: no such file or folder")
    main_host().edit_disk(disk => { expect not disk.folders.has("gone") })
    expect screen(process).contains("unsaved")
  })
}

test "it won't start on a move that's now refused, even if the next would mend the name"
    with scenarios {
  with_files(() => {
    saved = """
      \{"names": [\{"old": "a/ b", "new": "z/ b"}], "replacements": [],
       "moves": [\{"type": "move", "branch": ["a"], "to": []},
                 \{"type": "move", "branch": [], "to": ["z"]}]}
      """
    write_file("topics", "a/ b")
    write_file("plan", saved)
    expect run_command(arguments) == refusal(
      "the moves in plan no longer fit the topics: a/ b would have no usable name: "
        + "it begins or ends with a space, which the input files would drop"
    )
    expect read_file("plan") == saved
  })
}

const example_topics: [u8] = embed "../example/topics.txt"
const example_subscriptions: [u8] = embed "../example/subscriptions.txt"

test "README.md's example saves its plan, and carries on from it" with scenarios {
  with_files(() => {
    write_file("topics", example_topics)
    write_file("subscriptions", example_subscriptions)
    saved = save_and_quit(start(), down.repeat(3) + swap_levels)
    expect compact(saved) == compact("""
        \{
          "names": [
            \{"old": "home/bedroom/humidity", "new": "home/humidity/bedroom"},
            \{"old": "home/bedroom/lamp", "new": "home/lamp/bedroom"},
            \{"old": "home/bedroom/temp", "new": "home/temp/bedroom"},
            \{"old": "home/garage/door", "new": "home/door/garage"},
            \{"old": "home/garage/lamp", "new": "home/lamp/garage"},
            \{"old": "home/garage/temp", "new": "home/temp/garage"},
            \{"old": "home/kitchen/humidity", "new": "home/humidity/kitchen"},
            \{"old": "home/kitchen/lamp", "new": "home/lamp/kitchen"},
            \{"old": "home/kitchen/temp", "new": "home/temp/kitchen"}
          ],
          "replacements": [
            \{"listener": "alarm", "old": "home/garage/door", "new": ["home/door/garage"]},
            \{"listener": "heating", "old": "home/+/temp", "new": ["home/temp/+"]},
            \{"listener": "lights", "old": "+/+/lamp", "new": ["+/+/lamp", "home/lamp/+"]}
          ],
          "moves": [\{"type": "swap", "branch": ["home"], "first": 2, "second": 3}]
        }
        """)
    expect screen(start()).contains("Carrying on from the saved plan.")
  })
}
