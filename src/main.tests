// These helpers run the real main on a simulated machine. The tests that do so are in scenarios/.
import extra/tui
import server/scenarios {
  CommandResult, HostProcess, becomes_true, main_host, read_file, start_command, write_file,
}
import ./helpers/keys { escape }
import ./helpers/sample_home { home_plan, move }

pub const arguments = "topics subscriptions plan"

// The machine has the sample home's two input files, and an empty folder named out.
pub fn with_files(scene: fn()) {
  scenarios.run(
    main,
    autostart: false,
    files: [("topics", sample_home.topics_text), ("subscriptions", sample_home.subscriptions_text)],
    () => {
      main_host().edit_disk(disk => disk.folders["out"] = true)
      scene()
    },
  )
}

pub fn write_lines(path: Str, lines: [Text]) { write_file(path, lines.join("\n")) }

pub fn start(command: Str = arguments) -> HostProcess {
  process = start_command(command, has_terminal: true)
  press(process, "", "Topics")
  process
}

// Starts on these inputs, in place of the sample home's.
pub fn start_on(known: [Text], subscribed: [Text], plan: Str = "plan") -> HostProcess {
  write_lines("topics", known)
  write_lines("subscriptions", subscribed)
  start("topics subscriptions {plan}")
}

pub fn screen(process: HostProcess) -> Text {
  var pane = tui.Pane.new(80, 24, 0)
  _ = pane.push(process.terminal_output().bytes)
  pane.frame(0).text()
}

// Types the keys, and waits for the screen to show the text.
pub fn press(process: HostProcess, keys: Str, expected: Str) {
  process.type_text(keys)
  expect becomes_true(10s, () => screen(process).contains(expected))
}

// Presses Esc, and waits for the question to go.
pub fn decline(process: HostProcess, question: Str) {
  process.type_text(escape)
  expect becomes_true(10s, () => not screen(process).contains(question))
}

pub fn quit(process: HostProcess) {
  process.type_text("q")
  expect process.wait_for_exit(10s) == 0
}

// Types the keys, saves and quits. Returns the plan's text.
pub fn save_and_quit(process: HostProcess, keys: Str) -> Text {
  press(process, keys + "w", "Saved.")
  quit(process)
  saved_plan()
}

pub fn saved_plan(path: Str = "plan") -> Text { read_file(path) else panic("it wasn't saved") }

// What the sample home's plan holds once home is renamed homes, or office is renamed offices.
pub fn plan_text(from: Str) -> Text { plan_file.encode(home_plan([move(from, "{from}s")])) }

pub fn refusal(message: Str) -> CommandResult {
  CommandResult { exit_code: 1, stderr: "topic-mover: {message}\n" }
}
