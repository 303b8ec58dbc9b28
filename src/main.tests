// These tests run the real main on a simulated machine.
import extra/tui
import server/scenarios {
  CommandResult, HostProcess, becomes_true, run_command, start_command, write_file,
}

import ./sample_home

const arguments = "topics subscriptions"

fn with_files(scene: fn()) {
  scenarios.run(
    main,
    autostart: false,
    files: [("topics", sample_home.topics_text), ("subscriptions", sample_home.subscriptions_text)],
    scene,
  )
}

fn screen(process: HostProcess) -> Text {
  var pane = tui.Pane.new(80, 24, 0)
  _ = pane.push(process.terminal_output().bytes)
  pane.frame(0).text()
}

// Types the keys, and waits for the screen to show the text.
fn press(process: HostProcess, keys: Str, expected: Str) {
  process.type_text(keys)
  expect becomes_true(10s, () => screen(process).contains(expected))
}

fn start() -> HostProcess {
  process = start_command(arguments, has_terminal: true)
  press(process, "", "Topics")
  process
}

fn refusal(message: Str) -> CommandResult {
  CommandResult { exit_code: 1, stderr: "topic-mover: {message}\n" }
}

test "it shows the topics, and q quits" with scenarios {
  with_files(() => {
    process = start()
    press(process, "", "shed")
    process.type_text("q")
    expect process.wait_for_exit(10s) == 0
  })
}

test "Ctrl-C isn't a success" with scenarios {
  with_files(() => {
    process = start()
    process.type_text("\x03")
    expect process.wait_for_exit(10s) == 130
  })
}

test "it says why it can't start" with scenarios {
  with_files(() => {
    expect run_command(arguments).stderr.contains("can't use the terminal")
    expect run_command(arguments.replace("topics", "nothing"))
      == refusal("nothing: no such file or folder")
    write_file("subscriptions", "log a/#/b")
    expect run_command(arguments) == refusal("subscriptions, line 1: # has to be the last level")
    write_file("topics", "# none yet\n")
    expect run_command(arguments) == refusal("topics lists no topics")
    write_file("topics", "a\nb/#\n")
    expect run_command(arguments) == refusal("topics, line 2: a topic's name can't have + or #")
  })
}
