// Loads the files, and runs the editor on the terminal.
import cli
import io
import screen_io { ScreenIo }
import system
import terminal
import extra/term_ui as ui
import ./app { App }
import ./inputs
import ./moves
import ./plans { Inventory, Plan }
import ./topics { Topics }
import ./view

// Moves branches in a tree of topics, and rewrites the subscriptions to match.
data Options {
  topics: cli.File,         // one topic on each line
  subscriptions: cli.File,  // a listener's name and a pattern on each line
}

Options is cli.Cli { topics as "TOPICS", subscriptions as "SUBSCRIPTIONS" }

// How long the program has to finish after a signal such as SIGTERM.
const time_to_stop = 5s

type CannotStart { message: Text }

fn read_input(path: Path) -> Text {
  io.read_text(path) catch e { fail CannotStart { message: "{e.unquoted()}" } }
}

fn bad_line(file: cli.File, line: inputs.BadLine) -> CannotStart {
  CannotStart { message: "{file.text()}, line {line.number}: {line.problem.message}" }
}

fn load_inventory(options: Options) -> Inventory {
  known = inputs.parse_topics(read_input(options.topics.path())) catch inputs.BadLine(line) {
    fail bad_line(options.topics, line)
  }

  if known.is_empty() {
    fail CannotStart { message: "{options.topics.text()} lists no topics" }
  }

  listeners = inputs.parse_listeners(
    read_input(options.subscriptions.path())
  ) catch inputs.BadLine(line) {
    fail bad_line(options.subscriptions, line)
  }

  Inventory { topics: Topics.new(known) catch _ { panic("a topic was read twice") }, listeners }
}

fn load(options: Options) -> App {
  App.new(Plan.new(Frozen.of(load_inventory(options)), []) catch moves.Refusal(_) {
    panic("there's no move to refuse")
  })
}

// Takes over the terminal, runs the view until it ends, and then puts the terminal back.
fn run_on_screen(edit app: App) -> ui.Ending {
  (ending, received) = terminal.full_screen(time_to_stop, screen => with ScreenIo = screen.io() {
    ui.run(edit app, (edit draft, edit provider) => with ui.View = edit provider {
      view.show(edit draft)
    })
  })

  // If a signal stopped the program, it exits by that signal once main has returned.
  if received is some(signal) { Signals.exit_with_signal(signal) }
  ending
}

fn main() -> u8 {
  options = cli.read<Options>("topic-mover") catch e { return cli.report(e) }
  var app = load(options) catch e {
    return io.report(1, "topic-mover: {system.unquoted_line(e.message)}")
  }

  ending = run_on_screen(edit app) catch e {
    return io.report(1, "topic-mover: can't use the terminal: {e}")
  }

  match ending {
    :quit => 0
    :interrupted => 130  // as a shell reports Ctrl-C
  }
}
