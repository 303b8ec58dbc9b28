// Loads the files, and runs the editor on the terminal.
import cli
import io
import json
import screen_io { ScreenIo }
import system
import terminal
import extra/term_ui as ui
import ./app { App }
import ./dialogs
import ./exporting
import ./inputs
import ./plan_file
import ./plans { Inventory, Plan }
import ./saving
import ./topics { Topics }
import ./user_files { Files }
import ./view

// Nothing else writes a file, or counts the plan as saved.
claim never uses files except [files.read, saving.save, exporting.export]
claim never uses App.mark_saved except [saving.save]

// Only the user's answer lets a save replace a file that it has to ask about.
claim never uses App.allow_overwrite except [dialogs.overwrite_dialog]

// There's no other way for the view to quit. Ctrl-C is the library's, and the view intercepts it.
claim never uses ui.quit except [dialogs.quit_if_saved, dialogs.offer_to_discard]

// Moves branches in a tree of topics, and rewrites the subscriptions to match.
data Options {
  topics: cli.File,         // one topic on each line
  subscriptions: cli.File,  // a listener's name and a pattern on each line
  plan: cli.File,           // where to save. If it's there already, the work carries on from it
}

Options is cli.Cli {
  topics as "TOPICS", subscriptions as "SUBSCRIPTIONS", plan as "PLAN"
}

fn Options.files(self) -> Files {
  Files {
    topics: @topics.path(),
    subscriptions: @subscriptions.path(),
    plan: @plan.path(),
    folder: "{@plan.setting().parent_folder()}",
  }
}

// How long the program has to finish after a signal such as SIGTERM.
const time_to_stop = 5s

type CannotStart { message: Text }

fn read_input(path: Path) -> Text {
  io.read_text(path) catch e { fail CannotStart { message: "{e.unquoted()}" } }
}

fn bad_line(file: cli.File, line: inputs.BadLine) -> CannotStart {
  CannotStart { message: "{file.text()}, line {line.number}: {line.problem.message}" }
}

fn load_inventory(options: Options) -> Inventory {
  known = inputs.parse_topics(read_input(options.topics.path())) catch inputs.BadLine(line) {
    fail bad_line(options.topics, line)
  }

  if known.is_empty() {
    fail CannotStart { message: "{options.topics.text()} lists no topics" }
  }

  listeners = inputs.parse_listeners(
    read_input(options.subscriptions.path())
  ) catch inputs.BadLine(line) {
    fail bad_line(options.subscriptions, line)
  }

  Inventory { topics: Topics.new(known) catch _ { panic("a topic was read twice") }, listeners }
}

// Returns none if there's no such file yet.
fn read_saved_plan(options: Options) -> List<u8>? {
  {
    if options.files().is_input(options.plan.path()) {
      fail CannotStart {
        message: "{options.plan.text()} is an input, so the plan can't be saved there",
      }
    }

    some(io.read(options.plan.path()))
  } catch io.Error(e) {
    if e.reason is :missing { return none }
    fail CannotStart { message: "{e.unquoted()}" }
  }
}

fn load(options: Options) -> App {
  original = Frozen.of(load_inventory(options))
  contents = read_saved_plan(options)
    else return App.new(Plan.new(original, [], is_following: false) catch _ {
      panic("there's no move to refuse")
    })

  choices = plan_file.decode_choices(contents, original.topics.names) catch e {
    fail CannotStart {
      message: match e {
        json.Error(problem) => "{options.plan.text()} isn't a plan, so it's left alone: {problem}"
        plan_file.AlreadyApplied(topic) =>
          "the plan seems to have been applied, since {options.topics.text()} lists its new name "
            + "{topic.path}. {options.plan.text()} is left alone, so give another path for a new plan"
      },
    }
  }

  plan = Plan.new(original, choices.moves, choices.is_following) catch refusal {
    fail CannotStart {
      message: "the moves in {options.plan.text()} no longer fit the topics: {refusal.describe()}",
    }
  }

  App.resume(plan, contents)
}

// Takes over the terminal, runs the view until it ends, and then puts the terminal back.
fn run_on_screen(edit app: App, files: Files) -> ui.Ending {
  (ending, received) = terminal.full_screen(time_to_stop, screen => with ScreenIo = screen.io() {
    ui.run(edit app, (edit draft, edit provider) => with ui.View = edit provider {
      view.show(
        edit draft,
        (edit current) => saving.save(edit current, files),
        (edit current) => exporting.export(edit current, files),
      )
    })
  })

  // If a signal stopped the program, it exits by that signal once main has returned.
  if received is some(signal) { Signals.exit_with_signal(signal) }
  ending
}

fn main() -> u8 {
  options = cli.read<Options>("topic-mover") catch e { return cli.report(e) }
  var app = load(options) catch e {
    return io.report(1, "topic-mover: {system.unquoted_line(e.message)}")
  }

  ending = run_on_screen(edit app, options.files()) catch e {
    return io.report(1, "topic-mover: can't use the terminal: {e}")
  }

  match ending {
    :quit => 0
    :interrupted => 130  // as a shell reports Ctrl-C
  }
}
