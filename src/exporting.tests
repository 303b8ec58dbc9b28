import file_details
import sim
import system { FakeDisk, FakeLog }
import tasks
import ./helpers/sample_home { move, plan_of }
import ./helpers/texts { exported }
import ./saving

with Fs, Disk, FileInfo, FileControl = FakeDisk.new(), Log = FakeLog.new()

// An editor whose one topic has been moved to this branch.
fn editor(branch: Str) -> App { App.new(plan_of(["a/x"], ["log a/+"], [move("a", branch)])) }

fn has_topics_of(branch: Str) -> Bool { Fs.files.get("new-topics.txt") == "{branch}/x\n".bytes }

fn has_subscriptions_of(branch: Str) -> Bool {
  Fs.files.get("new-subscriptions.txt") == "log\t{branch}/+\n".bytes
}

fn has_lists_of(branch: Str) -> Bool { has_topics_of(branch) and has_subscriptions_of(branch) }

// Returns the notice's text.
fn export_of(branch: Str, files: Files = sample_home.files()) -> Text {
  var app = editor(branch)
  export(edit app, files)
  expect app.is_unsaved()
  (:done(text) | :problem(text)) = app.notice else panic("there's no notice")
  text
}

test "an export writes just its two files, and the next one replaces them" {
  expect export_of("b") == exported and has_lists_of("b")
  expect export_of("c") == exported and has_lists_of("c")
  expect io.list_names(".") == ["new-subscriptions.txt", "new-topics.txt"]
}

test "it writes neither file if one is an input, by its own name or through a link" {
  target: Path = each("new-topics.txt", "new-subscriptions.txt")
  io.save(target, "mine")
  file_details.make_symlink(target, "link")
  input: Path = each(target, "link")
  var files = sample_home.files()
  if each(false, true) { files.topics = input } else { files.subscriptions = input }

  expect export_of("b", files)
    == "The export failed: {target.display()} is one of the inputs, so it's left alone"
  expect io.read_text(input) == "mine" and io.list_names(".").size == 2
}

test "it writes neither file if one is the plan's, even before that's been saved" {
  name = each(topics_name, subscriptions_name)
  is_saved = each(false, true)
  files = Files { ..sample_home.files(), plan: "./{name}" }
  if is_saved { io.save(files.plan, "plan") }
  before = copy Fs.files
  expect export_of("b", files) == "The export failed: {name} is the plan's file, so it's left alone"
  expect Fs.files == before
}

test "it writes neither file if the plan's path is a link to one that doesn't exist yet" {
  name = each(topics_name, subscriptions_name)
  io.make_folders("out")
  file_details.make_symlink("{name}", "out/plan.json")
  files = Files { ..sample_home.files(), plan: "out/plan.json", folder: "out" }
  var app = editor("b")
  export(edit app, files)
  expect app.notice == :problem("The export failed: {name} is the plan's file, so it's left alone")
  expect io.list_names("out") == ["plan.json"]

  saving.save(edit app, files)
  expect app.notice == :done("Saved.")
}

// Ways for a link to name a folder that's beside its own. `alias` is a link to out.
table Way    | folder: Str    | is_out: Bool {
  direct     | "out"          | true
  roundabout | "other/../out" | true
  by_alias   | "alias"        | true
  other      | "other"        | false
}

test "through whatever links, an export is refused just when it would write to the plan's file" (
  ways: [Way?; 3],
  is_saved: Bool,
) {
  name = each("new-topics.txt", "new-subscriptions.txt", "real.json")
  io.make_folders("out")
  io.make_folders("other")
  file_details.make_symlink("out", "alias")
  files = Files { ..sample_home.files(), plan: "out/plan.json", folder: "out" }
  var link = copy files.plan
  hops = ways[..].filter_map(way => way)
  for at, way in hops {
    next = if at == hops.size - 1 { "{way.folder}/{name}" } else { "{way.folder}/link{at}" }
    file_details.make_symlink(system.any_path("../{next}"), link)
    link = system.any_path(next)
  }

  var app = editor("b")
  if is_saved { saving.save(edit app, files) }
  export(edit app, files)
  is_plan = name != "real.json" and hops.last()?.is_out == true
  expect (app.notice == :done(exported)) != is_plan
  expect (io.stat(files.plan) is not none) == is_saved
  saving.save(edit app, files)
  expect app.notice == :done("Saved.")
}

test "it doesn't write through a link" {
  target: Path = each("topics", "plan", "other", "new-topics.txt")
  io.save(target, "mine")
  file_details.make_symlink(target, "new-subscriptions.txt")
  expect export_of("b").starts_with("The export failed: ") and io.read_text(target) == "mine"
}

test "if the second file can't be written, the first is left as it was" {
  _ = export_of("b")
  io.remove("new-subscriptions.txt")
  io.make_folders("new-subscriptions.txt")
  expect export_of("c") == "The export failed: new-subscriptions.txt: it's a folder"
  expect has_topics_of("b") and io.list_names(".").size == 2
}

test "whatever fails, each file is whole, and Exported is only said once both are new" {
  _ = export_of("b")
  always(
    () => ["b", "c"].any(one => has_topics_of(one))
      and ["b", "c"].any(one => has_subscriptions_of(one)),
    () => {
      simulate(() => sim.with_crashes(() => Log.line("{export_of("c")}")))
      Disk.restart(Sim.below(9))
    },
  )

  if Log.lines.any(line => line.contains("Exported")) { expect has_lists_of("c") }
}

test "an export gives up if another editor is stuck in its own, and can be tried again" {
  tasks.all(
    () => {
      _ = tasks.sleep(1s)
      start = Clock.monotonic()
      expect export_of("b").starts_with("The export failed: ")
      expect Clock.monotonic() - start < 10s
    },
    () => {
      _lock = io.lock("./")
      _ = tasks.sleep(1h)
    },
  )

  expect Fs.files.is_empty()
  expect export_of("b") == exported and has_lists_of("b")
}
