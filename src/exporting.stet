// Writes the new lists beside the plan's file.
import file_changes
import file_details
import io
import ./app { App }
import ./new_lists
import ./plans { Plan }
import ./user_files { Files, longest_wait }

const topics_name: Literal = "new-topics.txt"
const subscriptions_name: Literal = "new-subscriptions.txt"

type InUse { name: Text, role: Text }

pub fn export(edit app: App, files: Files) {
  claim identical(app.plan, (old app).plan) and app.is_unsaved() == (old app).is_unsaved()
  claim (app.notice is :done(_)) == (write_lists returned _)
  claim never uses files except [write_lists]

  write_lists(app.plan, files) catch e {
    reason = match e {
      InUse(file) => "{file.name} is {file.role}, so it's left alone"
      io.Error(problem) => "{problem.unquoted()}"
    }

    app.notice = :problem("The export failed: {reason}")
    return
  }

  app.notice = :done("Exported {topics_name} and {subscriptions_name}.")
}

// Neither file is put in place until both are written, and the lock keeps two editors from each
// leaving one of theirs. A Folder follows no link.
fn write_lists(plan: Plan, files: Files) {
  claim never uses files except [
    files.read,
    io.Folder.open_to_edit,
    io.Folder.lock,
    file_changes.save_many,
    file_changes.SaveBatch.stage,
  ]
  claim before io.Folder.open_to_edit(path) { path == files.folder }
  claim before file_changes.SaveBatch.stage(_, _, name, _, _) {
    name == topics_name or name == subscriptions_name
  }

  (topics, subscriptions) = (new_lists.topics_text(plan), new_lists.subscriptions_text(plan))
  folder = io.Folder.open_to_edit(files.folder)
  _lock = folder.lock(wait: longest_wait)
  file_changes.save_many((edit batch) => {
    stage(edit batch, folder, topics_name, topics, files)
    stage(edit batch, folder, subscriptions_name, subscriptions, files)
  })
}

fn stage(
  edit batch: file_changes.SaveBatch,
  folder: io.Folder,
  name: Literal,
  text: Str,
  files: Files,
) {
  claim before file_changes.SaveBatch.stage(_, _, staged, _, _) {
    staged == name and every kept in [files.topics, files.subscriptions, files.plan] {
      io.is_same_file(beside_plan(files, name), kept) returned false
    }
  }

  claim before file_changes.SaveBatch.stage(_, _, _, _, _) {
    last file_details.resolve_link(files.plan) returned saved_to
      and io.is_within(beside_plan(files, name), saved_to) returned false
  }

  target = beside_plan(files, name)
  if files.is_input(target) { fail InUse { name, role: "one of the inputs" } }

  // If the plan hasn't been saved yet, only the paths can be compared. A save follows links, even
  // to a file that doesn't exist.
  saved_to = file_details.resolve_link(files.plan)
  if io.is_same_file(target, files.plan) or io.is_within(target, saved_to) {
    fail InUse { name, role: "the plan's file" }
  }

  batch.stage(folder, name, file_changes.SaveOptions { mode: 0o666 }, add => add(text))
}

fn beside_plan(files: Files, name: Literal) -> Path { "{files.folder}/{name}" }
