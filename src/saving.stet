// Saves the plan, without replacing anything that the user hasn't seen.
import io
import ./app { App }
import ./known_file { Conflict }
import ./plan_file
import ./user_files { Files, longest_wait }

pub fn save(edit app: App, files: Files) {
  claim identical(app.plan, (old app).plan)
  claim never uses files except [files.read, io.update]
  claim before io.update(target, _, _, _) {
    target == files.plan and last Files.is_input(files, files.plan) returned false
  }

  // No key works during a save, so it never waits long for another editor's.
  claim before io.update(_, _, wait, _) { wait < 10s }

  claim before App.mark_saved(marked, written) {
    last io.update returned _ and written == plan_file.encode(marked.plan).bytes
  }

  claim if not app.is_unsaved() { io.update returned _ }

  contents = plan_file.encode(app.plan).into_bytes()

  // This was checked at the start too, but a link may have been made since.
  is_input = files.is_input(files.plan) catch e { return app.mark_save_failed("{e.unquoted()}") }
  if is_input {
    return app.mark_save_failed("the plan's file is now one of the inputs")
  }

  io.update(files.plan, wait: longest_wait, had => {
    claim if succeeds { result == contents }
    claim if succeeds and app.file.standing is :redrafted and had is some(current) {
      result == current
    }

    if had is some(current) and app.file.conflict(current, contents) is some(conflict) {
      fail conflict
    }

    copy contents
  }) catch e {
    match e {
      Conflict(conflict) => app.ask_to_overwrite(conflict)
      io.Error(problem) => app.mark_save_failed("{problem.unquoted()}")
    }

    return
  }

  app.mark_saved(contents)
}
