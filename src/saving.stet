// Saves the plan, without replacing anything that the user hasn't seen.
import io
import ./app { App }
import ./plan_file

type ChangedOnDisk { contents: List<u8> }

pub fn save(edit app: App, path: Path) {
  claim identical(app.plan, (old app).plan)
  claim before io.update(target, _, _, _) { target == path }
  claim before App.mark_saved(marked, written) {
    last io.update returned _ and written == plan_file.encode(marked.plan).bytes
  }

  claim if not app.is_unsaved() { io.update returned _ }

  contents = plan_file.encode(app.plan).into_bytes()
  io.update(path, had => {
    claim if succeeds { result == contents }

    // A save that seemed to fail may have left these same contents.
    if had is some(current) and current != app.file_contents.value and current != contents {
      fail ChangedOnDisk { contents: copy current }
    }

    copy contents
  }) catch e {
    match e {
      ChangedOnDisk(changed) => app.ask_to_overwrite(changed.contents)
      io.Error(problem) => app.mark_save_failed("{problem.unquoted()}")
    }

    return
  }

  app.mark_saved(contents)
}
