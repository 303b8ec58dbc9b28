import file_details
import io
import sim
import system { FakeDisk, FakeLog }
import tasks
import ./helpers/sample_home { home_plan, move }

fn old_plan() -> List<u8> { plan_file.encode(home_plan()).into_bytes() }

fn disk_with_old_plan() -> FakeDisk {
  var disk = FakeDisk.new()
  disk.files["plan"] = old_plan()
  disk
}

with Fs, Disk, FileInfo, FileControl = disk_with_old_plan(), Log = FakeLog.new()

test "whatever fails, the file is the old plan or the new one, and Saved is only said of the new" {
  step = move("home", "house")
  new_plan = plan_file.encode(home_plan([step])).into_bytes()

  always(
    () => Fs.files["plan"] == old_plan() or Fs.files["plan"] == new_plan,
    () => {
      simulate(() => sim.with_crashes(() => {
        var app = App.resume(home_plan(), old_plan())
        app.make_move(step)
        save(edit app, sample_home.files())
        expect app.is_unsaved() == (app.notice != :done("Saved."))
        if not app.is_unsaved() { Log.line("told saved") }
      }))

      Disk.restart(Sim.below(9))
    },
  )

  if Log.lines.any(line => line.contains("told saved")) { expect Fs.files["plan"] == new_plan }
}

test "a save that seemed to fail may have happened, so an undo doesn't make the plan saved" {
  var app = App.resume(home_plan(), old_plan())
  app.make_move(move("home", "house"))
  Fs.failing_changes = [each(0..8)]
  save(edit app, sample_home.files())
  app.undo()
  expect app.is_unsaved() or Fs.files["plan"] == old_plan()
}

test "a save leaves an input alone, even if the plan's path has become a link to it" {
  var app = App.resume(home_plan(), old_plan())
  input: Path = each("topics", "subscriptions")
  io.save(input, "a/b")
  io.remove("plan")
  file_details.make_symlink(input, "plan")

  save(edit app, sample_home.files())
  app.allow_overwrite()
  save(edit app, sample_home.files())
  expect io.read_text(input) == "a/b" and app.is_unsaved()
  expect app.notice == :problem("Not saved: the plan's file is now one of the inputs")
}

test "a save gives up if another editor is stuck in its own, and can be tried again" {
  var app = App.resume(home_plan(), old_plan())
  app.make_move(move("home", "house"))
  tasks.all(
    () => {
      _ = tasks.sleep(1s)
      start = Clock.monotonic()
      save(edit app, sample_home.files())
      expect Clock.monotonic() - start < 10s
    },
    () => io.update("plan", _ => {
      _ = tasks.sleep(1h)
      old_plan()
    }),
  )

  expect app.is_unsaved() and app.notice is :problem(_) and Fs.files["plan"] == old_plan()
  save(edit app, sample_home.files())
  expect not app.is_unsaved() and Fs.files["plan"] == plan_file.encode(app.plan).bytes
}
