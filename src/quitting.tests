// Runs the view with its real saves on a fake disk, and judges it by the file and the screen.
import system { FakeDisk, FakeLog }
import ./app { App }
import ./helpers/editor { Editor }
import ./helpers/keys { ctrl_c, escape, move_to, swap_levels }
import ./helpers/sample_home { home_plan, move }
import ./helpers/texts { differs }
import ./plan_file
import ./plans { Choices }

with Fs, Disk, FileInfo, FileControl = FakeDisk.new(), Log = FakeLog.new()

test "the plan is unsaved whenever its moves aren't those that were saved" {
  var editor = Editor()
  for (keys, is_unsaved) in [
    ("", false),
    (swap_levels, true),
    ("u", false),
    ("rw", false),
    ("u", true),
  ] {
    editor.press(keys)
    expect editor.shows("unsaved") == is_unsaved
  }
}

test "switching following is a change to be saved, until it's switched back" {
  var editor = Editor()
  for (keys, is_unsaved) in [("f", true), ("u", true), ("f", false), ("fw", false), ("f", true)] {
    editor.press(keys)
    expect editor.shows("unsaved") == is_unsaved
  }
}

test "q asks before it drops unsaved moves" {
  var editor = Editor()
  editor.press(swap_levels + "qq")
  expect editor.shows("isn't saved") and not editor.session.has_quit()
  editor.press(escape + "d")
  expect not editor.shows("isn't saved") and not editor.session.has_quit()
  answer = each("w", "d")
  editor.press("q" + answer)
  expect editor.session.has_quit() and editor.app.is_unsaved() == (answer == "d")
}

// The rest of this file presses keys at random, while things happen to the plan's file.

table Key     | typed: Str {
  move_to_top | move_to("top")
  swap_levels | swap_levels
  start_move  | "m"
  show_names  | "t"
  follow      | "f"
  undo        | "u"
  redo        | "r"
  save        | "w"
  export      | "e"
  quit        | "q"
  interrupt   | ctrl_c
  discard     | "d"
  yes         | "y"
  cancel      | escape
}

// Watches an editor, and keeps its own account of what has become of the plan's file.
type Watcher {
  editor: Editor,
  // The choices that were in the file when this editor last read or changed it.
  kept: Choices,
  // Whether someone else has replaced the file since then.
  is_overwritten: Bool = false,
  // Whether the file differed from the plan at the start, and the user hasn't yet given it up.
  is_redrafted: Bool,
}

fn Watcher.start() -> Watcher {
  var app = App.new(home_plan())
  if Fs.files.get("plan") is some(contents) {
    choices = plan_file.decode_choices(contents, app.plan.topics.names)
    app = App.resume(home_plan(choices.moves).with_following(choices.is_following), contents)
  }

  Watcher {
    kept: app.plan.choices(),
    is_redrafted: Fs.files.get("plan") is some(saved) and saved != plan_file.encode(app.plan).bytes,
    editor: Editor.of(app),
  }
}

// Presses a key, and checks what came of it. If the editor quits, this starts it again.
fn Watcher.press(edit self, key: Key) {
  (screen_before, file_before) = (copy @editor.screen, copy Fs.files.get("plan"))
  was_browsing = @editor.app.mode is :browsing
  @editor.press(key.typed)

  if key == :yes and screen_before.contains(differs) {
    @is_redrafted = false
  } else if not screen_before.contains(differs) and @editor.screen.contains(differs) {
    expect @is_redrafted
  }

  if Fs.files.get("plan") != file_before {
    expect not @is_redrafted
    expect Fs.files["plan"] == plan_file.encode(@editor.app.plan).bytes
    expect if @is_overwritten {
      key == :yes and screen_before.contains("Someone else")
    } else {
      key is :save | :yes
    }

    (@kept, @is_overwritten) = (@editor.app.plan.choices(), false)
  }

  if key is :quit | :interrupt and was_browsing {
    expect @editor.session.has_quit() != screen_before.contains("unsaved")
  }

  if not @editor.session.has_quit() {
    expect @editor.app.plan.choices() == @kept or @editor.screen.contains("unsaved")
    return
  }

  has_agreed = screen_before.contains("The plan isn't saved.") and key is :discard | :interrupt
  expect @editor.app.plan.choices() == @kept or has_agreed
  self = Watcher.start()
}

// A save makes about six changes to the disk.
type ChangeCount = Int where 0 <= it <= 6

type Step =
  | press(Key)
  // These would seldom be drawn a key at a time.
  | make_move
  | save_and_press(Key)
  | quit_and_press(Key)
  // While this step is taken, the disk fails one change after so many have passed.
  | failing_save(ChangeCount, is_quitting: Bool)
  | someone_else_saves
  | restart_on_edited_plan

fn take_steps(steps: [Step]) {
  var watcher = Watcher.start()
  for at, step in steps {
    match step {
      :press(key) => watcher.press(key)
      :make_move => for key in [Key.cancel, :swap_levels] { watcher.press(key) }
      :save_and_press(next) => for key in [Key.save, next] { watcher.press(key) }
      :quit_and_press(next) => for key in [Key.quit, next] { watcher.press(key) }
      :failing_save(count, is_quitting) => {
        if is_quitting { watcher.press(:quit) }
        Fs.failing_changes = [count]
        watcher.press(:save)
        Fs.failing_changes = []
      }
      :someone_else_saves => {
        Fs.files["plan"] = plan_file.encode(home_plan([move("office", "office{at}")])).into_bytes()
        watcher.is_overwritten = true
      }
      :restart_on_edited_plan => {
        drafted = plan_file.encode(home_plan([move("home", "house")]))
        Fs.files["plan"] = drafted.replace("house/+/temp", "house/hall/temp").into_bytes()
        watcher = Watcher.start()
      }
    }
  }
}

test "whatever is pressed, and whatever befalls the file, no move is dropped without asking" (
  steps: [Step; 20],
) {
  set_time_limit(120s)
  take_steps(steps)
}

test "any two keys after a save that may have failed drop no move without asking" {
  set_time_limit(120s)

  // A first save fails before it has made the file at 0, and after it at 4.
  take_steps([
    :make_move,
    :failing_save(each(0, 4), is_quitting: false),
    :press(each(Key.all)),
    :press(each(Key.all)),
  ])
}

test "wherever a save fails, going back and quitting drops no move without asking" {
  take_steps([
    :make_move,
    :press(each(Key.cancel, Key.save)),
    :press(:move_to_top),
    :failing_save(each(0..=6), is_quitting: false),
    :press(:undo),
    :press(each(Key.cancel, Key.undo)),
    :press(each(Key.quit, Key.interrupt)),
  ])
}

test "no three keys replace a redrafted plan without a yes" {
  set_time_limit(120s)
  keys = [Key.save, :quit, :interrupt, :yes, :cancel, :undo, :export]
  take_steps([:restart_on_edited_plan, :press(each(keys)), :press(each(keys)), :press(each(keys))])
}
