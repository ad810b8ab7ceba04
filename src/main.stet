// outliner FILE [--export]
//
// Edits the outline in FILE on the terminal, and saves it there as it changes.
import cli
import cores
import file_changes { Snapshot }
import io
import screen_io { ScreenIo }
import tasks
import terminal
import extra/term_ui as ui
import extra/tui { Event }
import ./app { App }
import ./export
import ./message
import ./outline { Outline, root }
import ./saved
import ./storage { Stored }
import ./tally { Tally }
import ./view

// A keyboard outliner in which an item can appear in several places. FILE is made if it's missing.
data Options {
  file: cli.File,
  export: Bool,  // print the outline as indented text, and exit
}

Options is cli.Cli { file as "FILE" }

// **No file is ever overwritten or removed, except by a save that checks it first.**
claim never uses files except [
  files.read,
  Snapshot.replace_if_unchanged,
  io.save_new,
  io.save_new_private,
]

claim never uses Snapshot.replace_if_unchanged except [Stored.save]

// **Apart from the outline's own file and an export, every new file is private.**
claim never uses io.save_new except [storage.save_export]

// **The editor reads a file only once it has seen that it isn't a pipe or a device.**
claim never uses file_changes.snapshot except [storage.read_ordinary_file]

// The editor has only one way to export, which saves first.
claim never uses export.text_of except [export_if_wanted, print_export]

// How long the program has to finish after a signal such as SIGTERM.
const time_to_stop = 5s
const save_delay = 500ms

// A key sets `save_by`, and a save that succeeds clears it. It takes two clocks to keep to that. If
// the keys stop, only a timer can wake the program. But while keys are waiting, the event loop
// fires no timer, so each key checks the deadline too.
type State { app: App, tally: Tally, stored: Stored, save_by: MonotonicTime? = none }

fn save_on_timer(path: Path, edit state: State) {
  if state.save_by is not none and ui.every("save", save_delay) { save_now(path, edit state) }
}

// Sees each key and passes it on. This has to come before the view, which takes the keys.
fn watch_keys(path: Path, edit state: State) {
  ui.intercept_keys(event => {
    save_if_overdue(path, edit state)
    quit_if_signaled()
    plan_save(edit state)
    save_if_suspending(path, edit state, event)
    false
  })
}

fn save_if_overdue(path: Path, edit state: State) {
  deadline = state.save_by else return
  if Clock.monotonic() < deadline { return }
  save_now(path, edit state)
  let_signals_arrive()
}

// A signal only arrives when the program waits, and the event loop doesn't wait while it has keys
// to handle. This is a wait that takes no time.
fn let_signals_arrive() { _ = tasks.sleep(0s) }

// The time that's left after a signal is for the last save, so the keys that are waiting are
// dropped.
fn quit_if_signaled() {
  if tasks.is_canceled() { ui.quit() }
}

fn plan_save(edit state: State) {
  if state.save_by is none { state.save_by = Clock.monotonic() + save_delay }
}

// Ctrl-Z suspends the program, and then neither clock would get it to save.
fn save_if_suspending(path: Path, edit state: State, event: Event) {
  if event is :key(:char('z'), :ctrl) { save_now(path, edit state) }
}

// If the save fails, the screen says so and it's tried again after the usual delay.
fn save_now(path: Path, edit state: State) {
  state.stored.save(path, state.app.history.page.outline) catch e {
    state.app.save_problem = message.not_saved(e)
    state.save_by = Clock.monotonic() + save_delay
    return
  }

  state.app.save_problem = none
  state.save_by = none
}

fn export_if_wanted(path: Path, edit state: State) {
  // **An export can be slow, so it never begins before a save of its outline has been tried.**
  claim before export.text_of(exported, _) {
    any Stored.save(_, _, tried) returned _ { tried.items == exported.items }
      or any Stored.save(_, _, tried) failed { tried.items == exported.items }
  }

  if not replace(edit state.app.wants_export, false) { return }
  save_now(path, edit state)

  // A signal stops this, which leaves time to rescue the work if the save failed.
  page = state.app.history.page
  text = cores.compute(() => export.text_of(page.outline, page.zoomed_item())) else return
  state.app.message = message.exported(storage.save_export(text)) catch e {
    message.not_exported(e)
  }
}

// Takes over the terminal, runs the view until it ends, and then puts the terminal back.
fn run_on_screen(path: Path, edit state: State) -> ui.Ending {
  // Without Alt, Esc is a key of its own however soon the next one comes.
  options = ui.Options { uses_mouse: false, uses_alt: false }
  (ending, received) = terminal.full_screen(time_to_stop, screen => with ScreenIo = screen.io() {
    ui.run(edit state, options, (edit draft, edit provider) => with ui.View = edit provider {
      watch_keys(path, edit draft)
      save_on_timer(path, edit draft)
      view.show(edit draft.app, edit draft.tally)
      export_if_wanted(path, edit draft)
    })
  })

  // If a signal stopped the program, it exits by that signal once main has returned.
  if received is some(signal) { Signals.exit_with_signal(signal) }
  ending
}

// Puts the work somewhere else, and says where.
fn report_unsaved(outline: Outline, problem: io.Error) -> u8 {
  name = storage.rescue(outline) catch _ {
    Console.print(saved.encode(outline))
    return io.report(1, "outliner: can't save, so the outline is printed above: {problem}")
  }

  io.report(1, "outliner: can't save, so the outline is in {name}: {problem}")
}

fn edit_outline(path: Path, take stored: Stored) -> u8 {
  claim never uses files except [
    io.stat,
    file_changes.snapshot,
    Snapshot.replace_if_unchanged,
    io.save_new,
    io.save_new_private,
  ]

  var state = State { app: App.new(stored.outline), tally: Tally.new(stored.outline), stored }
  code: u8 = match run_on_screen(path, edit state) {
    :quit => 0
    :interrupted => 130  // as a shell reports Ctrl-C
  } catch e {
    io.report(1, "outliner: can't use the terminal: {e}")
  }

  // The work is saved however the screen ended.
  outline = state.app.history.page.outline
  state.stored.save(path, outline) catch e { return report_unsaved(outline, e) }
  code
}

fn print_export(path: Path) -> u8 {
  outline = saved.decode(io.read(path)) catch e {
    return io.report(1, "outliner: can't open the outline: {e}")
  }

  io.write_stdout(export.text_of(outline, root)) catch e {
    return io.report(1, "outliner: can't write the text: {e}")
  }

  0
}

fn main() -> u8 {
  options = cli.read<Options>("outliner") catch e { return cli.report(e) }
  path = options.file.path()
  if options.export { return print_export(path) }
  stored = storage.load(path) catch e {
    return io.report(1, "outliner: can't open the outline: {e}")
  }

  edit_outline(path, stored)
}
