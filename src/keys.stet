// What each key does, in the outline, a list, a title and the help.
import extra/term_ui as ui
import extra/tui { Event, Keystroke }
import ./app { Action, App }

pub data Binding { keys: Text, action: Action, help: Text }

// The help is made from these two tables.
pub const bindings: List<Binding> = [
  Binding { keys: "up k", action: :go(:up), help: "previous row" },
  Binding { keys: "down j", action: :go(:down), help: "next row" },
  Binding { keys: "left h", action: :go(:left), help: "fold, or go to parent" },
  Binding { keys: "right l", action: :go(:right), help: "unfold, or go inside" },
  Binding { keys: "home g", action: :go(:first), help: "first row" },
  Binding { keys: "end G", action: :go(:last), help: "last row" },
  Binding { keys: "pageup", action: :page_up, help: "a screen up" },
  Binding { keys: "pagedown", action: :page_down, help: "a screen down" },
  Binding { keys: "/", action: :find, help: "find, or list to-dos" },
  Binding { keys: "n", action: :next_place, help: "the item's next place" },
  Binding { keys: "f", action: :go(:toggle_fold), help: "fold or unfold" },
  Binding { keys: "z", action: :go(:zoom_in), help: "zoom in" },
  Binding { keys: "Z esc", action: :go(:zoom_out), help: "zoom out" },
  Binding { keys: "enter o", action: :type_new(:below), help: "add below" },
  Binding { keys: "O", action: :type_new(:above), help: "add above" },
  Binding { keys: "a", action: :type_new(:inside), help: "add inside" },
  Binding { keys: "e", action: :type_title, help: "edit the title" },
  Binding { keys: "space", action: :change(:toggle_done), help: "tick or untick" },
  Binding { keys: "tab", action: :change(:indent), help: "indent" },
  Binding { keys: "shift+tab", action: :change(:outdent), help: "outdent" },
  Binding { keys: "K alt+up", action: :change(:move_up), help: "move up" },
  Binding { keys: "J alt+down", action: :change(:move_down), help: "move down" },
  Binding { keys: "m", action: :hold, help: "pick up, to mirror" },
  Binding { keys: "x", action: :cut, help: "cut, to move" },
  Binding { keys: "p", action: :change(:put_held(:below)), help: "put it below" },
  Binding { keys: "P", action: :change(:put_held(:above)), help: "put it above" },
  Binding { keys: "i", action: :change(:put_held(:inside)), help: "put it inside" },
  Binding { keys: "M", action: :change(:merge), help: "merge into what's held" },
  Binding { keys: "d delete", action: :change(:remove), help: "remove from here" },
  Binding { keys: "u", action: :undo, help: "undo" },
  Binding { keys: "U ctrl+r", action: :redo, help: "redo" },
  Binding { keys: "E", action: :export, help: "export as text" },
  Binding { keys: "?", action: :show_help, help: "these keys" },
  Binding { keys: "q", action: :quit, help: "quit" },
]

// Every other key goes to the line for typing words.
pub const list_bindings: List<Binding> = [
  Binding { keys: "up", action: :in_list(:up), help: "previous line" },
  Binding { keys: "down", action: :in_list(:down), help: "next line" },
  Binding { keys: "pageup", action: :in_list(:page_up), help: "a screen up" },
  Binding { keys: "pagedown", action: :in_list(:page_down), help: "a screen down" },
  Binding { keys: "tab", action: :in_list(:switch), help: "Everything or To do" },
  Binding { keys: "enter", action: :in_list(:jump), help: "go to the item" },
  Binding { keys: "ctrl+g", action: :in_list(:hold), help: "pick the item up" },
  Binding { keys: "ctrl+t", action: :in_list(:tick), help: "tick or untick it" },
  Binding { keys: "esc", action: :in_list(:close), help: "close the list" },
]

// Takes the keys for whatever is open. The rest go on to the input for a title or a list's words,
// or to the event loop.
pub fn listen(edit state: App) {
  ui.intercept_keys(event => handle(edit state, event))

  // Esc with keys such as `]1` right behind it is read as a terminal's reply, which isn't a key and
  // so can't be intercepted. This program asks the terminal nothing, so the Esc still counts.
  ui.on_event(event => is_reply(event) and handle(edit state, :key(:escape, :plain)))
}

fn is_reply(event: Event) -> Bool { event is :unknown([0x1b, 'P' | ']' | '_', ..]) }

// This and the next three return whether they took the key.
fn handle(edit state: App, event: Event) -> Bool {
  if state.is_showing_help { return handle_in_help(edit state, event) }
  if state.typing is not none { return handle_in_title(edit state, event) }
  if state.search is not none { return handle_among(list_bindings, edit state, event) }
  handle_among(bindings, edit state, event)
}

fn handle_in_help(edit state: App, event: Event) -> Bool {
  if event is not :key(:escape | :char('?' | 'q'), :plain) { return false }
  state.is_showing_help = false
  true
}

fn handle_in_title(edit state: App, event: Event) -> Bool {
  match event {
    :key(:enter, :plain) => state.finish_typing()
    :key(:escape, :plain) => state.cancel_typing()
    :key(:tab, :plain) => state.act(:change(:indent))
    :key(:tab, :shift) => state.act(:change(:outdent))
    else => return false
  }

  true
}

fn handle_among(among: [Binding], edit state: App, event: Event) -> Bool {
  stroke = Keystroke.from_event(event) else return false
  state.act(action_for(among, stroke) else return false)
  true
}

fn action_for(among: [Binding], stroke: Keystroke) -> Action? {
  among.first_where(
    binding => binding.keys.words().any(name => Keystroke.read(name) == stroke)
  )?.action
}

// The screen's last line.
pub fn hints(state: App) -> Str {
  if state.typing is not none {
    return "enter keep · tab indent · shift+tab outdent · esc cancel"
  }

  if state.search is not none {
    return "tab other list · enter go · ctrl+g pick up · ctrl+t tick · esc close"
  }

  "? keys · / find · n next · enter add · space tick · m mirror · u undo · q quit"
}
