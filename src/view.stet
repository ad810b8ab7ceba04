// The screen: a heading, the rows of the outline, a status line and a line of hints.
import extra/term_ui as ui
import extra/tui { Event, Keystroke, Run, Style }
import ./app { App }
import ./keys
import ./outline { root }
import ./page { Page }
import ./progress { Progress }
import ./rows

const muted = Style { dim: true }
const bar_cells = 10

// Below this width there's only room for the numbers.
const min_columns_for_bars = 50

pub fn show(edit state: App) {
  ui.intercept_keys(event => handle_key(edit state, event))
  if state.has_quit { ui.quit() }

  ui.column(padding: (1, 0), () => {
    heading(state.shown_page())
    ui.separator()
    ui.with_size((columns, height) => outline_rows(edit state, columns, height))
    if state.save_problem is some(problem) {
      ui.text("Not saved. {problem}", style: Style { color: :red, bold: true })
    }

    ui.label(state.message, style: Style { color: :yellow })
    ui.label(hints(state), style: muted)
  })
}

// Returns false to leave the key to the title's input, or to the event loop.
fn handle_key(edit state: App, event: Event) -> Bool {
  if state.typing is none {
    stroke = Keystroke.from_event(event) else return false
    state.act(keys.action_for(stroke) else return false)
    return true
  }

  match event {
    :key(:enter, :plain) => state.finish_typing()
    :key(:escape, :plain) => state.cancel_typing()
    :key(:tab, :plain) => state.act(:change(:indent))
    :key(:tab, :shift) => state.act(:change(:outdent))
    else => return false
  }

  true
}

fn hints(state: App) -> Str {
  if state.typing is not none {
    return "enter keep · tab indent · shift+tab outdent · esc cancel"
  }

  "enter add · space tick · tab indent · m mirror · z zoom · u undo · q quit"
}

fn heading(page: Page) {
  var id = root, trail = "Outline"
  for index in page.zoomed_route() {
    id = page.outline.items[id].children[index].item
    trail.add(" › {page.outline.items[id].title}")
  }

  ui.row(gap: 1, () => {
    // If the trail is too long, its end matters most.
    ui.with_size(height: :fixed(1), (columns, _) => {
      hidden = max(tui.display_width(trail) - columns, 0)
      ui.label(trail, style: Style { bold: true }, first_column: hidden)
    })

    ui.label("{progress.of(page.outline, id)} done", style: Style { bold: true })
  })
}

fn outline_rows(edit state: App, columns: Size, height: Size) {
  page = state.shown_page()
  shown = rows.window(page.outline, page.zoom, page.cursor, state.top, height)
  if page.selected() is none {
    ui.text("Nothing here yet. Press Enter to add an item.", style: muted)
  }

  // Deep rows slide left, so that the selected one starts in the first third of the screen.
  first_level = max(page.zoom + 1, page.cursor.size - columns / 6)
  for route in shown {
    outline_row(edit state, route, route.size - first_level, columns)
  }

  if shown.first() is some(first) { state.top = first }
  state.height = height
}

// `level` is negative for a row that has slid off the left edge.
fn outline_row(edit state: App, route: [Size], level: Int, columns: Size) {
  page = state.shown_page()
  link = rows.link_at(page.outline, route)
  item = page.outline.items[link.item]
  work = progress.of(page.outline, link.item)
  is_branch = not item.children.is_empty()
  is_selected = route == page.cursor
  arrow = if not is_branch { " " } else if link.is_folded { "▸" } else { "▾" }
  style = Style { bold: is_branch, dim: work.is_complete(), reverse: is_selected }
  margin = [
    Run { text: if level < 0 { "‹" } else { "│ ".repeat(level) }, style: muted },
    Run { text: "{arrow} " },
    Run {
      text: "{work.checkbox()} ",
      style: Style { color: if work.done > 0 { :green } else { :usual } },
    },
  ]

  title = copy item.title
  ui.row(height: :fixed(1), () => {
    ui.styled_text(margin, wraps: false, width: :fit)
    if is_selected and edit state.typing is some(typing) {
      _ = ui.text_input("title", edit typing.text)
    } else {
      ui.styled_text([Run { text: title, style }], wraps: false, width: :fill)
    }

    if is_branch {
      ui.styled_text(meter(work, columns), wraps: false, width: :fit)
    }
  })
}

fn meter(work: Progress, columns: Size) -> List<Run> {
  count = Run { text: " {work}" }
  if columns < min_columns_for_bars { return [count] }

  // The bar is empty only if nothing is done, and full only if everything is.
  filled = if work.done == 0 { 0 } else { max(work.done * bar_cells / work.total, 1) }
  [
    count,
    Run { text: " {"━".repeat(filled)}", style: Style { color: :green } },
    Run { text: "─".repeat(bar_cells - filled), style: muted },
  ]
}
