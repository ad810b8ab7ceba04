// The screen: a heading, the rows of the outline, a status line and a line of hints. While a list
// is open, it takes the place of the rows and the status line.
part list_view

import unicode
import extra/term_ui as ui
import extra/tui { Run, Style }
import ./app { App }
import ./keys
import ./message
import ./outline { Id, Item, Outline, root }
import ./page { Held, Page }
import ./progress { Progress }
import ./rows
import ./search { Search }
import ./tally { Tally }

const muted = Style { dim: true }
const mirror_style = Style { color: :magenta }
const cut_style = Style { color: :yellow }
const bar_cells = 10

// Below this width there's only room for the numbers.
const min_columns_for_bars = 50

pub fn show(edit state: App, edit tally: Tally) {
  // While the help is open, only its dialog gets all of the input, so it listens there.
  if not state.is_showing_help { keys.listen(edit state) }
  if state.has_quit { ui.quit() }
  tally.follow(state.shown_page().outline)

  ui.column(padding: (1, 0), () => {
    heading(state.shown_page(), edit tally)
    ui.separator()
    if state.search is none {
      ui.with_size((columns, height) => outline_rows(edit state, edit tally, columns, height))
    } else {
      words_line(edit state)
      ui.with_size((columns, height) => list_lines(edit state, edit tally, columns, height))
    }

    if state.save_problem is some(problem) {
      ui.text(problem, style: Style { color: :red, bold: true })
    }

    if state.search is none { status_line(state, tally) }
    ui.label(keys.hints(state), style: muted)
  })

  if state.is_showing_help { help_dialog(edit state) }
}

fn status_line(state: App, tally: Tally) {
  if not state.message.is_empty() {
    return ui.with_size(height: :fixed(1), (columns, _) => {
      ui.label(message.fit(state.message, columns), style: Style { color: :yellow })
    })
  }

  page = state.shown_page()
  ui.row(gap: 2, () => {
    ui.label(other_places(page, tally), style: mirror_style, width: :fill)
    if message.held(page) is some(held) { ui.label(held, width: :at_most(30)) }
  })
}

fn other_places(page: Page, tally: Tally) -> Text {
  id = page.selected() else return ""
  here = rows.place_at(page.outline, page.cursor)
  others = tally.places_of(id).filter(place => place != here)
  if others.is_empty() { "" } else { message.also_in(page.outline, others) }
}

fn help_dialog(edit state: App) {
  lines = keys.bindings.map(binding => help_line(binding))
    + [[Run { text: "In the list that / opens", style: Style { bold: true } }]]
    + keys.list_bindings.map(binding => help_line(binding))
  half = lines.size.ceil_div(2)
  ui.dialog("help", "Keys (Esc closes this)", width: :fixed(76), () => {
    ui.row(gap: 2, () => {
      help_column(lines[..half])
      help_column(lines[half..])
    })

    keys.listen(edit state)
  })
}

fn help_line(binding: keys.Binding) -> List<Run> {
  [
    Run { text: binding.keys.pad_end(12), style: Style { color: :cyan } },
    Run { text: binding.help },
  ]
}

fn help_column(lines: [List<Run>]) {
  ui.column(width: :fill, () => for line in lines { ui.styled_text(line, wraps: false) })
}

fn heading(page: Page, edit tally: Tally) {
  trail = trail_of(page.outline, [root] + rows.items_along(page.outline, page.zoomed_route()))
  ui.row(gap: 1, () => {
    // If the trail is too long, its end matters most.
    ui.with_size(height: :fixed(1), (columns, _) => {
      hidden = max(tui.display_width(trail) - columns, 0)
      ui.label(trail, style: Style { bold: true }, first_column: hidden)
    })

    ui.label("{tally.progress_of(page.zoomed_item())} done", style: Style { bold: true })
  })
}

// Names branches that are each inside the one before.
fn trail_of(outline: Outline, branches: [Id]) -> Text {
  branches
    .map(id => if id == root { "Outline" } else { outline.items.at(id).title[..] })
    .join(" › ")
}

fn outline_rows(edit state: App, edit tally: Tally, columns: Size, height: Size) {
  page = state.shown_page()

  // The selected row is laid out even if there's no room to see it, since it holds the input that
  // takes a title's letters.
  shown = rows.window(page.outline, page.zoom, page.cursor, state.top, max(height, 1))
  if page.selected() is none {
    ui.text("Nothing here yet. Press Enter to add an item.", style: muted)
  }

  // Deep rows slide left, so that the selected one starts in the first third of the screen.
  first_level = max(page.zoom + 1, page.cursor.size - columns / 6)
  for route in shown {
    outline_row(edit state, edit tally, route, route.size - first_level, columns)
  }

  if shown.first() is some(first) { state.top = first }
  state.height = height
}

// `level` is negative for a row that has slid off the left edge.
fn outline_row(edit state: App, edit tally: Tally, route: [Size], level: Int, columns: Size) {
  proved require rows.is_route(state.shown_page().outline, route)

  claim identical(state.shown_page(), (old state).shown_page())

  page = state.shown_page()
  link = rows.link_at(page.outline, route)
  item = page.outline.items.at(link.item)
  work = tally.progress_of(link.item)
  is_branch = not item.children.is_empty()
  is_selected = route == page.cursor
  arrow = if not is_branch { " " } else if link.is_folded { "▸" } else { "▾" }
  style = title_style(item, work, is_selected)
  var margin: List<Run> = [
    Run { text: if level < 0 { "‹" } else { "│ ".repeat(level) }, style: muted },
    Run { text: "{arrow} " },
    checkbox(work),
  ]

  if page.held == Held.cut(rows.place_at(page.outline, route)) {
    margin.push(Run { text: "✂ ", style: cut_style })
  }

  if tally.is_mirrored(link.item) { margin.push(mirror_mark()) }

  title = copy item.title
  ui.row(height: :fixed(1), () => {
    ui.styled_text(margin, wraps: false, width: :fit)
    if is_selected and edit state.typing is some(typing) {
      _ = ui.text_input("title", edit typing.text)
    } else {
      ui.styled_text([Run { text: title, style }], wraps: false, width: :fill)
    }

    if is_branch {
      ui.styled_text(meter(work, columns), wraps: false, width: :fit)
    }
  })
}

fn title_style(item: Item, work: Progress, is_selected: Bool) -> Style {
  Style { bold: not item.children.is_empty(), dim: work.is_complete(), reverse: is_selected }
}

fn checkbox(work: Progress) -> Run {
  Run {
    text: "{work.checkbox()} ",
    style: Style { color: if work.done > 0 { :green } else { :usual } },
  }
}

fn mirror_mark() -> Run { Run { text: "◇ ", style: mirror_style } }

fn meter(work: Progress, columns: Size) -> List<Run> {
  count = Run { text: " {work}" }
  if columns < min_columns_for_bars { return [count] }

  // The bar is empty only if nothing is done, and full only if everything is.
  filled = if work.done == 0 { 0 } else { max(work.done * bar_cells / work.total, 1) }
  [
    count,
    Run { text: " {"━".repeat(filled)}", style: Style { color: :green } },
    Run { text: "─".repeat(bar_cells - filled), style: muted },
  ]
}
