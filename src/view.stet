// The screen: a heading, the rows of the outline, a status line and a line of hints. While a list
// is open, it takes the place of the rows and the status line.
part outline_view, list_view

import unicode
import extra/term_ui as ui
import extra/tui { Run, Style }
import ./app { App }
import ./keys
import ./message
import ./outline { Id, Item, Outline, root }
import ./page { Held, Page }
import ./progress { Progress }
import ./rows
import ./search { Search }
import ./tally { Tally }

const muted = Style { dim: true }
const mirror_style = Style { color: :magenta }
const cut_style = Style { color: :yellow }

pub fn show(edit state: App, edit tally: Tally) {
  // While the help is open, only its dialog gets all of the input, so it listens there.
  if not state.is_showing_help { keys.listen(edit state) }
  if state.has_quit { ui.quit() }
  tally.follow(state.shown_page().outline)

  ui.column(padding: (1, 0), () => {
    heading(state.shown_page(), edit tally)
    ui.separator()
    if state.search is none {
      ui.with_size((columns, height) => outline_rows(edit state, edit tally, columns, height))
    } else {
      words_line(edit state)
      ui.with_size((columns, height) => list_lines(edit state, edit tally, columns, height))
    }

    if state.save_problem is some(problem) {
      ui.text(problem, style: Style { color: :red, bold: true })
    }

    if state.search is none { status_line(state, tally) }
    ui.label(keys.hints(state), style: muted)
  })

  if state.is_showing_help { help_dialog(edit state) }
}

fn status_line(state: App, tally: Tally) {
  if not state.message.is_empty() {
    return ui.with_size(height: :fixed(1), (columns, _) => {
      ui.label(message.fit(state.message, columns), style: Style { color: :yellow })
    })
  }

  page = state.shown_page()
  ui.row(gap: 2, () => {
    ui.label(other_places(page, tally), style: mirror_style, width: :fill)
    if message.held(page) is some(held) { ui.label(held, width: :at_most(30)) }
  })
}

fn other_places(page: Page, tally: Tally) -> Text {
  id = page.selected() else return ""
  here = rows.place_at(page.outline, page.cursor)
  others = tally.places_of(id).filter(place => place != here)
  if others.is_empty() { "" } else { message.also_in(page.outline, others) }
}

fn help_dialog(edit state: App) {
  lines = keys.bindings.map(binding => help_line(binding))
    + [[Run { text: "In the list that / opens", style: Style { bold: true } }]]
    + keys.list_bindings.map(binding => help_line(binding))
  half = lines.size.ceil_div(2)
  ui.dialog("help", "Keys (Esc closes this)", width: :fixed(76), () => {
    ui.row(gap: 2, () => {
      help_column(lines[..half])
      help_column(lines[half..])
    })

    keys.listen(edit state)
  })
}

fn help_line(binding: keys.Binding) -> List<Run> {
  [
    Run { text: binding.keys.pad_end(12), style: Style { color: :cyan } },
    Run { text: binding.help },
  ]
}

fn help_column(lines: [List<Run>]) {
  ui.column(width: :fill, () => for line in lines { ui.styled_text(line, wraps: false) })
}

fn heading(page: Page, edit tally: Tally) {
  branches = rows.items_along(page.outline, page.zoomed_route())
  trail = if branches.is_empty() {
    "Outline"
  } else {
    "Outline › {trail_of(page.outline, branches)}"
  }

  work = tally.progress_of(branches.last() else root)
  ui.row(gap: 1, () => {
    // If the trail is too long, its end matters most.
    ui.with_size(height: :fixed(1), (columns, _) => {
      hidden = max(tui.display_width(trail) - columns, 0)
      ui.label(trail, style: Style { bold: true }, first_column: hidden)
    })

    ui.label("{work} done", style: Style { bold: true })
  })
}

// Names branches that are each inside the one before.
fn trail_of(outline: Outline, branches: [Id]) -> Text {
  var trail = ""
  for at, id in branches {
    if at > 0 { trail.add(" › ") }
    trail.add(outline.items.at(id).title)
  }

  trail
}

// These go before an item's title, in a row of the outline or a line of a list.
fn add_marks(edit runs: List<Run>, work: Progress, is_mirrored: Bool, is_cut: Bool = false) {
  runs.push(checkbox(work))
  if is_cut { runs.push(Run { text: "✂ ", style: cut_style }) }
  if is_mirrored { runs.push(Run { text: "◇ ", style: mirror_style }) }
}

fn title_run(item: Item, work: Progress, is_selected: Bool) -> Run {
  is_branch = not item.children.is_empty()
  style = Style { bold: is_branch, dim: work.is_complete(), reverse: is_selected }
  Run { text: item.title, style }
}

fn checkbox(work: Progress) -> Run {
  Run {
    text: "{work.checkbox()} ",
    style: Style { color: if work.done > 0 { :green } else { :usual } },
  }
}
