// The rows of the outline.
part of view

const bar_cells = 10

// Below this width there's only room for the numbers.
const min_columns_for_bars = 50

fn outline_rows(edit state: App, edit tally: Tally, columns: Size, height: Size) {
  page = state.shown_page()

  // The selected row is laid out even if there's no room to see it, since it holds the input that
  // takes a title's letters.
  shown = rows.window(page.outline, page.zoom, page.cursor, state.top, max(height, 1))
  if page.selected() is none {
    ui.text("Nothing here yet. Press Enter to add an item.", style: muted)
  }

  // Deep rows slide left, so that the selected one starts in the first third of the screen.
  first_level = max(page.zoom + 1, page.cursor.size - columns / 6)
  for route in shown {
    outline_row(edit state, edit tally, route, route.size - first_level, columns)
  }

  if shown.first() is some(first) { state.top = first }
  state.height = height
}

fn outline_row(edit state: App, edit tally: Tally, route: [Size], level: Int, columns: Size) {
  proved require rows.is_route(state.shown_page().outline, route)

  claim identical(state.shown_page(), (old state).shown_page())

  page = state.shown_page()
  link = rows.link_at(page.outline, route)
  item = page.outline.items.at(link.item)
  work = tally.progress_of(link.item)
  is_branch = not item.children.is_empty()
  is_selected = route == page.cursor
  is_cut = page.held == Held.cut(rows.place_at(page.outline, route))

  var margin = List<Run>()
  margin.reserve(5)  // the indent, the arrow and up to three marks
  margin.push(indent(level))
  margin.push(fold_arrow(is_branch, link.is_folded))
  add_marks(edit margin, work, tally.is_mirrored(link.item), is_cut)
  title = [title_run(item, work, is_selected)]
  ui.row(height: :fixed(1), () => {
    ui.styled_text(margin, wraps: false, width: :fit)
    title_or_input(edit state, title, is_selected)
    if is_branch {
      ui.styled_text(meter(work, columns), wraps: false, width: :fit)
    }
  })
}

// `level` is negative for a row that has slid off the left edge.
fn indent(level: Int) -> Run {
  Run { text: if level < 0 { "‹" } else { "│ ".repeat(level) }, style: muted }
}

fn fold_arrow(is_branch: Bool, is_folded: Bool) -> Run {
  Run { text: if not is_branch { "  " } else if is_folded { "▸ " } else { "▾ " } }
}

fn title_or_input(edit state: App, title: [Run], is_selected: Bool) {
  if is_selected and edit state.typing is some(typing) {
    _ = ui.text_input("title", edit typing.text)
  } else {
    ui.styled_text(title, wraps: false, width: :fill)
  }
}

fn meter(work: Progress, columns: Size) -> List<Run> {
  count = Run { text: " {work}" }
  if columns < min_columns_for_bars { return [count] }

  // The bar is empty only if nothing is done, and full only if everything is.
  filled = if work.done == 0 { 0 } else { max(work.done * bar_cells / work.total, 1) }
  [
    count,
    Run { text: " {"━".repeat(filled)}", style: Style { color: :green } },
    Run { text: "─".repeat(bar_cells - filled), style: muted },
  ]
}
