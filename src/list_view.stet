// The list that `/` opens.
part of view

const trail_gap = "  "

// This is laid out even if there's no room to see it, since it holds the input that takes the
// words.
fn words_line(edit state: App) {
  search = state.search else return
  var words = copy search.words
  ui.row(height: :fixed(1), gap: 1, () => {
    ui.label("{search.scope.title}:", style: Style { color: :cyan, bold: true })
    _ = ui.text_input("words", edit words)
    ui.label("{search.lines.value.size.with_commas()} found")
  })

  state.set_words(words)
}

fn list_lines(edit state: App, edit tally: Tally, columns: Size, height: Size) {
  search = state.search else return
  lines = search.lines.value
  if lines.is_empty() { ui.text("Nothing found.", style: muted) }

  // It scrolls only as far as it has to, to show the chosen line and to fill the screen.
  count = min(max(height, 1), lines.size)
  top = max(
    min(min(state.top_line, search.chosen), lines.size - count),
    search.chosen + 1 - max(count, 1),
  )
  for at in top..top + count { list_line(search, edit tally, at, columns) }
  (state.top_line, state.height) = (top, height)
}

fn list_line(search: Search, edit tally: Tally, at: Size, columns: Size) {
  require at < search.lines.value.size

  (outline, id) = (search.item_rows.outline, search.lines.value[at])
  work = tally.progress_of(id)
  var runs = List<Run>()
  add_marks(edit runs, work, tally.is_mirrored(id))
  runs.push(title_run(outline.items.at(id), work, at == search.chosen))

  // The branches get what the title leaves.
  room = columns - runs.sum(run => tui.display_width(run.text)) - trail_gap.size
  trail = branches_above(outline, search.row_of(id), room)
  if not trail.is_empty() { runs.push(Run { text: trail_gap + trail, style: muted }) }
  ui.styled_text(runs, wraps: false)
}

// Names the branches above a row, in at most `room` columns. The nearest matter most.
fn branches_above(outline: Outline, row: [Size], room: Int) -> Text {
  if room <= 0 { return "" }
  branches = rows.items_along(outline, rows.parent_of(row))

  // Each branch takes at least a column, so no more than these could be seen.
  unicode.truncate_start(trail_of(outline, branches.last_items(room + 1)), room)
}
