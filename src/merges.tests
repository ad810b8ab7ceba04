// Examples of merging a duplicate into the held item, by the keys and on the screen.
import ./export
import ./key_codes { ctrl_g, escape }
import ./model { sheet_of }
import ./outline { root }
import ./samples { typed_twice }
import ./tester { Tester }

fn merge_tester() -> Tester { Tester.new(typed_twice(), (80, 24)) }

// The keys that select the row with this index.
fn to_row(index: Size) -> Text { "g" + "j".repeat(index) }

test "M makes a duplicate's places mirrors of the held item" {
  var tester = merge_tester()
  expect tester.heading() == "Outline 1/8 done"
  expect tester.rows_after("{to_row(2)}m{to_row(8)}M")[6..].join(", ")
    == "▾ [ ] Garden 0/4, │ [ ] Mow the lawn, │ [ ] ◇ Buy paint, │ ▸ [ ] DIY shop 0/2, "
      + "▾ [ ] Car 0/2, │ [ ] Wash, │ [ ] ◇ Buy paint"
  expect tester.press("").text().contains("Merged “Get paint” into “Buy paint”.")
  expect tester.heading() == "Outline 1/7 done" and tester.cursor() == [1, 1]
  expect tester.lines_after("/get")[1..] == ["Nothing found."]
  tester.press(escape)
  for (parent, index) in [(2, 1), (0, 1), (1, 1)] {
    tester.press("n")
    expect tester.cursor() == [parent, index]
  }

  expect tester.rows_after(" ").filter(row => row.starts_with("▾"))
    == ["▾ [-] House 2/4", "▾ [-] Garden 1/4", "▾ [-] Car 1/2"]
  expect tester.heading() == "Outline 2/7 done"
}

test "merging two branches joins their children and keeps each fold, in one undo step" {
  var tester = merge_tester()
  before = tester.rows_after("")
  merged = tester.rows_after("{to_row(3)}m{to_row(9)}M")
  expect merged[..12].join(", ")
    == "▾ [-] House 1/5, │ [ ] Paint the hall, │ [ ] Buy paint, │ ▾ [-] ◇ Hardware store 1/3, "
      + "│ │ [ ] ◇ Brushes, │ │ [x] Bin bags, │ │ [ ] Twine, │ │ [ ] ◇ Brushes, "
      + "▾ [-] Garden 1/5, │ [ ] Mow the lawn, │ [ ] ◇ Get paint, │ ▸ [-] ◇ Hardware store 1/3"
  expect tester.heading() == "Outline 1/8 done"
  expect export.text_of(tester.outline(), root).lines()[11]
    == "  - [-] Hardware store (1/3) (mirror of line 4)"

  expect tester.rows_after("u") == before and tester.selected_title() == "DIY shop"
  expect tester.outline().items == typed_twice().items
  expect tester.press("k").text().contains("Holding “Hardware store”")
  expect tester.rows_after("U") == merged
}

test "a merge keeps the zoom, and the kept item is still held for another" {
  var tester = merge_tester()
  expect tester.rows_after("{to_row(10)}z/buy{ctrl_g}jM") == ["[ ] Wash", "[ ] ◇ Buy paint"]
  expect tester.heading() == "Outline › Car 0/2 done"
  expect tester.rows_after("kM") == ["[ ] ◇ Buy paint", "[ ] ◇ Buy paint"]
  expect tester.heading() == "Outline › Car 0/1 done"
}

test "the kept item keeps its own tick" {
  var tester = merge_tester()
  tester.press("{to_row(8)} ")
  expect tester.heading() == "Outline 2/8 done"
  expect tester.press("{to_row(2)}m{to_row(8)}M").text().count("[ ] ◇ Buy paint") == 3
  expect tester.heading() == "Outline 1/7 done"
  expect tester.press("um{to_row(2)}M").text().count("[x] ◇ Get paint") == 3
  expect tester.heading() == "Outline 2/7 done"
}

test "a task and a branch can be merged either way" {
  var tester = merge_tester()
  expect tester.rows_after("{to_row(11)}m{to_row(9)}M")[9..].join(", ")
    == "│ ▸ [ ] ◇ Wash 0/2, "
      + "▾ [ ] Car 0/3, │ ▾ [ ] ◇ Wash 0/2, │ │ [ ] Twine, │ │ [ ] ◇ Brushes, │ [ ] ◇ Get paint"
  expect tester.heading() == "Outline 1/7 done"
  expect tester.rows_after("u{to_row(3)}m{to_row(7)}M")[6..12].join(", ")
    == "▾ [-] Garden 1/4, │ ▾ [-] ◇ Hardware store 1/2, │ │ [ ] ◇ Brushes, │ │ [x] Bin bags, "
      + "│ [ ] ◇ Get paint, │ ▸ [ ] DIY shop 0/2"
  expect tester.heading() == "Outline 1/7 done"
}

test "a merge that's refused says why, and changes nothing" {
  (typed, reason) = each(
    (to_row(2), "Pick up an item first."),
    ("{to_row(8)}mG", "That's the item you're holding."),
    ("{to_row(11)}x{to_row(2)}", "A row is marked ✂."),
    ("{to_row(11)}x{to_row(10)}fg", "A row is marked ✂."),
    ("{to_row(2)}mGz", "There's no item here yet."),
    ("m{to_row(4)}", "That would put an item inside itself."),
    ("{to_row(4)}m{to_row(6)}", "That would put an item inside itself."),
  )
  var tester = merge_tester()
  shown = tester.rows_after(typed)
  before = sheet_of(tester.state.history.page)
  expect tester.press("M").text().contains(reason)
  expect tester.rows_after("") == shown and sheet_of(tester.state.history.page) == before
  expect tester.press("u").text().contains("nothing to undo")
}

test "a merge brings back a kept item that was removed" {
  var tester = merge_tester()
  expect tester.rows_after("{to_row(2)}{each("m", "x")}d{to_row(7)}M").join(", ")
    == "▾ [-] House 1/3, │ [ ] Paint the hall, │ ▾ [-] Hardware store 1/2, │ │ [ ] ◇ Brushes, "
      + "│ │ [x] Bin bags, ▾ [ ] Garden 0/4, │ [ ] Mow the lawn, │ [ ] ◇ Buy paint, "
      + "│ ▸ [ ] DIY shop 0/2, ▾ [ ] Car 0/2, │ [ ] Wash, │ [ ] ◇ Buy paint"
  expect tester.heading() == "Outline 1/7 done"
}

test "a marked row that was removed with its branch can be the kept item" {
  var tester = merge_tester()
  expect tester.rows_after("{to_row(2)}xgdGM").last() == "│ [ ] ◇ Buy paint"
  expect tester.press("k").text().contains("Holding “Buy paint”")
}

test "a removed branch can't be kept in place of an item that it holds" {
  var tester = merge_tester()
  expect tester.press("{to_row(6)}mdGM").text().contains("That would put an item inside itself.")
}
