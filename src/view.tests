import sim
import ./export
import ./key_codes {
  alt_down, alt_up, backspace, ctrl_g, ctrl_r, ctrl_t, ctrl_u, delete, down, end, escape, home,
  left, page_down, page_up, pasted, right, shift_tab, up,
}
import ./outline { Outline, root }
import ./samples {
  Few, add, hall_of_mirrors, house_and_garden, id_of, mirror, nested, projects, side_by_side,
  tangle, three_projects, typed_twice,
}
import ./tester { Columns, Lines, Tester }

test "a nested list is typed in one go" {
  var tester = Tester.new(Outline.new())
  expect tester.rows_after("") == ["Nothing here yet. Press Enter to add an item."]
  expect tester.rows_after("\rHouse\r\tPaint\rSw{shift_tab}eep\r\r")
    == ["▾ [ ] House 0/1", "│ [ ] Paint", "[ ] Sweep"]
}

test "Esc or a blank title leaves the outline as it was" {
  var tester = Tester.new(projects())
  tester.press(each("oquit\t{escape}", "a  \r", "exyz{escape}", "e{ctrl_u}\r"))
  expect tester.outline().items == projects().items
  expect tester.state.typing is none and not tester.session.has_quit()
}

test "a title is edited in place, and changes in its mirrors" {
  var tester = Tester.new(projects())
  expect tester.press("jjjje x2\r").text().count("Bags x2") == 3
}

test "a zoom shows its trail and its own total" {
  var tester = Tester.new(projects())
  tester.press("jjz ")
  expect tester.heading() == "Outline › House › Errands 1/2 done"
}

test "the selected row stays in view, however far down or deep it is" {
  var tester = Tester.new(hall_of_mirrors(100))
  tester.press(page_down)
  expect tester.selected_title() == "Level 13"
  tester.press("G")
  expect tester.selected_title() == "Level 100"
  tester.press("g{page_down}{page_down}{page_up}")
  expect tester.selected_title() == "Level 13"
}

test "a screen of any size can be drawn" (columns: u8, height: u8) {
  var tester = Tester.new(projects(), (Int(columns), Int(height)))
  tester.press("jzjaA long title")
}

test "a title that's typed in a short window is kept" {
  var tester = Tester.new(Outline.new(), (80, each(4, 5)))
  tester.press("\rMilk\r\rq")
  expect tester.session.has_quit()
  expect export.text_of(tester.outline(), root) == "- [ ] Milk\n"
}

test "undo puts a removed appearance back in its place, with its fold and the cursor" {
  var tester = Tester.new(projects())
  before = tester.rows_after("jjf")
  expect tester.rows_after("dGz") != before
  expect tester.rows_after("u") == before
  expect tester.selected_title() == "Errands"
}

test "a new item, its title and its indent are one step" {
  var tester = Tester.new(projects())
  added = tester.rows_after("o\tTape\r\r")
  tester.press("u")
  expect tester.outline().items == projects().items
  expect tester.press("u").text().contains("nothing to undo")
  expect tester.rows_after("U") == added
}

test "keeping a title as it was isn't a step" {
  var tester = Tester.new(projects())
  expect tester.press("due\rU").text().contains("Redone.")
}

test "a new edit ends what can be redone" {
  var tester = Tester.new(projects())
  expect tester.press("du U").text().contains("nothing to redo")
}

test "undoing an item's creation lets go of it too" {
  var tester = Tester.new(projects())
  expect tester.press("oTape\r\rmup").text().contains("Pick up an item first.")
}

test "a mirror is marked, and the status line names its other places" {
  var tester = Tester.new(projects())
  expect tester.rows_after("jj")[2..5]
    == ["│ ▾ [ ] ◇ Errands 0/2", "│ │ [ ] Brushes", "│ │ [ ] ◇ Bags"]
  expect tester.press("").text().contains("◇ Also in “Garden”")
  expect not tester.press("k").text().contains("Also in")
}

test "n goes round an item's places, and opens just the folds that hide each" {
  var tester = Tester.new(projects())
  expect tester.rows_after("Ghhgjjjjn")
    .join(", ")
    .ends_with(
      "▾ [ ] Garden 0/3, │ ▾ [ ] ◇ Errands 0/2, │ │ [ ] Brushes, │ │ [ ] ◇ Bags, │ [ ] ◇ Bags, │ [ ] Mow"
    )
  expect tester.cursor() == [1, 1]
  tester.press("n")
  expect tester.cursor() == [0, 1, 1]
  expect tester.press("u").text().contains("nothing to undo")
}

test "n keeps the zoom while the next place has a row in it" {
  var tester = Tester.new(projects())
  tester.press("Ghzjjjn")
  expect tester.cursor() == [1, 0, 1]
  expect tester.heading() == "Outline › Garden 0/3 done"
  tester.press("kkn")
  expect tester.cursor() == [0, 1]
  expect tester.heading() == "Outline 0/4 done"
}

test "a row inside a mirrored branch has one place, and n says so" {
  var tester = Tester.new(projects())
  expect tester.press("jjjn").text().contains("It has no other place.")
  expect tester.cursor() == [0, 1, 0]
}

test "a place in a removed branch doesn't make a mirror" {
  var tester = Tester.new(projects())
  expect tester.press("Ghd").text().contains("Removed “Garden” from the top level.")
  expect not tester.press("jj").text().contains("◇")
}

test "the status line shows what's held" {
  var tester = Tester.new(projects())
  expect tester.press("jx").text().contains("Moving “Paint”")
  expect tester.press("j").text().contains("Moving “Paint”")
  tester.press(each("kd", "km", "p"))
  expect tester.press("j").text().contains("Holding “Paint”")
}

test "the hints give the keys for finding, and all fit in 80 columns" {
  var tester = Tester.new(projects(), (80, 24))
  text = tester.press("").text()
  expect ["/ find", "n next", "q quit"].all(hint => text.contains(hint))
  in_list = tester.press("/").text()
  expect ["tab other list", "enter go", "ctrl+g pick up", "ctrl+t tick", "esc close"].all(
    hint => in_list.contains(hint)
  )
}

test "the help lists every key, and none of them acts while it's open" {
  var tester = Tester.new(projects(), (80, 24))
  text = tester.press("?d").text()
  expect (keys.bindings + keys.list_bindings).all(binding => text.contains(binding.help))
  expect not tester.press(escape).text().contains("zoom in")
  expect tester.outline().items == projects().items
}

test "no keys break the screen" (choices: List<u8>) {
  names = (keys.bindings + keys.list_bindings).map(binding => binding.keys.cut(' ').0)
  var tester = Tester.new(projects(), (40, 10))
  for choice in choices {
    stroke = Keystroke.read(names[choice % names.size]) else panic("the keys have valid names")
    tester.session.send_event(:key(stroke.key, stroke.mods))
    expect tester.press("").text().contains("done") or tester.state.is_showing_help
  }
}

test "the status line names a parent once for each other place under it" {
  var outline = nested(["House", "Paint"])
  (house, paint) = (id_of(outline, "House"), id_of(outline, "Paint"))
  mirror(edit outline, house, paint)
  mirror(edit outline, root, paint)
  var tester = Tester.new(outline, (80, 24))
  expect tester.status_after("G") == "◇ Also in “House”, “House”"
  expect tester.status_after("k") == "◇ Also in the top level, “House”"
}

test "a bar is neither empty nor full while a branch is partly done, and needs 52 columns" {
  (ticked, columns, row) = each(
    (1, 80, "▾ [-] House 1/11 ━─────────"),
    (10, 80, "▾ [-] House 10/11 ━━━━━━━━━─"),
    (1, 52, "▾ [-] House 1/11 ━─────────"),
    (1, 51, "▾ [-] House 1/11"),
  )
  var outline = Outline.new()
  house = add(edit outline, root, "House")
  for number in 1..=11 { _ = add(edit outline, house, "Task {number}") }
  var tester = Tester.new(outline, (columns, 24))
  expect tester.lines_after("j ".repeat(ticked))[0] == row
}

test "a heading that's too wide loses the start of its trail" {
  var tester = Tester.new(nested(["House", "Hardware store", "Brushes"]), (30, 24))
  tester.press("zz")
  expect tester.heading() == "se › Hardware store 0/1 done"
}

test "the rows slide left when the selected one is deep" {
  var tester = Tester.new(nested(List.filled_by(16, at => "Level {at + 1}")), (80, 24))
  shown = tester.rows_after("G")
  expect shown[..3] == ["‹▾ [ ] Level 1 0/1", "‹▾ [ ] Level 2 0/1", "▾ [ ] Level 3 0/1"]
  expect shown[15] == "│ ".repeat(13) + "[ ] Level 16"
}

test "an indent or an outdent that's refused in a title says why, and the title goes on" {
  var tester = Tester.new(side_by_side(["Buy paint", "Mow"]), (80, 24))
  expect tester.status_after("e!\t") == "It's already first in its branch."
  expect tester.status_after(shift_tab) == "It's already at the outermost level on this screen."
  expect tester.rows_after("\r") == ["[ ] Buy paint!", "[ ] Mow"]
  expect tester.rows_after("u") == ["[ ] Buy paint", "[ ] Mow"]
}

test "q or ? closes the help, and the program goes on" {
  var tester = Tester.new(projects(), (80, 24))
  before = tester.press("").text()
  expect tester.press("?").text().contains("Esc closes this")
  expect tester.press(each("q", "?")).text() == before and not tester.session.has_quit()
}
