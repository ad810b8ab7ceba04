// How the heading, the rows and the status line are drawn.
import ./key_codes { page_down, page_up }
import ./outline { root }
import ./samples { add, hall_of_mirrors, nested, projects }
import ./tester { Tester }

test "a zoom shows its trail and its own total" {
  var tester = Tester.new(projects())
  tester.press("jjz ")
  expect tester.heading() == "Outline › House › Errands 1/2 done"
}

test "the selected row stays in view, however far down or deep it is" {
  var tester = Tester.new(hall_of_mirrors(100))
  tester.press(page_down)
  expect tester.selected_title() == "Level 13"
  tester.press("G")
  expect tester.selected_title() == "Level 100"
  tester.press("g{page_down}{page_down}{page_up}")
  expect tester.selected_title() == "Level 13"
}

test "a screen of any size can be drawn" (columns: u8, height: u8) {
  var tester = Tester.new(projects(), (Int(columns), Int(height)))
  tester.press("jzjaA long title")
}

test "the status line shows what's held" {
  var tester = Tester.new(projects())
  expect tester.press("jx").text().contains("Moving “Paint”")
  expect tester.press("j").text().contains("Moving “Paint”")
  tester.press(each("kd", "km", "p"))
  expect tester.press("j").text().contains("Holding “Paint”")
}

test "a bar is neither empty nor full while a branch is partly done, and needs 52 columns" {
  (ticked, columns, row) = each(
    (1, 80, "▾ [-] House 1/11 ━─────────"),
    (10, 80, "▾ [-] House 10/11 ━━━━━━━━━─"),
    (1, 52, "▾ [-] House 1/11 ━─────────"),
    (1, 51, "▾ [-] House 1/11"),
  )
  var outline = Outline.new()
  house = add(edit outline, root, "House")
  for number in 1..=11 { _ = add(edit outline, house, "Task {number}") }
  var tester = Tester.new(outline, (columns, 24))
  expect tester.lines_after("j ".repeat(ticked))[0] == row
}

test "a heading that's too wide loses the start of its trail" {
  var tester = Tester.new(nested(["House", "Hardware store", "Brushes"]), (30, 24))
  tester.press("zz")
  expect tester.heading() == "se › Hardware store 0/1 done"
}

test "the rows slide left when the selected one is deep" {
  var tester = Tester.new(nested(List.filled_by(16, at => "Level {at + 1}")), (80, 24))
  shown = tester.rows_after("G")
  expect shown[..3] == ["‹▾ [ ] Level 1 0/1", "‹▾ [ ] Level 2 0/1", "▾ [ ] Level 3 0/1"]
  expect shown[15] == "│ ".repeat(13) + "[ ] Level 16"
}
