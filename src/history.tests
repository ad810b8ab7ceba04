// Examples of undo and redo, by the keys and on the screen.
import ./samples { projects }
import ./tester { Tester }

test "undo puts a removed appearance back in its place, with its fold and the cursor" {
  var tester = Tester.new(projects())
  before = tester.rows_after("jjf")
  expect tester.rows_after("dGz") != before
  expect tester.rows_after("u") == before
  expect tester.selected_title() == "Errands"
}

test "a new item, its title and its indent are one step" {
  var tester = Tester.new(projects())
  added = tester.rows_after("o\tTape\r\r")
  tester.press("u")
  expect tester.outline().items == projects().items
  expect tester.press("u").text().contains("nothing to undo")
  expect tester.rows_after("U") == added
}

test "keeping a title as it was isn't a step" {
  var tester = Tester.new(projects())
  expect tester.press("due\rU").text().contains("Redone.")
}

test "a new edit ends what can be redone" {
  var tester = Tester.new(projects())
  expect tester.press("du U").text().contains("nothing to redo")
}

test "undoing an item's creation lets go of it too" {
  var tester = Tester.new(projects())
  expect tester.press("oTape\r\rmup").text().contains("Pick up an item first.")
}
