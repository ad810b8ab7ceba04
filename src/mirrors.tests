// Examples of how an item's places are shown, and how `n` goes round them.
import ./samples { id_of, mirror, nested, projects }
import ./tester { Tester }

test "a mirror is marked, and the status line names its other places" {
  var tester = Tester.new(projects())
  expect tester.rows_after("jj")[2..5]
    == ["│ ▾ [ ] ◇ Errands 0/2", "│ │ [ ] Brushes", "│ │ [ ] ◇ Bags"]
  expect tester.press("").text().contains("◇ Also in “Garden”")
  expect not tester.press("k").text().contains("Also in")
}

test "the status line names a parent once for each other place under it" {
  var outline = nested(["House", "Paint"])
  (house, paint) = (id_of(outline, "House"), id_of(outline, "Paint"))
  mirror(edit outline, house, paint)
  mirror(edit outline, root, paint)
  var tester = Tester.new(outline, (80, 24))
  expect tester.status_after("G") == "◇ Also in “House”, “House”"
  expect tester.status_after("k") == "◇ Also in the top level, “House”"
}

test "n goes round an item's places, and opens just the folds that hide each" {
  var tester = Tester.new(projects())
  expect tester.rows_after("Ghhgjjjjn")
    .join(", ")
    .ends_with(
      "▾ [ ] Garden 0/3, │ ▾ [ ] ◇ Errands 0/2, │ │ [ ] Brushes, │ │ [ ] ◇ Bags, │ [ ] ◇ Bags, │ [ ] Mow"
    )
  expect tester.cursor() == [1, 1]
  tester.press("n")
  expect tester.cursor() == [0, 1, 1]
  expect tester.press("u").text().contains("nothing to undo")
}

test "n keeps the zoom while the next place has a row in it" {
  var tester = Tester.new(projects())
  tester.press("Ghzjjjn")
  expect tester.cursor() == [1, 0, 1]
  expect tester.heading() == "Outline › Garden 0/3 done"
  tester.press("kkn")
  expect tester.cursor() == [0, 1]
  expect tester.heading() == "Outline 0/4 done"
}

test "a row inside a mirrored branch has one place, and n says so" {
  var tester = Tester.new(projects())
  expect tester.press("jjjn").text().contains("It has no other place.")
  expect tester.cursor() == [0, 1, 0]
}

test "a place in a removed branch doesn't make a mirror" {
  var tester = Tester.new(projects())
  expect tester.press("Ghd").text().contains("Removed “Garden” from the top level.")
  expect not tester.press("jj").text().contains("◇")
}
