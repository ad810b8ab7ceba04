// Examples of cutting a row and putting it, and of the branch that a row leaves empty.
import ./key_codes { shift_tab }
import ./samples { house_and_garden, projects }
import ./tester { Tester }

test "a cut only marks its row, and a second x cancels it" {
  var tester = Tester.new(house_and_garden())
  unmarked = tester.rows_after("")
  expect tester.rows_after("x")
    == ["▾ [ ] ✂ House 0/2", "│ [ ] Paint", "│ [ ] Brushes", "▾ [ ] Garden 0/1", "│ [ ] Mow"]
  expect tester.heading() == "Outline 0/3 done"
  expect tester.press("u").text().contains("nothing to undo")
  expect tester.rows_after("x") == unmarked
  expect tester.press("p").text().contains("Pick up an item first.")
}

test "a second cut replaces the first, and undoing its put marks it again" {
  var tester = Tester.new(house_and_garden())
  expect tester.rows_after("jxjxGp")
    == ["▾ [ ] House 0/1", "│ [ ] Paint", "▾ [ ] Garden 0/2", "│ [ ] Mow", "│ [ ] Brushes"]
  expect tester.selected_title() == "Brushes"
  expect tester.rows_after("u")
    == ["▾ [ ] House 0/2", "│ [ ] Paint", "│ [ ] ✂ Brushes", "▾ [ ] Garden 0/1", "│ [ ] Mow"]
  expect tester.selected_title() == "Mow"
}

test "the mark follows its row, and a put after the move is a mirror" {
  var tester = Tester.new(house_and_garden())
  expect tester.rows_after("jjxkOTape\r\rGp").join(", ")
    == "▾ [ ] House 0/2, │ [ ] Tape, │ [ ] Paint, ▾ [ ] Garden 0/2, │ [ ] Mow, │ [ ] Brushes"
  expect tester.rows_after("gi").join(", ")
    == "▾ [ ] House 0/3, │ [ ] Tape, │ [ ] Paint, │ [ ] ◇ Brushes, "
      + "▾ [ ] Garden 0/2, │ [ ] Mow, │ [ ] ◇ Brushes"
  expect tester.heading() == "Outline 0/4 done"
}

test "a row can't be put inside itself, and is moved with the fold that it has by then" {
  var tester = Tester.new(house_and_garden())
  expect tester.press("xjp").text().contains("That would put an item inside itself.")
  expect tester.rows_after("")[0] == "▾ [ ] ✂ House 0/2"
  expect tester.rows_after("kfGp") == ["▾ [ ] Garden 0/3", "│ [ ] Mow", "│ ▸ [ ] House 0/2"]
}

test "a cut moves just its own appearance, even from a branch that was removed" {
  var tester = Tester.new(house_and_garden())
  house = "▾ [ ] House 0/2, │ [ ] ◇ Paint, │ [ ] Brushes"
  expect tester.rows_after("jmjjix").join(", ")
    == "{house}, ▾ [ ] Garden 0/2, │ [ ] Mow, │ [ ] ✂ ◇ Paint"
  expect tester.rows_after("kP").join(", ") == "{house}, ▾ [ ] Garden 0/2, │ [ ] ◇ Paint, │ [ ] Mow"
  expect tester.heading() == "Outline 0/3 done"
  expect tester.rows_after("jxkkdgi")
    == ["▾ [ ] House 0/3", "│ [ ] Paint", "│ [ ] Brushes", "│ [ ] Mow"]
}

test "a row that's put next to itself stays there, and the cut ends" {
  var tester = Tester.new(house_and_garden())
  before = tester.rows_after("")
  expect tester.rows_after("jjx" + each("p", "P", "kp", "gi")) == before
  expect tester.selected_title() == "Brushes"
  expect tester.rows_after("u")[2] == "│ [ ] ✂ Brushes"
}

test "a marked row that's removed is still held, with its fold" {
  var tester = Tester.new(house_and_garden())
  before = tester.rows_after("f")
  expect tester.rows_after("xdP") == before
}

test "a row that's cut and put keeps its fold, and a mirror of it starts open" {
  var tester = Tester.new(projects())
  expect tester.rows_after("fxP")[0] == "▸ [ ] House 0/3"
  expect tester.rows_after(each("p", "mp"))[..2] == ["▸ [ ] ◇ House 0/3", "▾ [ ] ◇ House 0/3"]
}

test "a finished branch stays ticked when its last task is removed or moved, but not outdented" {
  var tester = Tester.new(house_and_garden())
  expect tester.rows_after("G d")[3..] == ["[x] Garden"] and tester.heading() == "Outline 1/3 done"
  expect tester.rows_after("u{shift_tab}")[3..] == ["[ ] Garden", "[x] Mow"]
  expect tester.heading() == "Outline 1/4 done"
  expect tester.rows_after("uxgi")
    == ["▾ [-] House 1/3", "│ [ ] Paint", "│ [ ] Brushes", "│ [x] Mow", "[x] Garden"]
  expect tester.heading() == "Outline 2/4 done"
}

test "an emptied branch is ticked in all of its places, and one undo takes that back" {
  var tester = Tester.new(house_and_garden())
  tester.press("G kmgP")
  before = copy tester.outline().items
  expect tester.press("jd").text().count("[x] ◇ Garden") == 2
  tester.press("u")
  expect tester.outline().items == before
}

test "an emptied branch that wasn't finished shows its own tick" {
  var tester = Tester.new(house_and_garden())
  expect tester.rows_after("j aPrime\r\r")[1] == "│ ▾ [ ] Paint 0/1"
  expect tester.rows_after("d")[1] == "│ [x] Paint"
  expect tester.rows_after("Gd")[3..] == ["[ ] Garden"]
}
