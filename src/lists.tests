// Examples of the lists that `/` opens, by their keys and on the screen.
import ./key_codes {
  ctrl_g, ctrl_t, ctrl_u, down, escape, home, left, page_down, page_up, pasted, up,
}
import ./outline { Outline }
import ./samples { three_projects }
import ./tester { Columns, Lines, Tester }

test "a list has a line for each item, narrows as words are typed, and closes with Esc" {
  var tester = Tester.new(three_projects())
  before = tester.rows_after("j")
  expect tester.lines_after("/") == [
    "Everything: 10 found",
    "[-] House",
    "[ ] Paint the hall House",
    "[-] ◇ Hardware store House",
    "[ ] ◇ Brushes House › Hardware store",
    "[x] Bin bags House › Hardware store",
    "[-] Garden",
    "[ ] Mow the lawn Garden",
    "[ ] Buy paint Garden",
    "[ ] Car",
    "[ ] Wash Car",
  ]
  expect tester.heading() == "Outline 1/6 done"
  expect tester.lines_after("PAINT")
    == ["Everything: PAINT 2 found", "[ ] Paint the hall House", "[ ] Buy paint Garden"]
  expect tester.lines_after(" bu") == ["Everything: PAINT bu 1 found", "[ ] Buy paint Garden"]
  words = each("q", ".*")
  expect tester.lines_after("{ctrl_u}{words}") == ["Everything: {words} 0 found", "Nothing found."]
  expect tester.lines_after("\r")[1] == "Nothing found."
  expect tester.rows_after(escape) == before and tester.selected_title() == "Garden"
  expect tester.outline().items == three_projects().items
}

test "Tab switches lists and keeps the words, and / starts afresh" {
  var tester = Tester.new(three_projects())
  expect tester.lines_after("/ha\t") == ["To do: ha 1 found", "[ ] Paint the hall House"]
  expect tester.lines_after("\t")[0] == "Everything: ha 2 found"
  tester.press("\t{escape}")
  expect tester.lines_after("/")[0] == "Everything: 10 found"
}

test "every character is text in a list, and so is a paste" {
  var tester = Tester.new(three_projects())
  expect tester.lines_after("/q ?/ndu{pasted("a\rb")}")[0] == "Everything: q ?/ndua b 0 found"
  expect not tester.session.has_quit() and tester.state.history.past.is_empty()
}

test "choosing a line scrolls, stops at the ends, and starts again when the list changes" {
  var tester = Tester.new(three_projects(), (60, 8))
  tester.press("/{up}{down}")
  expect tester.selected_title() == "Paint the hall"
  expect tester.lines_after(page_down)[1].contains("Hardware store")
  expect tester.selected_title() == "Garden"
  expect tester.lines_after(up)[1].contains("Hardware store")
  expect tester.lines_after("{page_down}{page_down}{down}")[1..].size == 4
  expect tester.selected_title() == "Wash"

  // Moving around in the words doesn't change them.
  tester.press("{page_up}{left}{home}")
  expect tester.selected_title() == "Garden"
  tester.press(each("{page_up}{page_up}", "h", "\t\t"))
  expect tester.selected_title() == "House"
}

test "a line that's too wide loses its farthest branches first, and then the end of its title" {
  (columns, line) = each(
    (39, "[ ] ◇ Brushes House › Hardware store"),
    (38, "[ ] ◇ Brushes …use › Hardware store"),
    (33, "[ ] ◇ Brushes … Hardware store"),
    (15, "[ ] ◇ Brushes"),
    (13, "[ ] ◇ Brus…"),
  )
  var tester = Tester.new(three_projects(), (columns, 8))
  expect tester.lines_after("/brush")[1] == line
}

test "words are kept in a window of any size" (size: (Columns, Lines), is_unsaved: Bool) {
  var tester = Tester.new(three_projects(), size)
  if is_unsaved {
    tester.state.save_problem = "Not saved. Another program changed the file."
  }

  tester.press("/pa\tint{down}")
  expect tester.state.search is some(list) and list.words == "paint" and list.chosen == 1
}

test "Enter goes to an item's row, n goes round its places, and neither is an undo step" {
  var tester = Tester.new(three_projects())
  expect tester.lines_after("/brush")[1..] == ["[ ] ◇ Brushes House › Hardware store"]
  house = "▾ [-] House 1/3, │ [ ] Paint the hall, │ ▾ [-] ◇ Hardware store 1/2, "
    + "│ │ [ ] ◇ Brushes, │ │ [x] Bin bags"
  expect tester.rows_after("\r").join(", ") == "{house}, ▸ [-] Garden 1/4, ▸ [ ] Car 0/2"
  expect tester.cursor() == [0, 1, 0]
  expect tester.press("u").text().contains("nothing to undo")

  opened = "{house}, ▸ [-] Garden 1/4, ▾ [ ] Car 0/2, │ [ ] Wash, │ [ ] ◇ Brushes"
  expect tester.rows_after("n").join(", ") == opened and tester.cursor() == [2, 1]
  expect tester.rows_after("n").join(", ") == opened and tester.cursor() == [0, 1, 0]
  expect tester.press("Gkn").text().contains("It has no other place.")
  expect tester.selected_title() == "Wash"
}

test "a jump ends the zoom only if its row is outside the zoomed branch" {
  var tester = Tester.new(three_projects())
  expect tester.lines_after("jz/")[3] == "[ ] ◇ Brushes Garden › Hardware store"
  tester.press("{down}{down}\r")
  expect tester.cursor() == [1, 1, 0] and tester.heading() == "Outline › Garden 1/4 done"
  expect tester.rows_after("/wash\r")
    == ["▸ [-] House 1/3", "▸ [-] Garden 1/4", "▾ [ ] Car 0/2", "│ [ ] Wash", "│ [ ] ◇ Brushes"]
  expect tester.selected_title() == "Wash" and tester.heading() == "Outline 1/6 done"
}

test "a jump to the zoomed item ends the zoom, and leaves its own fold" {
  var tester = Tester.new(three_projects())
  before = tester.rows_after("j")
  expect tester.rows_after("z/garden\r") == before and tester.selected_title() == "Garden"
}

test "what's removed isn't found, and a jump keeps the undo history and a cut" {
  var tester = Tester.new(three_projects())
  expect tester.lines_after("Gd/wash")[1..] == ["Nothing found."]
  expect tester.lines_after("{ctrl_u}brush")[1..] == ["[ ] Brushes House › Hardware store"]
  tester.press("\ru")
  expect tester.selected_title() == "Car"
  expect tester.rows_after("x/lawn\rp").join(", ")
    == "▸ [-] House 1/3, ▾ [-] Garden 1/5, │ [ ] Mow the lawn, │ ▸ [ ] Car 0/2, "
      + "│ ▸ [-] ◇ Hardware store 1/2, │ [ ] Buy paint"
}

test "searching and jumping don't end redoing" {
  var tester = Tester.new(three_projects())
  expect tester.press("du/brush\rnU").text().contains("Redone.")
}

test "Ctrl-G picks an item up, so that it can be mirrored right here" {
  var tester = Tester.new(three_projects())
  expect tester.rows_after("Gz/mow{ctrl_g}p") == ["[ ] Wash", "[ ] ◇ Mow the lawn", "[ ] ◇ Brushes"]
  expect tester.heading() == "Outline › Car 0/3 done"
  expect tester.press("/car{ctrl_g}p").text().contains("That would put an item inside itself.")
  tester.press("Z")
  expect tester.heading() == "Outline 1/6 done"
}

test "Ctrl-G replaces a cut, unless nothing was found" {
  var tester = Tester.new(three_projects())
  expect tester.lines_after("x/q{ctrl_g}")[1] == "Nothing found."
  expect tester.rows_after(escape)[0] == "▸ [-] ✂ House 1/3"
  expect tester.rows_after("/wash{ctrl_g}")[0] == "▸ [-] House 1/3"
  expect tester.press("j").text().contains("Holding “Wash”")
}

test "Ctrl-T ticks an item in one undo step, and leaves the list open and the cursor alone" {
  var tester = Tester.new(three_projects())
  expect tester.lines_after("/\t")[0] == "To do: 5 found"
  expect tester.lines_after("{down}{ctrl_t}") == [
    "To do: 4 found",
    "[ ] Paint the hall House",
    "[ ] Mow the lawn Garden",
    "[ ] Buy paint Garden",
    "[ ] Wash Car",
  ]
  expect tester.selected_title() == "Mow the lawn" and tester.heading() == "Outline 2/6 done"
  expect tester.rows_after(escape) == ["▸ [-] House 2/3", "▸ [-] Garden 2/4", "▸ [-] Car 1/2"]
  expect tester.selected_title() == "House"
  tester.press("u")
  expect tester.heading() == "Outline 1/6 done"
  expect tester.lines_after("jz/\t")[1..]
    == ["[ ] Mow the lawn Garden", "[ ] ◇ Brushes Garden › Hardware store", "[ ] Buy paint Garden"]
  expect tester.heading() == "Outline › Garden 1/4 done"
}

test "ticking the last line of To do chooses the one before" {
  var tester = Tester.new(three_projects())
  tester.press("/\t{page_down}{ctrl_t}")
  expect tester.selected_title() == "Buy paint"
}

test "Ctrl-T on a branch ticks all of its tasks, and then clears them" {
  var tester = Tester.new(three_projects())
  expect tester.lines_after("/store{ctrl_t}")[1..] == ["[x] ◇ Hardware store House"]
  expect tester.heading() == "Outline 2/6 done"
  expect tester.lines_after(ctrl_t)[1..] == ["[ ] ◇ Hardware store House"]
  expect tester.heading() == "Outline 0/6 done"
}

test "a ticked task stays in Everything, and leaves To do" {
  var tester = Tester.new(Outline.new())
  expect tester.lines_after("\rCafé Müller\r\r/cafe")[1..] == ["Nothing found."]
  expect tester.lines_after("{ctrl_u}MÜL CAFÉ")[1..] == ["[ ] Café Müller"]
  expect tester.lines_after(ctrl_t)[1..] == ["[x] Café Müller"]
  expect tester.lines_after("\t")[1..] == ["Nothing found."]
}
