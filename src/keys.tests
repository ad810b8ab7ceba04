// The tables of keys, the keys for typing a title, the help and the hints.
import ./export
import ./key_codes { ctrl_u, escape, shift_tab }
import ./outline { Outline, root }
import ./samples { projects, side_by_side }
import ./tester { Tester }

test "every key has a valid name and one meaning" {
  among = each(bindings, list_bindings)
  for binding in among {
    for name in binding.keys.words() {
      expect Keystroke.read(name) is some(stroke) and action_for(among, stroke) == binding.action
    }
  }
}

test "a nested list is typed in one go" {
  var tester = Tester.new(Outline.new())
  expect tester.rows_after("") == ["Nothing here yet. Press Enter to add an item."]
  expect tester.rows_after("\rHouse\r\tPaint\rSw{shift_tab}eep\r\r")
    == ["▾ [ ] House 0/1", "│ [ ] Paint", "[ ] Sweep"]
}

test "Esc or a blank title leaves the outline as it was" {
  var tester = Tester.new(projects())
  tester.press(each("oquit\t{escape}", "a  \r", "exyz{escape}", "e{ctrl_u}\r"))
  expect tester.outline().items == projects().items
  expect tester.state.typing is none and not tester.session.has_quit()
}

test "a title is edited in place, and changes in its mirrors" {
  var tester = Tester.new(projects())
  expect tester.press("jjjje x2\r").text().count("Bags x2") == 3
}

test "a title that's typed in a short window is kept" {
  var tester = Tester.new(Outline.new(), (80, each(4, 5)))
  tester.press("\rMilk\r\rq")
  expect tester.session.has_quit()
  expect export.text_of(tester.outline(), root) == "- [ ] Milk\n"
}

test "an indent or an outdent that's refused in a title says why, and the title goes on" {
  var tester = Tester.new(side_by_side(["Buy paint", "Mow"]), (80, 24))
  expect tester.status_after("e!\t") == "It's already first in its branch."
  expect tester.status_after(shift_tab) == "It's already at the outermost level on this screen."
  expect tester.rows_after("\r") == ["[ ] Buy paint!", "[ ] Mow"]
  expect tester.rows_after("u") == ["[ ] Buy paint", "[ ] Mow"]
}

test "the hints give the keys for finding, and all fit in 80 columns" {
  var tester = Tester.new(projects(), (80, 24))
  text = tester.press("").text()
  expect ["/ find", "n next", "q quit"].all(hint => text.contains(hint))
  in_list = tester.press("/").text()
  expect ["tab other list", "enter go", "ctrl+g pick up", "ctrl+t tick", "esc close"].all(
    hint => in_list.contains(hint)
  )
}

test "the help lists every key, and none of them acts while it's open" {
  var tester = Tester.new(projects(), (80, 24))
  text = tester.press("?d").text()
  expect (bindings + list_bindings).all(binding => text.contains(binding.help))
  expect not tester.press(escape).text().contains("zoom in")
  expect tester.outline().items == projects().items
}

test "q or ? closes the help, and the program goes on" {
  var tester = Tester.new(projects(), (80, 24))
  before = tester.press("").text()
  expect tester.press("?").text().contains("Esc closes this")
  expect tester.press(each("q", "?")).text() == before and not tester.session.has_quit()
}

test "no keys break the screen" (choices: List<u8>) {
  names = (bindings + list_bindings).map(binding => binding.keys.cut(' ').0)
  var tester = Tester.new(projects(), (40, 10))
  for choice in choices {
    stroke = Keystroke.read(names[choice % names.size]) else panic("the keys have valid names")
    tester.session.send_event(:key(stroke.key, stroke.mods))
    expect tester.press("").text().contains("done") or tester.state.is_showing_help
  }
}
