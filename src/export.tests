import ./model { Model, Sheet }
import ./outline { Place }
import ./samples { Few, hall_of_mirrors, id_of, projects, tangle }

test "the text has ticks, totals, mirrors and what's folded" {
  var outline = projects()
  outline.set_done(id_of(outline, "Bags"), true)
  outline.set_folded(Place { parent: root, index: 0 }, true)
  expect text_of(outline, root) == """
    - [-] House (1/3)
      - [ ] Paint
      - [-] Errands (1/2)
        - [ ] Brushes
        - [x] Bags
    - [-] Garden (1/3)
      - [-] Errands (1/2) (mirror of line 3)
      - [x] Bags (mirror of line 5)
      - [ ] Mow

    """
}

test "a branch by itself has all of its contents" {
  outline = projects()
  expect text_of(outline, id_of(outline, "Garden")) == """
    - [ ] Garden (0/3)
      - [ ] Errands (0/2)
        - [ ] Brushes
        - [ ] Bags
      - [ ] Bags (mirror of line 4)
      - [ ] Mow

    """
}

expect text_of(Outline.new(), root) == ""
expect text_of(hall_of_mirrors(100), root).count("\n") == 200

// The plain, recursive way to write a row and what's under it. `written` has each line's item.
fn plain_text(sheet: Sheet, id: Int, level: Size, edit written: List<Int>) -> Text {
  node = sheet.nodes[id]
  (done, total) = sheet.totals(id)
  var text = "{"  ".repeat(level)}- {sheet.checkbox(id)} {node.title}"
  if not node.children.is_empty() { text.add(" ({done}/{total})") }
  earlier = written.find(id)
  written.push(id)
  if earlier is some(at) { return "{text} (mirror of line {at + 1})\n" }
  text.add("\n")
  for child in node.children {
    text.add(plain_text(sheet, child.id, level + 1, edit written))
  }

  text
}

test "the text agrees with a plain version" (links: List<(Few, Few, Bool)>, ticked: List<Few>) {
  var outline = tangle(links), written = List<Int>()
  for few in ticked { outline.set_done(few + 1, true) }
  sheet = Model.new(outline).sheet
  branches = sheet.nodes[root].children.map(child => plain_text(sheet, child.id, 0, edit written))
  expect text_of(outline, root) == branches.join("")
}
