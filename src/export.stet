// The outline as indented text, which is also a Markdown task list.
import ./outline { Id, Outline, root }
import ./progress

// Writes a branch, including what's folded. An item's contents are written at its first appearance,
// and later ones point to that line, so mirrors of mirrors can't multiply the text.
pub fn text_of(outline: Outline, top: Id) -> Text {
  var text = "", line_number = 0, first_lines = Map<Id, Int>()

  // These are (item, level) pairs, with the next to be written at the end.
  var waiting = List<(Id, Size)>()
  if top == root { push_children(edit waiting, outline, root, 0) } else { waiting.push((top, 0)) }
  while waiting.pop() is some((id, level)) {
    line_number += 1
    item = outline.items.at(id)
    work = progress.of(outline, id)
    text.add("{"  ".repeat(level)}- {work.checkbox()} {item.title}")
    if not item.children.is_empty() { text.add(" ({work})") }
    if first_lines.get(id) is some(first_line) {
      text.add(" (mirror of line {first_line})")
    } else {
      first_lines[id] = line_number
      push_children(edit waiting, outline, id, level + 1)
    }

    text.add("\n")
  }

  text
}

fn push_children(edit waiting: List<(Id, Size)>, outline: Outline, parent: Id, level: Size) {
  for _, link in reverse outline.items.at(parent).children { waiting.push((link.item, level)) }
}
