import ./outline { title_of }
import ./samples { Few, hall_of_mirrors, tangle }

// Lists every appearance. Items are numbered as they're first met, so this shows which ones are
// shared, whatever their ids.
fn describe(outline: Outline, id: Id, edit met: List<Id>) -> Text {
  met.push_unique(id)
  item = outline.items.at(id)
  inside = item.children.map(link => "{link.is_folded} {describe(outline, link.item, edit met)}")
  "#{met.find(id) else -1} {item.title} {item.is_done} ({inside.join(", ")})"
}

test "an outline comes back with its mirrors, ticks and folds" (
  links: List<(Few, Few, Bool)>,
  ticked: List<Few>,
  typed: Text,
) {
  var outline = tangle(links), met_before = List<Id>(), met_after = List<Id>()
  for few in ticked { outline.set_done(few + 1, true) }
  outline.rename(1, title_of(typed) else "Item 2")
  expect describe(decode(encode(outline)), root, edit met_after)
    == describe(outline, root, edit met_before)
}

test "a file grows with the items, and not with their appearances" {
  outline = hall_of_mirrors(100)
  expect decode(encode(outline)).items == outline.items
}

test "a file written by hand may use any ids, in any order" {
  outline = decode(
    `{"top":[{"id":-5},{"id":0,"folded":true}],"items":[{"id":0,"title":"B","done":true},{"id":-5,"title":"A","children":[{"id":0}]}]}`
  )
  var met = List<Id>()
  expect describe(outline, root, edit met)
    == "#0  false (false #1 A false (false #2 B true ()), true #2 B true ())"
}

fn with_items(items: Str) -> Outline { decode(`{"top":[{"id":7}],"items":[` + items + "]}") }

test "a damaged file is refused" {
  expect with_items("") fails Damage.missing(7)
  expect with_items(`{"id":7,"title":"A"},{"id":7,"title":"B"}`) fails Damage.repeated(7)
  expect with_items(`{"id":7,"title":"A"},{"id":8,"title":"B"}`) fails Damage.unplaced(8)
  expect with_items(`{"id":7,"title":"A","children":[{"id":7}]}`) fails Damage.inside_itself(7)
  expect with_items(
    `{"id":7,"title":"A","children":[{"id":8}]},{"id":8,"title":"B","children":[{"id":7}]}`
  ) fails Damage.inside_itself(7)
  expect with_items(`{"id":7,"title":"A","note":"from a later version"}`) fails json.Error { .. }
  expect with_items(`{"id":7,"title":"\u001b[2J"}`) fails json.Error { .. }
  expect decode("\{}") fails json.Error { .. }
}
