// The outline's file, which is JSON. Each item is written once, and its appearances name its id.
import graph
import json { Json }
import ./outline { Id, Link, Outline, Place, Title, root }

data SavedLink { id: Int, folded: Bool = false }
data SavedItem { id: Int, title: Title, done: Bool = false, children: List<SavedLink> = [] }
data SavedOutline { top: List<SavedLink>, items: List<SavedItem> }

SavedLink is Json { omits_defaults = true }
SavedItem is Json { omits_defaults = true }
SavedOutline is Json { is_saved = true }

// What can be wrong with a file that was edited by hand. Each case has the id that the file uses.
pub type Damage = repeated(Int) | missing(Int) | inside_itself(Int) | unplaced(Int)

pub Damage is Shown {
  fn text(self) -> LogLine {
    match self {
      :repeated(id) => "two items have the id {id}"
      :missing(id) => "no item has the id {id}"
      :inside_itself(id) => "item {id} is inside itself"
      :unplaced(id) => "item {id} doesn't appear anywhere"
    }
  }
}

fn saved_links(links: [Link]) -> List<SavedLink> {
  links.map(link => SavedLink { id: link.item, folded: link.is_folded })
}

// Items that no longer appear anywhere are left out.
pub fn encode(outline: Outline) -> Text {
  items = outline.branch(root).keys().sorted().filter(id => id != root).map(id => {
    item = outline.items.at(id)
    SavedItem { id, title: item.title, done: item.is_done, children: saved_links(item.children) }
  })

  json.pretty(json.encode(SavedOutline {
    top: saved_links(outline.items.at(root).children),
    items,
  })) + "\n"
}

// Refuses a file if the next save would drop any of it, such as an unknown field or an item that
// has no place.
pub fn decode(contents: [u8]) -> Outline {
  if contents.is_empty() { return Outline.new() }
  file = json.decode_saved<SavedOutline>(contents)
  var outline = Outline.new(), ids = Map<Int, Id>()
  for item in file.items {
    if ids.has(item.id) { fail Damage.repeated(item.id) }
    id = outline.create(item.title)
    outline.set_done(id, item.done)
    ids[item.id] = id
  }

  // This is indexed by Id, so the root comes first, and `file.items[id - 1]` is any other item.
  var children: List<List<Link>> = [resolve(file.top, ids)]
  for item in file.items { children.push(resolve(item.children, ids)) }
  children_first = graph.Graph
      .of(children, (edges, links) => {
        for link in links { edges.add(link.item) }
      })
      .reverse_toposort() catch cycle {
    fail Damage.inside_itself(file.items[cycle.nodes[0] - 1].id)
  }

  // With parents first, each child is still empty when it's linked, so `insert` has nothing to
  // search.
  for _, parent in reverse children_first {
    for index, link in children[parent] {
      outline.insert(Place { parent, index }, link) catch _ { panic("the order has no cycle") }
    }
  }

  placed = outline.branch(root)
  for saved_id, id in ids {
    if not placed.has(id) { fail Damage.unplaced(saved_id) }
  }

  outline
}

fn resolve(links: [SavedLink], ids: Map<Int, Id>) -> List<Link> {
  links.map(link => Link {
    item: ids.get(link.id) else fail Damage.missing(link.id),
    is_folded: link.folded,
  })
}
