// The outline's file, which is JSON. Each item is written once, and its appearances name its id.
part proofs/saved

import graph
import json { Json }
import ./outline {
  Id, Item, Link, Outline, Place, Title, contains_child, copy_has_contents,
  no_item_is_inside_itself, root,
}

data SavedLink { id: Int, folded: Bool = false }
data SavedItem { id: Int, title: Title, done: Bool = false, children: List<SavedLink> = [] }
data SavedOutline { top: List<SavedLink>, items: List<SavedItem> }

SavedLink is Json { omits_defaults = true }
SavedItem is Json { omits_defaults = true }
SavedOutline is Json { is_saved = true }

// What can be wrong with a file that was edited by hand. Each case has the id that the file uses.
pub type Damage = repeated(Int) | missing(Int) | inside_itself(Int) | unplaced(Int)

pub Damage is Shown {
  fn text(self) -> LogLine {
    match self {
      :repeated(id) => "two items have the id {id}"
      :missing(id) => "no item has the id {id}"
      :inside_itself(id) => "item {id} is inside itself"
      :unplaced(id) => "item {id} doesn't appear anywhere"
    }
  }
}

// The Ids of the items that appear somewhere, in order.
pub spec fn placed_ids(outline: Outline) -> [Int] {
  range_list(1, outline.items.size).filter(id => outline.contains(root, id))
}

spec fn are_written(saved: [SavedLink], links: [Link]) -> Bool {
  saved.size == links.size and every index, link in links {
    saved[index].id == link.item and saved[index].folded == link.is_folded
  }
}

// Whether the file has the top level and each placed item, under the outline's own Ids.
spec fn is_written(file: SavedOutline, outline: Outline) -> Bool {
  are_written(file.top, outline.items.all()[root].children)
    and file.items.size == placed_ids(outline).size
    and every at, id in placed_ids(outline) {
      file.items[at].id == id
        and file.items[at].title == outline.items.all()[id].title
        and file.items[at].done == outline.items.all()[id].is_done
        and are_written(file.items[at].children, outline.items.all()[id].children)
    }
}

fn saved_links(links: [Link]) -> List<SavedLink> {
  claim are_written(result, links)

  links.map(link => SavedLink { id: link.item, folded: link.is_folded })
}

// Items that no longer appear anywhere are left out.
fn file_of(outline: Outline) -> SavedOutline {
  claim is_written(result, outline)

  placed = outline.branch(root)
  var items = List<SavedItem>()
  for id in 1..outline.items.size {
    spec ids = range_list(1, id).filter(other => outline.contains(root, other))

    invariant items.size == ids.size
    invariant every at, other in ids {
      items[at].id == other
        and items[at].title == outline.items.all()[other].title
        and items[at].done == outline.items.all()[other].is_done
        and are_written(items[at].children, outline.items.all()[other].children)
    }

    if not placed.has(id) { continue }
    item = outline.items.at(id)
    items.push(SavedItem {
      id,
      title: item.title,
      done: item.is_done,
      children: saved_links(item.children),
    })
  }

  SavedOutline { top: saved_links(outline.items.at(root).children), items }
}

pub fn encode(outline: Outline) -> Text { json.pretty(json.encode(file_of(outline))) + "\n" }

// Whether the links lead to the items that the file names. Its first item has the Id 1.
spec fn are_read(links: [Link], saved: [SavedLink], file: SavedOutline) -> Bool {
  links.size == saved.size and every index, link in links {
    root < link.item <= file.items.size
      and file.items[link.item - 1].id == saved[index].id
      and link.is_folded == saved[index].folded
  }
}

// Whether the outline has just what the file says.
spec fn is_read(outline: Outline, file: SavedOutline) -> Bool {
  outline.items.size == file.items.size + 1
    and are_read(outline.items.all()[root].children, file.top, file)
    and every at, item in file.items {
      outline.items.all()[at + 1].title == item.title
        and outline.items.all()[at + 1].is_done == item.done
        and are_read(outline.items.all()[at + 1].children, item.children, file)
    }
}

spec fn has_unique_ids(file: SavedOutline) -> Bool { file.items.all_distinct(item => item.id) }

spec fn has_items_for(file: SavedOutline, links: [SavedLink]) -> Bool {
  every link in links { file.items.any(item => item.id == link.id) }
}

spec fn is_whole(file: SavedOutline) -> Bool {
  has_unique_ids(file)
    and has_items_for(file, file.top)
    and every item in file.items { has_items_for(file, item.children) }
}

// Refuses a file if the next save would drop any of it, such as an unknown field or an item that
// has no place.
pub fn decode(contents: [u8]) -> Outline {
  if contents.is_empty() { return Outline.new() }
  outline_of(json.decode_saved<SavedOutline>(contents))
}

fn outline_of(file: SavedOutline) -> Outline {
  claim if succeeds {
    is_read(result, file) and every id in 0..result.items.size { result.contains(root, id) }
  }

  claim every original: Outline {
    if is_written(file, original) {
      (succeeds and result.is_copy_of(original, [root] + placed_ids(original)))
        or fails Damage.inside_itself(_)
    }
  }

  prove every original: Outline {
    if is_written(file, original) { is_whole(file) }
  } by {
    written_file_is_whole(file, original)
  }

  outline = link_items(file)
  prove every original: Outline {
    if is_written(file, original) {
      outline.is_copy_of(original, [root] + placed_ids(original))
        and every id in 0..outline.items.size { outline.contains(root, id) }
    }
  } by {
    reading_undoes_writing(outline, file, original)
  }

  placed = outline.branch(root)
  for at, item in file.items {
    if not placed.has(at + 1) { fail Damage.unplaced(item.id) }
  }

  outline
}

fn link_items(file: SavedOutline) -> Outline {
  claim if succeeds { is_read(result, file) }
  claim if is_whole(file) { succeeds or fails Damage.inside_itself(_) }

  children = links_of(file)
  children_first = graph.Graph
      .of(children, (edges, links) => {
        for link in links { edges.add(link.item) }
      })
      .reverse_toposort() catch cycle {
    fail Damage.inside_itself(file.items[cycle.nodes[0] - 1].id)
  }

  var outline = Outline.new()
  for done, item in file.items {
    invariant outline.items.size == done + 1
    invariant every made in outline.items.all() { made.children.size == 0 }
    invariant every at in 0..done {
      outline.items.all()[at + 1].title == file.items[at].title
        and outline.items.all()[at + 1].is_done == file.items[at].done
    }

    outline.set_done(outline.create(item.title), item.done)
  }

  // With parents first, each child is still empty when it's linked, so `insert` has nothing to
  // search.
  spec unlinked = outline
  proof pigeonhole(range_list(0, children.size), id => id, children_first.map(id => Int(id)))
  for at, parent in reverse children_first {
    invariant outline.items.size == unlinked.items.size
    invariant every id, item in unlinked.items.all() {
      outline.items.all()[id]
        == if children_first[at..].any(linked => linked == id) {
          Item { ..item, children: children[id] }
        } else {
          item
        }
    }

    link_children(edit outline, parent, children[parent])
  }

  outline
}

fn link_children(edit outline: Outline, parent: Id, links: [Link]) {
  require parent < outline.items.size
  proved require outline.items.all()[parent].children.size == 0

  spec items = (old outline).items.all()
  claim outline.items.all() == items.with_item_at(parent, Item { ..items[parent], children: links })

  for index, link in links {
    invariant outline.items.all()
      == items.with_item_at(parent, Item { ..items[parent], children: links[..index] })

    outline.insert(Place { parent, index }, link) catch _ { panic("the order has no cycle") }
  }
}

// Returns each item's children by its Id, so the root's come first.
fn links_of(file: SavedOutline) -> List<List<Link>> {
  claim succeeds == is_whole(file)
  claim if succeeds {
    result.size == file.items.size + 1
      and are_read(result[root], file.top, file)
      and every at, item in file.items { are_read(result[at + 1], item.children, file) }
  }

  var ids = Map<Int, Id>()
  for at, item in file.items {
    invariant every saved_id, id in ids { root < id <= at and file.items[id - 1].id == saved_id }
    invariant every earlier in 0..at { ids.get(file.items[earlier].id) == earlier + 1 }

    if ids.has(item.id) { fail Damage.repeated(item.id) }
    ids[item.id] = at + 1
  }

  var children: List<List<Link>> = [resolve(file.top, ids)]
  for item in file.items { children.push(resolve(item.children, ids)) }
  children
}

fn resolve(links: [SavedLink], ids: Map<Int, Id>) -> List<Link> {
  claim succeeds == every link in links { ids.has(link.id) }
  claim if succeeds {
    result.size == links.size and every index, link in links {
      ids.get(link.id) == result[index].item and result[index].is_folded == link.folded
    }
  }

  links.map(link => Link {
    item: ids.get(link.id) else fail Damage.missing(link.id),
    is_folded: link.folded,
  })
}

// **An outline comes back from its file** with the same titles, ticks, order, folds and mirrors.
// The one refusal that this leaves open is the graph library finding a loop where there's none.
// This is only here to be proved.
pub fn write_and_read_back(outline: Outline) -> Outline {
  claim if succeeds {
    result.is_copy_of(outline, [root] + placed_ids(outline))
  } else {
    fails Damage.inside_itself(_)
  }

  decode(encode(outline))
}
