// The outline: items, and the links that place them under each other. It knows nothing about the
// screen.
//
// A mirror is just another link to the same item, so no appearance is the original.
part proofs/outline

import unicode
import ./shared_list { SharedList }

// An item's position in the outline's list.
pub type Id = Size

// The unseen item that holds the top level.
pub const root: Id = 0

// A title is one line, and is safe to send to a terminal.
pub type Title = Text
  where it.chars.all(char => not char.is_unsafe_to_print()), "can't hold control characters"

// One appearance of an item under a parent. Each appearance is folded by itself.
pub data Link { item: Id, is_folded: Bool = false }

// `is_done` counts only while the item has no children.
pub data Item { title: Title, is_done: Bool = false, children: List<Link> = [] }

// A position among a parent's children.
pub data Place { parent: Id, index: Size }

// The change would have put an item inside itself.
pub data InsideItself {}

// A number that's greater for a parent than for its children. Only proofs have these.
spec data Height { value: Int }

// Items are never dropped from the list, so an Id stays valid after its last link is removed.
pub type Outline { pub readonly items: SharedList<Item>, heights: ProofOnly<List<Height>> }
  claim @items.size > root and @heights.size == @items.size
  claim every height in @heights { height.value >= 0 }
  // Every link leads to a real item, and downhill, so no chain of links comes back to its start.
  claim every parent, item in @items.all() {
    every link in item.children {
      link.item < @items.size and @heights[link.item].value < @heights[parent].value
    }
  }

// Whether `inner` is `outer`, or can be reached from it by following links.
pub spec fn Outline.contains(self, outer: Int, inner: Int) -> Bool {
  decreases if 0 <= outer < @items.size { @heights[outer].value } else { 0 }

  0 <= outer < @items.size
    and (outer == inner or any link in @items.all()[outer].children { @contains(link.item, inner) })
}

// Each item's title and tick, by its Id.
pub spec fn Outline.texts(self) -> [(Title, Bool)] {
  @items.all().map(item => (item.title, item.is_done))
}

// Each item's children, by its Id.
pub spec fn Outline.links(self) -> [[Link]] { @items.all().map(item => item.children[..]) }

pub spec fn Outline.has_place(self, place: Place) -> Bool {
  place.parent < @items.size and place.index < @items.all()[place.parent].children.size
}

// Whether a place has a row, as one in a removed branch doesn't.
pub spec fn Outline.shows(self, place: Place) -> Bool {
  @has_place(place) and @contains(root, place.parent)
}

// Whether two outlines are the same but for their folds.
pub spec fn Outline.has_contents_of(self, other: Outline) -> Bool {
  @items.size == other.items.size and every id, item in @items.all() {
    item.title == other.items.all()[id].title
      and item.is_done == other.items.all()[id].is_done
      and item.children.size == other.items.all()[id].children.size
      and every index, link in item.children {
        link.item == other.items.all()[id].children[index].item
      }
  }
}

// Whether this is a copy of some of the original's items, in which item `id` stands for its
// `old_ids[id]`. No two stand for the same one, so a mirror is still a mirror, and nothing else is.
pub spec fn Outline.is_copy_of(self, original: Outline, old_ids: [Int]) -> Bool {
  old_ids.size == @items.size
    and old_ids[root] == root
    and old_ids.all_distinct(id => id)
    and (every old_id in old_ids { 0 <= old_id < original.items.size })
    and every id, item in @items.all() {
      was = original.items.all()[old_ids[id]]
      (id == root or (item.title == was.title and item.is_done == was.is_done))
        and item.children.size == was.children.size
        and every index, link in item.children {
          old_ids[link.item] == was.children[index].item
            and link.is_folded == was.children[index].is_folded
        }
    }
}

// Whether this is `before` with the duplicate merged into the kept item. The duplicate is left with
// no places and no children.
pub spec fn Outline.is_merge_of(self, before: Outline, kept: Id, duplicate: Id) -> Bool {
  kept < before.items.size
    and duplicate < before.items.size
    and @items.size == before.items.size
    and every id, item in before.items.all() {
      now = @items.all()[id]
      now.title == item.title
        and now.is_done == item.is_done
        and now.children
          == if id == kept {
            item.children + before.items.all()[duplicate].children
          } else if id == duplicate {
            []
          } else {
            redirected(item.children, duplicate, kept)
          }
    }
}

pub spec fn redirected(links: [Link], from: Id, to: Id) -> [Link] {
  links.map(link => if link.item == from {
    Link { item: to, is_folded: link.is_folded }
  } else {
    link
  })
}

// **No item is inside itself,** at any depth, in any outline that the program can make.
pub proof fn no_item_is_inside_itself(outline: Outline, id: Id) {
  require id < outline.items.size

  claim every link in outline.items.all()[id].children { not outline.contains(link.item, id) } by {
    contents_are_lower(outline, link.item, id)
  }
}

pub fn Outline.new() -> Outline {
  var items = SharedList.new<Item>()
  items.push(Item { title: "" })
  Outline { items, heights: proof_only([Height { value: 0 }]) }
}

pub fn Outline.item_in(self, place: Place) -> Id {
  @items.at(place.parent).children[place.index].item
}

// Returns this item and everything under it. Each is visited once, however often it appears.
pub fn Outline.branch(self, top: Id) -> Set<Id> {
  require top < @items.size

  claim every id in result { id < @items.size }
  claim every id in 0..@items.size { result.has(id) == @contains(top, id) }

  var found = Set<Id>(), waiting: List<Id> = [top]
  found.add(top)
  while waiting.pop() is some(parent) {
    invariant found.has(top) and every id in waiting { found.has(id) }
    invariant every id in found { id < @items.size and @contains(top, id) }
    invariant every id in found { waiting.has(id) or has_children_of(found, @items.all()[id]) }

    for at, link in @items.at(parent).children {
      invariant found.has(top) and every id in waiting { found.has(id) }
      invariant every id in found { id < @items.size and @contains(top, id) }
      invariant every id in found {
        id == parent or waiting.has(id) or has_children_of(found, @items.all()[id])
      }

      invariant every i in 0..at { found.has(@items.all()[parent].children[i].item) }

      proof contains_child(self, top, parent, at)
      if found.add(link.item) { waiting.push(link.item) }
    }
  }

  prove every id in 0..@items.size {
    if @contains(top, id) { found.has(id) }
  } by {
    closed_set_has_contents(self, found, top, id)
  }

  found
}

// Makes an item, which appears nowhere until it's inserted.
pub fn Outline.create(edit self, take title: Title) -> Id {
  claim result == old @items.size
    and @items.all() == (old @items).all() + [Item { title: old title }]

  @items.push(Item { title })
  @heights = proof_only(@heights + [Height { value: 0 }])
  @items.size - 1
}

// Adds an appearance of an item.
pub fn Outline.insert(edit self, place: Place, link: Link) {
  require place.parent < @items.size and link.item < @items.size
  require place.index <= @items.at(place.parent).children.size

  // It's refused only if it has to be.
  claim fails == (old self).contains(link.item, place.parent)
  claim if fails { @items.all() == (old @items).all() }

  spec parent = (old @items).all()[place.parent]
  claim if succeeds {
    @items.all() == (old @items).all().with_item_at(place.parent, @items.all()[place.parent])
      and @items.all()[place.parent].title == parent.title
      and @items.all()[place.parent].is_done == parent.is_done
      and @items.all()[place.parent].children
        == parent.children[..place.index] + [link] + parent.children[place.index..]
  }

  inside = @branch(link.item)
  if inside.has(place.parent) { fail InsideItself {} }

  proof raising_keeps_links_downhill(self, link.item)
  @heights = proof_only(raised_above(self, link.item))
  edit_item(edit @items, place.parent, item => item.children.insert(place.index, link))
}

// Takes out one appearance, and returns its link.
pub fn Outline.remove(edit self, place: Place) -> Link {
  require place.parent < @items.size and place.index < @items.at(place.parent).children.size

  spec parent = (old @items).all()[place.parent]
  claim result == parent.children[place.index]

  // **Every other appearance stays,** and so does all that's under the item.
  claim @items.all() == (old @items).all()
    .with_item_at(place.parent, Item { ..parent, children: parent.children.without(place.index) })

  link = @items.at(place.parent).children[place.index]
  edit_item(edit @items, place.parent, item => _ = item.children.remove(place.index))
  link
}

// Gives the kept item all of the duplicate's places and children.
pub fn Outline.merge(edit self, kept: Id, duplicate: Id) {
  require kept < @items.size and duplicate < @items.size

  claim fails == ((old self).contains(kept, duplicate) or (old self).contains(duplicate, kept))
  claim if fails {
    @items.all() == (old @items).all()
  } else {
    @is_merge_of(old self, kept, duplicate)
  }

  if @branch(kept).has(duplicate) or @branch(duplicate).has(kept) { fail InsideItself {} }

  proof merging_keeps_links_downhill(self, kept, duplicate)
  @heights = proof_only(raised_for_merge(self, kept, duplicate))

  // During a key, each `edit_item` copies a chunk, which is too slow for 100,000 places.
  @items = @items.map(item => Item {
    ..item,
    children: item.children.map(link => if link.item == duplicate {
      Link { ..link, item: kept }
    } else {
      link
    }),
  })

  var adopted = List<Link>()
  edit_item(edit @items, duplicate, item => swap(edit item.children, edit adopted))
  edit_item(edit @items, kept, item => item.children.extend(adopted))
}

pub fn Outline.rename(edit self, id: Id, take title: Title) {
  require id < @items.size

  claim @items.all()
    == (old @items).all().with_item_at(id, Item { ..(old @items).all()[id], title: old title })

  edit_item(edit @items, id, item => item.title = title)
}

pub fn Outline.set_done(edit self, id: Id, is_done: Bool) {
  require id < @items.size

  claim @items.all()
    == (old @items).all().with_item_at(id, Item { ..(old @items).all()[id], is_done })

  edit_item(edit @items, id, item => item.is_done = is_done)
}

pub fn Outline.set_folded(edit self, place: Place, is_folded: Bool) {
  require place.parent < @items.size and place.index < @items.at(place.parent).children.size

  spec parent = (old @items).all()[place.parent]
  spec link = Link { item: parent.children[place.index].item, is_folded }
  claim @items.all() == (old @items).all().with_item_at(place.parent, Item {
    ..parent,
    children: parent.children.with_item_at(place.index, link),
  })

  edit_item(edit @items, place.parent, item => item.children[place.index].is_folded = is_folded)
}

// Takes the item out to change it, so that a long list of children isn't copied.
fn edit_item(edit items: SharedList<Item>, id: Id, change: fn(edit Item)) {
  var item = items.exchange(id, Item { title: "" })
  change(edit item)
  _ = items.exchange(id, item)
}

// Turns what was typed or pasted into a title, or returns none if it's blank.
pub fn title_of(typed: Str) -> Title? {
  var line = ""
  for char in typed.chars {
    line.push_char(if char.is_unsafe_to_print() { ' ' } else { char })
  }

  title = unicode.trim(line)
  if title.is_empty() { none } else { Title(title) }
}
