// The lemmas behind outline.stet's claims.
part of outline

proof fn contents_are_lower(outline: Outline, outer: Int, inner: Int) {
  require 0 <= outer < outline.items.size
  decreases outline.heights[outer].value

  claim if outline.contains(outer, inner) {
    0 <= inner < outline.items.size and outline.heights[inner].value <= outline.heights[outer].value
  }

  if outline.items.all()[outer].children.first_where(link => outline.contains(link.item, inner))
      is some(link) {
    contents_are_lower(outline, link.item, inner)
  }
}

pub proof fn contains_child(outline: Outline, outer: Int, parent: Int, index: Int) {
  require 0 <= outer < outline.items.size and 0 <= parent < outline.items.size
  require 0 <= index < outline.items.all()[parent].children.size and outline.contains(outer, parent)
  decreases outline.heights[outer].value

  spec child = outline.items.all()[parent].children[index].item
  claim outline.contains(outer, child)

  if outline.items.all()[outer].children.first_where(link => outline.contains(link.item, parent))
      is some(link) {
    contains_child(outline, link.item, parent, index)
  }
}

pub spec fn has_children_of(ids: Set<Id>, item: Item) -> Bool {
  every link in item.children { ids.has(link.item) }
}

pub proof fn closed_set_has_contents(outline: Outline, ids: Set<Id>, outer: Id, inner: Id) {
  require every id in ids {
    id < outline.items.size and has_children_of(ids, outline.items.all()[id])
  }

  require outer < outline.items.size and ids.has(outer) and outline.contains(outer, inner)
  decreases outline.heights[outer].value

  claim ids.has(inner)

  if outline.items.all()[outer].children.first_where(link => outline.contains(link.item, inner))
      is some(link) {
    closed_set_has_contents(outline, ids, link.item, inner)
  }
}

// Lifts every item outside the branch above its top, so that any of them can link to it.
spec fn raised_above(outline: Outline, top: Int) -> [Height] {
  require 0 <= top < outline.items.size

  range_list(0, outline.items.size).map(id => Height {
    value: outline.heights[id].value
      + (if outline.contains(top, id) { 0 } else { outline.heights[top].value + 1 }),
  })
}

proof fn raising_keeps_links_downhill(outline: Outline, top: Int) {
  require 0 <= top < outline.items.size

  spec raised = raised_above(outline, top)
  claim every parent in 0..outline.items.size {
    every index, link in outline.items.all()[parent].children {
      raised[link.item].value < raised[parent].value
    }
  } by {
    if outline.contains(top, parent) { contains_child(outline, top, parent, index) }
  }
}

// Lifts the kept item above the children of both, and all that holds either above that.
spec fn raised_for_merge(outline: Outline, kept: Int, duplicate: Int) -> [Height] {
  require 0 <= kept < outline.items.size and 0 <= duplicate < outline.items.size

  merged = outline.heights[kept].value + outline.heights[duplicate].value
  range_list(0, outline.items.size).map(id => Height {
    value: if id == kept {
      merged
    } else if outline.contains(id, kept) or outline.contains(id, duplicate) {
      outline.heights[id].value + merged + 1
    } else {
      outline.heights[id].value
    },
  })
}

proof fn merging_keeps_links_downhill(outline: Outline, kept: Id, duplicate: Id) {
  require kept < outline.items.size and duplicate < outline.items.size
  require not outline.contains(kept, duplicate) and not outline.contains(duplicate, kept)

  spec raised = raised_for_merge(outline, kept, duplicate)
  claim every parent in 0..outline.items.size {
    every link in outline.items.all()[parent].children {
      raised[merged_id(link.item, kept, duplicate)].value
        < raised[merged_id(parent, kept, duplicate)].value
    }
  } by {
    no_item_is_inside_itself(outline, parent)
  }
}

// The item that stands for this one after a merge.
pub spec fn merged_id(id: Int, kept: Int, duplicate: Int) -> Int {
  if id == duplicate { kept } else { id }
}

pub proof fn merge_keeps_contents(
  before: Outline,
  after: Outline,
  kept: Id,
  duplicate: Id,
  outer: Int,
  inner: Int,
) {
  require after.is_merge_of(before, kept, duplicate) and 0 <= outer < before.items.size
  require not before.contains(kept, duplicate) and not before.contains(duplicate, kept)
  decreases before.heights[outer].value

  claim if before.contains(outer, inner) {
    after.contains(merged_id(outer, kept, duplicate), merged_id(inner, kept, duplicate))
  }

  links = before.items.all()[outer].children
  if links.find_where(link => before.contains(link.item, inner)) is some(index) {
    merge_keeps_contents(before, after, kept, duplicate, links[index].item, inner)
  }
}

// An item that has no links to it is inside nothing else.
pub proof fn unlinked_is_nowhere(outline: Outline, outer: Int, inner: Int) {
  require 0 <= outer < outline.items.size
  require every item in outline.items.all() {
    every link in item.children { link.item != inner }
  }

  decreases outline.heights[outer].value

  claim outline.contains(outer, inner) == (outer == inner)

  if outline.items.all()[outer].children.first_where(link => outline.contains(link.item, inner))
      is some(link) {
    unlinked_is_nowhere(outline, link.item, inner)
  }
}

pub proof fn contains_chain(outline: Outline, outer: Int, middle: Int, inner: Int) {
  decreases if 0 <= outer < outline.items.size { outline.heights[outer].value } else { 0 }

  claim if outline.contains(outer, middle) and outline.contains(middle, inner) {
    outline.contains(outer, inner)
  }

  if 0 <= outer < outline.items.size
      and outline.items.all()[outer].children
          .first_where(link => outline.contains(link.item, middle))
        is some(link) {
    contains_chain(outline, link.item, middle, inner)
  }
}

// If a change drops only links to one item, all that a branch loses is still under that item.
pub proof fn contents_survive(
  before: Outline,
  after: Outline,
  dropped: Int,
  outer: Int,
  inner: Int,
) {
  require before.items.size <= after.items.size and 0 <= outer < before.items.size
  require every parent, links in before.links() {
    every link in links {
      link.item == dropped or after.links()[parent].any(kept => kept.item == link.item)
    }
  }

  decreases before.heights[outer].value

  claim if before.contains(outer, inner) and not after.contains(outer, inner) {
    outer != dropped
      and before.contains(outer, dropped)
      and before.contains(dropped, inner)
      and after.contains(dropped, inner)
  }

  if before.items.all()[outer].children.first_where(link => before.contains(link.item, inner))
      is some(link) {
    contents_survive(before, after, dropped, link.item, inner)
  }
}

// If a change drops no link, a branch loses nothing.
pub proof fn all_contents_survive(before: Outline, after: Outline, outer: Int, inner: Int) {
  require before.items.size <= after.items.size and 0 <= outer < before.items.size
  require every parent, links in before.links() {
    every link in links { after.links()[parent].any(kept => kept.item == link.item) }
  }

  claim if before.contains(outer, inner) { after.contains(outer, inner) }

  no_item = -1
  contents_survive(before, after, no_item, outer, inner)
}

pub proof fn copy_has_contents(
  copied: Outline,
  original: Outline,
  old_ids: [Int],
  outer: Int,
  inner: Int,
) {
  require copied.is_copy_of(original, old_ids)
  require 0 <= outer < copied.items.size and 0 <= inner < copied.items.size
  require original.contains(old_ids[outer], old_ids[inner])
  decreases copied.heights[outer].value

  claim copied.contains(outer, inner)

  if original.items.all()[old_ids[outer]].children
        .find_where(link => original.contains(link.item, old_ids[inner]))
      is some(index) {
    copy_has_contents(
      copied,
      original,
      old_ids,
      copied.items.all()[outer].children[index].item,
      inner,
    )
  }
}
