// The lemmas behind the claims in edit_rules.stet.
part of page

proof fn inserting_adds_one(links: [[Link]], parent: Int, index: Int, link: Link, id: Int) {
  require 0 <= parent < links.size and 0 <= index <= links[parent].size

  claim place_count(with_link(links, parent, index, link), id)
    == place_count(links, id) + Int(link.item == id)
}

proof fn opening_keeps_count(links: [[Link]], place: Place, id: Int) {
  claim place_count(with_open(links, place), id) == place_count(links, id)
}

proof fn putting_adds_one(
  page: Page,
  after: Page,
  others: [[Link]],
  link: Link,
  target: Target,
  id: Int,
) {
  require page.has_put(after, others, link, target)

  claim place_count(after.outline.links(), id) == place_count(others, id) + Int(link.item == id)

  parent = item_of(page.outline, target.parent)
  opening_keeps_count(
    with_link(others, parent, target.index, link),
    place_of(page.outline, target.parent),
    id,
  )
}

proof fn removing_takes_one(links: [[Link]], place: Place, id: Int) {
  require place.parent < links.size and place.index < links[place.parent].size

  claim place_count(without_link(links, place), id)
    == place_count(links, id) - Int(links[place.parent][place.index].item == id)
}

proof fn moving_keeps_count(page: Page, after: Page, mark: Place, target: Target, id: Int) {
  require page.outline.has_place(mark) and page.has_moved(after, mark, target)
  require 0 <= target.index <= children_of(page.outline, target.parent).size

  claim place_count(after.outline.links(), id) == place_count(page.outline.links(), id)

  (links, link, place) = (page.outline.links(), link_in(page.outline, mark), page.place_for(target))
  inserting_adds_one(links, place.parent, target.index, link, id)
  opening_keeps_count(
    with_link(links, place.parent, target.index, link),
    place_of(page.outline, target.parent),
    id,
  )
  removing_takes_one(page.with_put(links, link, target), place_after_insert(mark, place), id)
}

proof fn lifting_takes_one(page: Page, id: Int) {
  require page.has_selection()

  claim place_count(page.other_links(), id)
    == place_count(page.outline.links(), id) - Int(page.selected_link().item == id)
}

proof fn links_survive(page: Page, change: Edit, after: Page) {
  require page.allows(change) and page.becomes(after, change) and change is not :merge

  claim page.outline.items.size <= after.outline.items.size
  claim every parent, links in page.outline.links() {
    every link in links {
      link.item == page.lifted_item(change)
        or after.outline.links()[parent].any(kept => kept.item == link.item)
    }
  }

  if page.target(change) is some(target) {
    (others, link) = match change {
      :add(_, _) => (page.outline.links() + [[]], Link { item: page.outline.items.size })
      :put_held(_) => (page.outline.links(), page.link_to_put() else Link { item: root })
      else => (page.other_links(), page.selected_link())
    }

    putting_drops_nothing(page, others, link, target)
    if change is :put_held(_) and page.held is some(:cut(mark)) {
      removing_drops_one(
        page.with_put(others, link, target),
        place_after_insert(mark, page.place_for(target)),
      )
    }
  }

  removing_drops_one(page.outline.links(), place_of(page.outline, page.cursor))
}

proof fn putting_drops_nothing(page: Page, others: [[Link]], added: Link, target: Target) {
  claim every parent, links in others {
    every link in links {
      page.with_put(others, added, target)[parent].any(kept => kept.item == link.item)
    }
  }
}

proof fn removing_drops_one(all: [[Link]], place: Place) {
  claim every parent, links in all {
    every index, link in links {
      (parent == place.parent and index == place.index)
        or without_link(all, place)[parent].any(kept => kept.item == link.item)
    }
  }
}

// Counts the places under the first `parents` items, which may have only one of the two.
proof fn merging_moves_places(
  before: Outline,
  after: Outline,
  kept: Id,
  duplicate: Id,
  id: Id,
  parents: Int,
) {
  require after.is_merge_of(before, kept, duplicate) and 0 <= parents <= before.items.size
  require not before.contains(kept, duplicate) and not before.contains(duplicate, kept)
  decreases parents

  spec moved = place_count(before.links()[..parents], duplicate)
  spec adopted = before.links()[duplicate].count(link => link.item == id)
  claim place_count(after.links()[..parents], id) - place_count(before.links()[..parents], id)
    == (if id == kept { moved } else if id == duplicate { -moved } else { 0 })
      + (if kept < parents { adopted } else { 0 })
      - (if duplicate < parents { adopted } else { 0 })

  if parents > 0 {
    merging_moves_places(before, after, kept, duplicate, id, parents - 1)
    no_item_is_inside_itself(before, duplicate)
    redirecting_moves_places(before.links()[parents - 1], kept, duplicate, id)
  }
}

proof fn redirecting_moves_places(links: [Link], kept: Id, duplicate: Id, id: Id) {
  require kept != duplicate

  spec moved = links.count(link => link.item == duplicate)
  claim redirected(links, duplicate, kept).count(link => link.item == id)
    == links.count(link => link.item == id)
      + if id == kept { moved } else if id == duplicate { -moved } else { 0 }
}
