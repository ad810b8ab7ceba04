// The lemmas behind the claims in edit_rules.stet.
part of page

proof fn inserting_adds_one(links: [[Link]], parent: Int, index: Int, link: Link, id: Int) {
  require 0 <= parent < links.size and 0 <= index <= links[parent].size

  claim place_count(with_link(links, parent, index, link), id)
    == place_count(links, id) + Int(link.item == id)
}

proof fn opening_keeps_count(links: [[Link]], place: Place, id: Int) {
  claim place_count(with_open(links, place), id) == place_count(links, id)
}

proof fn putting_adds_one(
  page: Page,
  after: Page,
  others: [[Link]],
  link: Link,
  target: Target,
  id: Int,
) {
  require page.has_put(after, others, link, target)

  claim place_count(after.outline.links(), id) == place_count(others, id) + Int(link.item == id)

  parent = item_of(page.outline, target.parent)
  inserting_adds_one(others, parent, target.index, link, id)
  opening_keeps_count(
    with_link(others, parent, target.index, link),
    place_of(page.outline, target.parent),
    id,
  )
}

proof fn lifting_takes_one(page: Page, id: Int) {
  require page.has_selection()

  claim place_count(page.other_links(), id)
    == place_count(page.outline.links(), id) - Int(page.selected_link().item == id)
}

proof fn links_survive(page: Page, change: Edit, after: Page) {
  require page.allows(change) and page.becomes(after, change)

  claim page.outline.items.size <= after.outline.items.size
  claim every parent, links in page.outline.links() {
    every link in links {
      (link.item == page.selected_link().item
          and change is :remove | :indent | :outdent | :move_up | :move_down)
        or after.outline.links()[parent].any(kept => kept.item == link.item)
    }
  }
}
