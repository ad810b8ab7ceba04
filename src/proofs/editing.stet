// The lemmas behind the claims in editing.stet.
part of page

// Whether the cursor is on another appearance of the marked row's item.
spec fn Page.is_on_a_copy_of_the_mark(self) -> Bool {
  @held is some(:cut(mark))
    and @has_selection()
    and mark != place_of(@outline, @cursor)
    and link_in(@outline, mark).item == @selected_link().item
}

// Halfway through the put of a cut, the mark is still on the old appearance.
proof fn marked_row_is_left(page: Page, halfway: Page, mark: Place, spot: Spot) {
  spec target = page.target(:put_held(spot)) else Target { parent: [], index: 0 }
  spec place = page.place_for(target)

  require page.held == Held.cut(mark)
  require page.has_put(halfway, page.outline.links(), link_in(page.outline, mark), target)
  require halfway.held == held_after_insert(page.held, place) and halfway.zoom == page.zoom
  require every depth in 0..=target.parent.size {
    item_of(halfway.outline, halfway.cursor[..depth])
      == item_of(page.outline, target.parent[..depth])
  }

  claim halfway.is_on_a_copy_of_the_mark()
  claim rows.route_without(halfway.outline, halfway.cursor, place_after_insert(mark, place))
    == rows.route_without(page.outline, target.parent + [place.index], mark)

  rows.route_has_no_repeats(page.outline, target.parent)
}

// The way to one appearance of an item never leads through another.
proof fn route_avoids_the_mark(page: Page, mark: Place) {
  require page.is_on_a_copy_of_the_mark() and page.held == Held.cut(mark)

  claim every depth, index in page.cursor {
    item_of(page.outline, page.cursor[..depth]) != mark.parent or index != mark.index
  } by {
    rows.route_has_no_repeats(page.outline, page.cursor)
    prove item_of(page.outline, page.cursor) == page.selected_link().item
    if depth + 1 < page.cursor.size {
      prove item_of(page.outline, page.cursor[..depth + 1]) != item_of(page.outline, page.cursor)
    }
  }
}

// The way to the duplicate's row leads through neither item, or one would be inside the other.
proof fn cursor_survives_merge(page: Page, after: Outline, kept: Id) {
  spec duplicate = page.selected_link().item

  require page.has_selection() and after.is_merge_of(page.outline, kept, duplicate)
  require not page.outline.contains(kept, duplicate)

  claim rows.is_cursor(after, page.zoom, page.cursor)
  claim link_in(after, place_of(after, page.cursor)) == Link { ..page.selected_link(), item: kept }

  rows.route_has_no_repeats(page.outline, page.cursor)
  prove every depth in 0..page.cursor.size {
    item_of(page.outline, page.cursor[..depth]) != kept
  } by {
    rows.route_stays_inside(page.outline, page.cursor, depth)
  }

  prove item_of(page.outline, page.cursor[..0]) == root
  rows.route_survives_merge(page.outline, after, kept, duplicate, page.cursor)
}
