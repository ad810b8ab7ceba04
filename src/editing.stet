// The edits that the user makes at the cursor.
//
// An edit at the cursor only changes the children of items at or below the zoom. No item is twice
// on one route, so however it shows in other mirrors, the route to the cursor's parent stays valid.
// But a row that's cut can come from anywhere, so its put has to mend the route. A merge changes
// links anywhere too, but moves none that's on the way to the cursor.
part of page

// Where an item goes, from the selected row.
pub type Spot = below | above | inside

pub type Edit =
  | add(Spot, Title)
  | rename(Title)
  | toggle_done
  | toggle_item(Id)  // any item, wherever the cursor is
  | indent
  | outdent
  | move_up
  | move_down
  | remove
  | put_held(Spot)
  | merge  // the selected item into the held one

pub type Refusal =
  | nothing_selected
  | nothing_held
  | nothing_above
  | nothing_below
  | outermost
  | inside_itself
  | still_cut
  | same_item
  | only_place

// This works on a copy, so a move that's refused halfway loses nothing.
pub fn Page.edited(self, change: Edit) -> Page {
  claim never panics
  claim succeeds == @allows(change)
  claim if succeeds { @becomes(result, change) }

  var page = copy self
  match change {
    :add(spot, title) => {
      id = page.outline.create(title)
      proof rows.route_survives(@outline, page.outline, @cursor)
      page.put(spot, Link { item: id })
    }
    :rename(title) => {
      page.outline.rename(@selected() else fail Refusal.nothing_selected, title)
      proof rows.route_survives(@outline, page.outline, @cursor)
    }
    :toggle_done => {
      progress.toggle(edit page.outline, @selected() else fail Refusal.nothing_selected)
      proof rows.route_survives(@outline, page.outline, @cursor)
    }
    :toggle_item(id) => {
      if id >= @outline.items.size { fail Refusal.nothing_selected }
      progress.toggle(edit page.outline, id)
      proof rows.route_survives(@outline, page.outline, @cursor)
    }
    :indent => page.indent()
    :outdent => page.outdent()
    :move_up => page.move_up()
    :move_down => page.move_down()
    :remove => {
      parent = @selected_place().parent
      _ = page.lift()
      page.keep_finished(parent, @outline)
    }
    :put_held(spot) => {
      link = @held_link() else fail Refusal.nothing_held
      page.put(spot, link)
      if @held is some(:cut(mark)) {
        proof marked_row_is_left(self, page, mark, spot)
        page.take_out_marked()
        page.keep_finished(mark.parent, @outline)
      }

      page.held = :loose(Link { item: link.item })
    }
    :merge => page.merge()
  }

  page
}

fn Page.selected_place(self) -> Place {
  if @selected() is none { fail Refusal.nothing_selected }
  place_at(@outline, @cursor)
}

// Inserts a link under a row or the zoomed branch, opens that row, and moves the cursor to the
// link.
fn Page.insert(edit self, take parent: Route, index: Size, link: Link) {
  proved require rows.is_shown(@outline, @zoom, parent)
  proved require index <= children_of(@outline, parent).size and link.item < @outline.items.size

  claim never panics
  claim fails == (old @outline).contains(link.item, item_of(old @outline, old parent))
  claim @zoom == old @zoom and @outline.texts() == (old @outline).texts()
  claim if succeeds {
    target = Target { parent: old parent, index }
    (old self).has_put(self, (old @outline).links(), link, target)
      and @held == held_after_insert(old @held, (old self).place_for(target))
      and every depth in 0..=target.parent.size {
        item_of(@outline, @cursor[..depth]) == item_of(old @outline, target.parent[..depth])
      }
  }

  spec before = @outline
  place = Place { parent: item_at(@outline, parent), index }
  @outline.insert(place, link) catch _ { fail Refusal.inside_itself }
  if @held is some(:cut(mark)) and mark.parent == place.parent and mark.index >= index {
    @held = :cut(Place { ..mark, index: mark.index + 1 })
  }

  proof rows.route_survives(before, @outline, parent)
  if parent.size > @zoom {
    spec linked = @outline
    @outline.set_folded(place_at(@outline, parent), false)
    proof rows.route_survives(linked, @outline, parent[..parent.size - 1])
  }

  @cursor = parent + [index]
}

// Takes out the selected link. The cursor goes to the next sibling, or else the one before, or else
// the parent.
fn Page.lift(edit self) -> Link {
  claim never panics
  claim succeeds == (old self).has_selection()
  claim @zoom == old @zoom and @outline.texts() == (old @outline).texts()
  claim if succeeds {
    result == (old self).selected_link()
      and @held == (old self).held_after_removal()
      and @outline.links() == (old self).other_links()
      and @cursor == (old self).cursor_after_removal()
  }

  place = @selected_place()
  link = @outline.remove(place)
  proof rows.route_survives(old @outline, @outline, @cursor[..@cursor.size - 1])
  if @held is some(:cut(mark)) and mark.parent == place.parent {
    if mark.index == place.index { @held = :loose(link) }
    if mark.index > place.index { @held = :cut(Place { ..mark, index: mark.index - 1 }) }
  }

  remaining = @outline.items.at(place.parent).children.size
  _ = @cursor.pop()
  if remaining > 0 { @cursor.push(min(place.index, remaining - 1)) }
  link
}

// Ends a move, once the cursor is on the marked row's new appearance.
fn Page.take_out_marked(edit self) {
  proved require @is_on_a_copy_of_the_mark()

  claim never panics
  claim @zoom == old @zoom and @outline.texts() == (old @outline).texts()
  claim old @held is some(:cut(mark))
    and @outline.links() == without_link((old @outline).links(), mark)
    and @cursor == rows.route_without(old @outline, old @cursor, mark)
    and @selected_link() == (old self).selected_link()
    and place_of(@outline, @cursor).parent == place_of(old @outline, old @cursor).parent

  some(:cut(mark)) = @held else panic("a row is marked")
  proof route_avoids_the_mark(self, mark)
  @cursor = rows.close_gap(@outline, @cursor, mark)
  @held = :loose(@outline.remove(mark))
  proof rows.route_survives_removal(old @outline, @outline, old @cursor, mark)
}

// A branch that has lost its last row is now a task, and is ticked if it was finished before.
fn Page.keep_finished(edit self, branch: Id, before: Outline) {
  proved require branch < @outline.items.size and @outline.texts() == before.texts()

  claim never panics
  claim @zoom == old @zoom and @cursor == old @cursor and @held == old @held
  claim @outline.links() == (old @outline).links()
  claim @outline.texts() == texts_after_leaving(before, branch, @outline.links())
  claim place_of(@outline, @cursor) == place_of(old @outline, @cursor)

  if branch == root or not @outline.items.at(branch).children.is_empty() { return }
  if not progress.of(before, branch).is_complete() { return }
  @outline.set_done(branch, true)
  proof rows.route_survives(old @outline, @outline, @cursor)
}

fn Page.put(edit self, spot: Spot, link: Link) {
  require link.item < @outline.items.size

  if spot is :inside or @selected() is none {
    return @insert(@cursor, child_count(@outline, @cursor), link)
  }

  @insert(parent_of(@cursor), index_of(@cursor) + Int(spot is :below), link)
}

// Moves the selected link. `parent` and `index` are as they'll be once it has been taken out.
fn Page.move(edit self, take parent: Route, index: Size) {
  // Taking the link out mustn't shift or hide the new parent's row.
  proved require @cursor.size > @zoom and rows.is_shown(@outline, @zoom, parent)
  proved require parent.is_prefix_of(parent_of(@cursor))
    or (index_of(@cursor) > 0 and parent == parent_of(@cursor) + [index_of(@cursor) - 1])
  proved require index <= @other_links()[item_of(@outline, parent)].size

  spec moved = (old self).selected_link()
  claim never panics
  claim fails == (old @outline).contains(moved.item, item_of(old @outline, old parent))
  claim @zoom == old @zoom and @outline.texts() == (old @outline).texts()
  claim if succeeds {
    target = Target { parent: old parent, index }
    (old self).has_put(self, (old self).other_links(), moved, target)
      and @held == (old self).held_after_move(target)
  }

  is_marked = @held == Held.cut(@selected_place())
  link = @lift()
  @insert(parent, index, link)
  if is_marked { @held = :cut(place_at(@outline, @cursor)) }
}

fn Page.merge(edit self) {
  claim never panics
  claim succeeds == (old self).allows(:merge)
  claim if succeeds { (old self).becomes(self, :merge) }

  kept = @held_link()?.item else fail Refusal.nothing_held

  // A mark in a branch that has been removed is on no row, so its item is only held.
  if @held is some(:cut(mark)) and @outline.branch(root).has(mark.parent) { fail Refusal.still_cut }
  duplicate = @selected() else fail Refusal.nothing_selected
  if duplicate == kept { fail Refusal.same_item }
  @outline.merge(kept, duplicate) catch _ { fail Refusal.inside_itself }
  proof cursor_survives_merge(old self, @outline, kept)
  @held = :loose(Link { item: kept })
}

fn Page.indent(edit self) {
  index = @selected_place().index
  if index == 0 { fail Refusal.nothing_above }
  sibling = parent_of(@cursor) + [index - 1]
  @move(sibling, child_count(@outline, sibling))
}

fn Page.outdent(edit self) {
  if @selected() is none { fail Refusal.nothing_selected }
  if @cursor.size == @zoom + 1 { fail Refusal.outermost }
  parent = parent_of(@cursor)
  @move(parent_of(parent), index_of(parent) + 1)
}

fn Page.move_up(edit self) {
  index = @selected_place().index
  if index == 0 { fail Refusal.nothing_above }
  @move(parent_of(@cursor), index - 1)
}

fn Page.move_down(edit self) {
  index = @selected_place().index
  if index + 1 == child_count(@outline, parent_of(@cursor)) { fail Refusal.nothing_below }
  @move(parent_of(@cursor), index + 1)
}
