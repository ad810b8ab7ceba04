// The edits that the user makes at the cursor.
//
// An edit only changes the children of items at or below the zoom. No item is twice on one route,
// so however an edit shows in other mirrors, the route to the cursor's parent stays valid.
part of page

// Where an item goes, from the selected row.
pub type Spot = below | above | inside

pub type Edit =
  | add(Spot, Title)
  | rename(Title)
  | toggle_done
  | indent
  | outdent
  | move_up
  | move_down
  | remove
  | cut
  | put_held(Spot)

pub table Refusal  | message: Str {
  nothing_selected | "There's no item here yet."
  nothing_held     | "Pick up an item first."
  nothing_above    | "It's already first in its branch."
  nothing_below    | "It's already last in its branch."
  outermost        | "It's already at the outermost level on this screen."
  inside_itself    | "That would put an item inside itself."
}

// This works on a copy, so a move that's refused halfway loses nothing.
pub fn Page.edited(self, change: Edit) -> Page {
  var page = copy self
  match change {
    :add(spot, title) => page.put(spot, page.outline.create(title))
    :rename(title) => page.outline.rename(@selected() else fail Refusal.nothing_selected, title)
    :toggle_done =>
      progress.toggle(edit page.outline, @selected() else fail Refusal.nothing_selected)
    :indent => page.indent()
    :outdent => page.outdent()
    :move_up => page.move_up()
    :move_down => page.move_down()
    :remove => _ = page.lift()
    :cut => {
      page.hold_selected()
      _ = page.lift()
    }
    :put_held(spot) => page.put(spot, @held else fail Refusal.nothing_held)
  }

  page
}

fn Page.selected_place(self) -> Place {
  if @selected() is none { fail Refusal.nothing_selected }
  place_at(@outline, @cursor)
}

// Inserts a link under a row or the zoomed branch, opens that row, and moves the cursor to the
// link.
fn Page.insert(edit self, take parent: Route, index: Size, link: Link) {
  @outline.insert(Place { parent: item_at(@outline, parent), index }, link) catch _ {
    fail Refusal.inside_itself
  }

  if parent.size > @zoom { @outline.set_folded(place_at(@outline, parent), false) }
  @cursor = parent + [index]
}

// Takes out the selected link. The cursor goes to the next sibling, or else the one before, or else
// the parent.
fn Page.lift(edit self) -> Link {
  place = @selected_place()
  link = @outline.remove(place)
  remaining = @outline.items.at(place.parent).children.size
  _ = @cursor.pop()
  if remaining > 0 { @cursor.push(min(place.index, remaining - 1)) }
  link
}

fn Page.put(edit self, spot: Spot, item: Id) {
  link = Link { item }
  if spot is :inside or @selected() is none {
    return @insert(@cursor, child_count(@outline, @cursor), link)
  }

  @insert(parent_of(@cursor), index_of(@cursor) + Int(spot is :below), link)
}

// Moves the selected link. `parent` and `index` are as they'll be once it has been taken out.
fn Page.move(edit self, take parent: Route, index: Size) { @insert(parent, index, @lift()) }

fn Page.indent(edit self) {
  index = @selected_place().index
  if index == 0 { fail Refusal.nothing_above }
  sibling = parent_of(@cursor) + [index - 1]
  @move(sibling, child_count(@outline, sibling))
}

fn Page.outdent(edit self) {
  if @selected() is none { fail Refusal.nothing_selected }
  if @cursor.size == @zoom + 1 { fail Refusal.outermost }
  parent = parent_of(@cursor)
  @move(parent_of(parent), index_of(parent) + 1)
}

fn Page.move_up(edit self) {
  index = @selected_place().index
  if index == 0 { fail Refusal.nothing_above }
  @move(parent_of(@cursor), index - 1)
}

fn Page.move_down(edit self) {
  index = @selected_place().index
  if index + 1 == child_count(@outline, parent_of(@cursor)) { fail Refusal.nothing_below }
  @move(parent_of(@cursor), index + 1)
}
