// The edits that the user makes at the cursor.
//
// An edit only changes the children of items at or below the zoom. No item is twice on one route,
// so however an edit shows in other mirrors, the route to the cursor's parent stays valid.
part of page

// Where an item goes, from the selected row.
pub type Spot = below | above | inside

pub type Edit =
  | add(Spot, Title)
  | rename(Title)
  | toggle_done
  | indent
  | outdent
  | move_up
  | move_down
  | remove
  | cut
  | put_held(Spot)

pub table Refusal  | message: Str {
  nothing_selected | "There's no item here yet."
  nothing_held     | "Pick up an item first."
  nothing_above    | "It's already first in its branch."
  nothing_below    | "It's already last in its branch."
  outermost        | "It's already at the outermost level on this screen."
  inside_itself    | "That would put an item inside itself."
}

// This works on a copy, so a move that's refused halfway loses nothing.
pub fn Page.edited(self, change: Edit) -> Page {
  var page = copy self
  match change {
    :add(spot, title) => page.put(spot, page.outline.create(title))
    :rename(title) => page.outline.rename(@selected() else fail Refusal.nothing_selected, title)
    :toggle_done =>
      progress.toggle(edit page.outline, @selected() else fail Refusal.nothing_selected)
    :indent => page.indent()
    :outdent => page.outdent()
    :move_up => page.move_up()
    :move_down => page.move_down()
    :remove => page.remove()
    :cut => {
      page.hold_selected()
      page.remove()
    }
    :put_held(spot) => page.put(spot, @held else fail Refusal.nothing_held)
  }

  page
}

fn Page.selected_place(self) -> Place {
  if @selected() is none { fail Refusal.nothing_selected }
  place_at(@outline, @cursor)
}

// Inserts a link under the row at the cursor, and moves the cursor to it.
fn Page.insert_child(edit self, index: Size, link: Link) {
  @outline.insert(Place { parent: item_at(@outline, @cursor), index }, link) catch _ {
    fail Refusal.inside_itself
  }

  @fold(false)
  @cursor.push(index)
}

fn Page.append_child(edit self, link: Link) { @insert_child(child_count(@outline, @cursor), link) }

// Moves the cursor to its parent's row, and returns which child it was on.
fn Page.climb(edit self) -> Size { @cursor.pop() else panic("the root has no parent") }

// Takes out the selected link, and leaves the cursor on its parent.
fn Page.lift(edit self) -> Link {
  link = @outline.remove(@selected_place())
  _ = @climb()
  link
}

fn Page.put(edit self, spot: Spot, item: Id) {
  link = Link { item }
  if @selected() is none { return @append_child(link) }
  match spot {
    :below => @insert_child(@climb() + 1, link)
    :above => @insert_child(@climb(), link)
    :inside => @append_child(link)
  }
}

fn Page.indent(edit self) {
  index = @selected_place().index
  if index == 0 { fail Refusal.nothing_above }
  link = @lift()
  @cursor.push(index - 1)
  @append_child(link)
}

fn Page.outdent(edit self) {
  if @cursor.size == @zoom + 1 { fail Refusal.outermost }
  link = @lift()
  @insert_child(@climb() + 1, link)
}

fn Page.move_up(edit self) {
  index = @selected_place().index
  if index == 0 { fail Refusal.nothing_above }
  @insert_child(index - 1, @lift())
}

fn Page.move_down(edit self) {
  index = @selected_place().index
  if index + 1 == child_count(@outline, parent_of(@cursor)) { fail Refusal.nothing_below }
  @insert_child(index + 1, @lift())
}

fn Page.remove(edit self) {
  index = @selected_place().index
  _ = @lift()
  remaining = child_count(@outline, @cursor)
  if remaining > 0 { @cursor.push(min(index, remaining - 1)) }
}
