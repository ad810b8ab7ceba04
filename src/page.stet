// An outline, and where the user is in it.
part editing, edit_rules, proofs/editing, proofs/edit_rules

import ./first_rows { FirstRows }
import ./mirrors
import ./outline {
  Id, Item, Link, Outline, Place, Title, all_contents_survive, contains_chain, contains_child,
  contents_survive, merge_keeps_contents, no_item_is_inside_itself, redirected, root,
  unlinked_is_nowhere,
}
import ./progress
import ./rows {
  Route, child_count, children_of, index_of, item_at, item_of, link_at, parent_of, place_at,
}

// What a put will insert.
pub type Held =
  | cut(Place)   // a row that's marked, and stays in its place until the put moves it
  | loose(Link)  // a new mirror, or a row that was removed while it was marked

// The first `zoom` steps of the cursor lead to the branch that fills the screen. The cursor stops
// there only if that branch is empty.
pub type Page {
  pub readonly outline: Outline,
  pub readonly cursor: Route = [],
  pub readonly zoom: Size = 0,
  pub readonly held: Held? = none,
}
  // **The cursor is always on a real row,** which no fold hides.
  claim rows.is_cursor(@outline, @zoom, @cursor)
  claim if @held is some(:cut(mark)) { @outline.has_place(mark) }
  claim if @held is some(:loose(link)) { link.item < @outline.items.size }

// These change what's in view, and not what the outline says.
pub type Motion = up | down | first | last | left | right | toggle_fold | zoom_in | zoom_out

pub fn Page.new(take outline: Outline) -> Page {
  claim identical(result.outline, old outline)

  Page { cursor: first_row(outline, []), outline }
}

pub fn Page.zoomed_route(self) -> [Size] { @cursor[..@zoom] }

pub fn Page.zoomed_item(self) -> Id { item_at(@outline, @zoomed_route()) }

pub fn Page.selected(self) -> Id? {
  if @cursor.size > @zoom { item_at(@outline, @cursor) } else { none }
}

pub fn Page.held_link(self) -> Link? {
  claim result == @link_to_put()
  claim if result is some(link) { link.item < @outline.items.size }

  match try @held {
    :cut(mark) => @outline.items.at(mark.parent).children[mark.index]
    :loose(link) => link
  }
}

pub fn Page.hold(edit self, id: Id) {
  proved require id < @outline.items.size

  @held = :loose(Link { item: id })
}

pub fn Page.hold_selected(edit self) { @hold(@selected() else fail Refusal.nothing_selected) }

// Marks the selected row as cut, or cancels the cut if it's marked already.
pub fn Page.toggle_cut(edit self) {
  cut = Held.cut(@selected_place())
  @held = if @held == cut { none } else { cut }
}

pub fn Page.go(edit self, motion: Motion) {
  claim never panics
  claim @outline.has_contents_of(old @outline) and @held == old @held

  match motion {
    :up => if rows.previous(@outline, @zoom, @cursor) is some(row) { @cursor = row }
    :down => if rows.next(@outline, @zoom, @cursor) is some(row) { @cursor = row }
    :first => @cursor = first_row(@outline, @zoomed_route())
    :last => @cursor = rows.last_within(@outline, @zoom, @zoomed_route())
    :left => if @is_open() { @fold(true) } else if @cursor.size > @zoom + 1 { _ = @cursor.pop() }
    :right => if @is_open() { @cursor.push(0) } else { @fold(false) }
    :toggle_fold => @fold(@is_open())
    :zoom_in => {
      @zoom = @cursor.size
      @cursor = first_row(@outline, @cursor)
    }
    :zoom_out => if @zoom > 0 {
      @cursor.truncate(@zoom)
      @zoom -= 1
    }
  }
}

// Whether this is the earlier page after a jump to the row that the cursor is now on.
pub spec fn Page.is_jump_from(self, earlier: Page) -> Bool {
  is_in_zoom = @cursor.size > earlier.zoom and earlier.zoomed_route().is_prefix_of(@cursor)

  // **A jump changes no title, tick or place,** and opens just the folds that hid its row.
  @outline.has_contents_of(earlier.outline)
    and @held == earlier.held
    and @has_selection()
    and @zoom == (if is_in_zoom { earlier.zoom } else { 0 })
    and opens_just(earlier.outline, @outline, @cursor[..@cursor.size - 1], @zoom)
}

// Whether the rows along a route were opened, below the zoom, and no other fold changed.
spec fn opens_just(before: Outline, after: Outline, route: [Size], zoom: Size) -> Bool {
  every parent, links in before.links() {
    every index, link in links {
      is_on_the_way = any depth in zoom..route.size {
        item_of(before, route[..depth]) == parent and route[depth] == index
      }

      link_in(after, Place { parent, index }).is_folded == (link.is_folded and not is_on_the_way)
    }
  }
}

// Puts the cursor on a row, wherever that is.
pub fn Page.jump(edit self, row: [Size]) {
  proved require rows.is_route(@outline, row) and not row.is_empty()

  claim never panics
  claim @is_jump_from(old self) and @cursor == row
  claim @selected_link().item == item_of(old @outline, row)
  claim place_of(@outline, @cursor) == place_of(old @outline, row)

  if row.size <= @zoom or row[..@zoom] != @zoomed_route() { @zoom = 0 }
  var id = root
  for depth, index in parent_of(row) {
    invariant id == item_of(old @outline, row[..depth])
    invariant @outline.has_contents_of(old @outline)
    invariant opens_just(old @outline, @outline, row[..depth], @zoom)

    link = @outline.items.at(id).children[index]
    if depth >= @zoom and link.is_folded { @outline.set_folded(Place { parent: id, index }, false) }
    id = link.item
  }

  proof rows.route_ignores_folds(old @outline, @outline, row)
  @cursor = copy row
}

// Jumps to the selected item's next place, in the order of the whole outline.
pub fn Page.jump_to_next_place(edit self) {
  claim never panics
  claim if fails { identical(self, old self) }
  claim succeeds
    == ((old self).has_selection()
      and mirrors.has_other_place(old @outline, place_of(old @outline, old @cursor)))
  claim if succeeds {
    @is_jump_from(old self)
      and @selected_link().item == (old self).selected_link().item
      and place_of(@outline, @cursor) != place_of(old @outline, old @cursor)
  }

  here = @selected_place()
  proof rows.route_stays_inside(@outline, parent_of(@cursor), 0)
  next = mirrors.next_place(@outline, here) else fail Refusal.only_place
  @jump(FirstRows.new(@outline, @zoomed_route()).route_to(next))
}

// Where the cursor starts in a zoomed branch.
fn first_row(outline: Outline, zoomed: [Size]) -> Route {
  proved require rows.is_route(outline, zoomed)

  if child_count(outline, zoomed) > 0 { zoomed + [0] } else { copy zoomed }
}

// Whether the selected row has children on the screen.
fn Page.is_open(self) -> Bool {
  @selected() is not none
    and child_count(@outline, @cursor) > 0
    and not link_at(@outline, @cursor).is_folded
}

fn Page.fold(edit self, is_folded: Bool) {
  if @selected() is none { return }
  spec before = @outline
  @outline.set_folded(place_at(@outline, @cursor), is_folded)
  proof rows.route_survives(before, @outline, @cursor[..@cursor.size - 1])
}
