// What each edit at the cursor has to do. Page.edited is proved against these, so they don't call
// its helpers.
part of page

// The rows that the rules speak of are named by their routes before the edit.
spec data Target { parent: List<Size>, index: Int }

pub spec fn Page.has_selection(self) -> Bool { @cursor.size > @zoom }

// The appearance that a row stands for.
pub spec fn place_of(outline: Outline, route: [Size]) -> Place {
  index = route.last() else return Place { parent: root, index: 0 }
  Place { parent: item_of(outline, route[..route.size - 1]), index }
}

spec fn link_in(outline: Outline, place: Place) -> Link {
  if not outline.has_place(place) { return Link { item: root } }
  outline.links()[place.parent][place.index]
}

pub spec fn Page.selected_link(self) -> Link { link_in(@outline, place_of(@outline, @cursor)) }

// A row that's cut is put with the fold that it has by then.
spec fn Page.link_to_put(self) -> Link? {
  match try @held {
    :cut(mark) => link_in(@outline, mark)
    :loose(link) => link
  }
}

// Returns where an edit puts a link, or none if it puts none or there's no such place.
spec fn Page.target(self, change: Edit) -> Target? {
  if change is :add(spot, _) | :put_held(spot) and (spot is :inside or not @has_selection()) {
    return Target { parent: @cursor, index: children_of(@outline, @cursor).size }
  }

  if not @has_selection() { return none }
  (parent, index) = (@cursor[..@cursor.size - 1], @cursor[@cursor.size - 1])
  match change {
    :add(:above, _) | :put_held(:above) => Target { parent, index }
    :add(_, _) | :put_held(_) => Target { parent, index: index + 1 }
    :move_up if index > 0 => Target { parent, index: index - 1 }
    :move_down if index + 1 < children_of(@outline, parent).size => Target {
      parent,
      index: index + 1,
    }
    :indent if index > 0 => {
      sibling = parent + [Size(index - 1)]
      Target { parent: sibling, index: children_of(@outline, sibling).size }
    }
    :outdent if parent.size > @zoom => Target {
      parent: parent[..parent.size - 1],
      index: parent[parent.size - 1] + 1,
    }
    else => none
  }
}

spec fn Page.place_for(self, target: Target) -> Place {
  Place { parent: item_of(@outline, target.parent), index: Size.of(target.index) else 0 }
}

pub spec fn Page.allows(self, change: Edit) -> Bool {
  match change {
    :add(_, _) => true
    :rename(_) | :toggle_done | :remove => @has_selection()
    :toggle_item(id) => id < @outline.items.size
    :put_held(_) => @link_to_put() is some(link) and @has_room_for(link.item, change)
    :indent | :outdent | :move_up | :move_down => @has_room_for(@selected_link().item, change)
    :merge => @has_selection()
      and not (@held is some(:cut(mark)) and @outline.shows(mark))
      and @link_to_put() is some(kept)
      and not @outline.contains(kept.item, @selected_link().item)
      and not @outline.contains(@selected_link().item, kept.item)
  }
}

spec fn Page.has_room_for(self, item: Int, change: Edit) -> Bool {
  @target(change) is some(target) and not @outline.contains(item, item_of(@outline, target.parent))
}

// Every item's links, without the one that's selected.
spec fn Page.other_links(self) -> [[Link]] {
  without_link(@outline.links(), place_of(@outline, @cursor))
}

spec fn without_link(links: [[Link]], place: Place) -> [[Link]] {
  if not (place.parent < links.size and place.index < links[place.parent].size) { return links }
  links.with_item_at(place.parent, links[place.parent].without(place.index))
}

spec fn with_link(links: [[Link]], parent: Int, index: Int, link: Link) -> [[Link]] {
  if not (0 <= parent < links.size and 0 <= index <= links[parent].size) { return links }
  links.with_item_at(parent, links[parent][..index] + [link] + links[parent][index..])
}

spec fn with_open(links: [[Link]], place: Place) -> [[Link]] {
  if not (place.parent < links.size and place.index < links[place.parent].size) { return links }
  opened = Link { item: links[place.parent][place.index].item, is_folded: false }
  links.with_item_at(place.parent, links[place.parent].with_item_at(place.index, opened))
}

// These links, and one more at the target. Its parent row is opened, so that the link can be seen.
spec fn Page.with_put(self, others: [[Link]], link: Link, target: Target) -> [[Link]] {
  links = with_link(others, item_of(@outline, target.parent), target.index, link)
  if target.parent.size > @zoom {
    with_open(links, place_of(@outline, target.parent))
  } else {
    links
  }
}

// Whether `after` has just these links and one more at the target, and its cursor is on that one.
spec fn Page.has_put(self, after: Page, others: [[Link]], link: Link, target: Target) -> Bool {
  parent = item_of(@outline, target.parent)
  parent < others.size
    and 0 <= target.index <= others[parent].size
    and after.outline.links() == @with_put(others, link, target)
    and after.cursor == target.parent + [target.index]
    and after.selected_link() == link
}

// Whether `after` has the marked link at the target in place of its old one, and the cursor on it.
spec fn Page.has_moved(self, after: Page, mark: Place, target: Target) -> Bool {
  (link, place) = (link_in(@outline, mark), @place_for(target))
  links = @with_put(@outline.links(), link, target)
  after.outline.links() == without_link(links, place_after_insert(mark, place))
    and after.cursor == rows.route_without(@outline, target.parent + [place.index], mark)
    and place_of(after.outline, after.cursor).parent == place.parent
    and after.selected_link() == link
}

pub spec fn Page.renamed_items(self, title: Title) -> [Item] {
  (items, id) = (@outline.items.all(), @selected_link().item)
  items.with_item_at(id, Item { ..items[id], title })
}

// Whether `after` is exactly what this edit has to make of the page.
pub spec fn Page.becomes(self, after: Page, change: Edit) -> Bool {
  selected = @selected_link()
  after.zoom == @zoom and after.held == @held_after(change) and match change {
    :add(_, title) => @target(change) is some(target)
      and @has_put(after, @outline.links() + [[]], Link { item: @outline.items.size }, target)
      and after.outline.texts() == @outline.texts() + [(title, false)]
    :put_held(_) => @target(change) is some(target)
      and @link_to_put() is some(link)
      and if @held is some(:cut(mark)) {
        @has_moved(after, mark, target)
          and after.outline.texts()
            == texts_after_leaving(@outline, mark.parent, after.outline.links())
      } else {
        @has_put(after, @outline.links(), link, target)
          and after.outline.texts() == @outline.texts()
      }
    :indent | :outdent | :move_up | :move_down => @target(change) is some(target)
      and @has_put(after, @other_links(), selected, target)
      and after.outline.texts() == @outline.texts()
    :remove => after.outline.links() == @other_links()
      and after.outline.texts()
        == texts_after_leaving(@outline, place_of(@outline, @cursor).parent, after.outline.links())
      and after.cursor == @cursor_after_removal()
    :rename(title) => after.cursor == @cursor and after.outline.items.all() == @renamed_items(title)
    :toggle_done =>
      after.cursor == @cursor and progress.is_toggled(@outline, after.outline, selected.item)
    :toggle_item(id) => after.cursor == @cursor and progress.is_toggled(@outline, after.outline, id)
    :merge => after.cursor == @cursor
      and @link_to_put() is some(kept)
      and after.outline.is_merge_of(@outline, kept.item, selected.item)
      and after.selected_link() == Link { ..selected, item: kept.item }
  }
}

// A finished branch that's left with no children stays ticked. Outdenting doesn't do this, or
// indenting a done task and outdenting it again would tick its neighbor.
spec fn texts_after_leaving(before: Outline, branch: Id, links: [[Link]]) -> [(Title, Bool)] {
  texts = before.texts()
  is_emptied = root < branch < min(texts.size, links.size) and links[branch].size == 0
  if not (is_emptied and progress.is_finished(before, branch)) { return texts }
  texts.with_item_at(branch, (texts[branch].0, true))
}

// The mark of a cut follows its appearance. After a put or a merge, any further puts are new
// mirrors, which start open.
spec fn Page.held_after(self, change: Edit) -> Held? {
  match change {
    :add(_, _) => held_after_insert(@held, @place_for(try @target(change)))
    :put_held(_) | :merge => :loose(Link { item: (try @link_to_put()).item })
    :indent | :outdent | :move_up | :move_down => @held_after_move(try @target(change))
    :remove => @held_after_removal()
    :rename(_) | :toggle_done | :toggle_item(_) => @held
  }
}

spec fn place_after_insert(place: Place, added: Place) -> Place {
  if place.parent != added.parent or place.index < added.index { return place }
  Place { ..place, index: Size.of(place.index + 1) else place.index }
}

spec fn held_after_insert(held: Held?, added: Place) -> Held? {
  if held is some(:cut(mark)) { :cut(place_after_insert(mark, added)) } else { held }
}

// A marked row that's removed is still held.
spec fn Page.held_after_removal(self) -> Held? {
  gone = place_of(@outline, @cursor)
  some(:cut(mark)) = @held else return @held
  if mark == gone { return :loose(@selected_link()) }
  if mark.parent != gone.parent or mark.index <= gone.index { return @held }
  :cut(Place { ..mark, index: mark.index - 1 })
}

spec fn Page.held_after_move(self, target: Target) -> Held? {
  if @held == Held.cut(place_of(@outline, @cursor)) { return :cut(@place_for(target)) }
  held_after_insert(@held_after_removal(), @place_for(target))
}

// The next sibling takes the removed row's route. Failing that, it's the one before, or the parent.
spec fn Page.cursor_after_removal(self) -> [Size] {
  index = @cursor.last() else return []
  parent = @cursor[..@cursor.size - 1]
  if index + 1 < children_of(@outline, parent).size { return @cursor }
  if index > 0 { parent + [Size(index - 1)] } else { parent }
}

// The rest are the harms that no edit may do, whatever the rules above say.

// How many places an item has.
pub spec fn place_count(links: [[Link]], id: Int) -> Int {
  links.sum(children => children.count(link => link.item == id))
}

// **A move neither loses nor copies an appearance,** and a removal takes just one. A merge gives
// all of the duplicate's to the kept item.
pub proof fn edits_keep_count(page: Page, change: Edit, after: Page, id: Id) {
  require page.allows(change) and page.becomes(after, change)

  claim place_count(after.outline.links(), id) - place_count(page.outline.links(), id)
    == match change {
      :add(_, _) => Int(id == page.outline.items.size)
      :put_held(_) => Int(page.held is some(:loose(link)) and link.item == id)
      :remove => -Int(id == page.selected_link().item)
      :merge => place_count(page.outline.links(), page.selected_link().item)
        * (Int(page.link_to_put()?.item == id) - Int(page.selected_link().item == id))
      :rename(_) | :toggle_done | :toggle_item(_) | :indent | :outdent | :move_up | :move_down => 0
    }

  if page.target(change) is some(target) {
    (others, link) = match change {
      :add(_, _) => (page.outline.links() + [[]], Link { item: page.outline.items.size })
      :put_held(_) => (page.outline.links(), page.link_to_put() else Link { item: root })
      else => (page.other_links(), page.selected_link())
    }

    if change is :put_held(_) and page.held is some(:cut(mark)) {
      moving_keeps_count(page, after, mark, target, id)
    } else {
      putting_adds_one(page, after, others, link, target, id)
    }
  }

  if page.has_selection() { lifting_takes_one(page, id) }
  if change is :merge and page.link_to_put() is some(kept) {
    merging_moves_places(
      page.outline,
      after.outline,
      kept.item,
      page.selected_link().item,
      id,
      page.outline.items.size,
    )
  }
}

// The item whose link an edit takes out, for good or to move it, or -1 if it takes out none.
spec fn Page.lifted_item(self, change: Edit) -> Int {
  match change {
    :remove | :indent | :outdent | :move_up | :move_down => @selected_link().item
    :put_held(_) if @held is some(:cut(mark)) => link_in(@outline, mark).item
    else => -1
  }
}

// **Nothing drops out of the outline** unless it was in a branch that the user removed, and that
// branch has no other place. A merge has its own rule.
pub proof fn edits_lose_nothing(page: Page, change: Edit, after: Page, id: Id) {
  require page.allows(change) and page.becomes(after, change) and change is not :merge
  require page.outline.contains(root, id) and not after.outline.contains(root, id)

  spec selected = page.lifted_item(change)
  claim change is :remove and page.outline.contains(selected, id)
  claim every parent, links in page.other_links() {
    not (page.outline.contains(root, parent) and links.any(link => link.item == selected))
  } by {
    contents_survive(page.outline, after.outline, selected, root, parent)
    no_item_is_inside_itself(page.outline, parent)
    if links.find_where(link => link.item == selected) is some(index)
        and after.outline.contains(root, parent) {
      contains_child(after.outline, root, parent, index)
    }
  }

  links_survive(page, change, after)
  contents_survive(page.outline, after.outline, selected, root, id)

  rows.route_stays_inside(after.outline, after.cursor, 0)
  contains_chain(after.outline, root, selected, id)
}

// **After a merge, the duplicate is nowhere in the outline, and the kept item has the places of
// both,** each with its fold.
pub proof fn a_merge_leaves_one_item(page: Page, after: Page, kept: Link, place: Place) {
  require page.link_to_put() == kept and page.allows(:merge) and page.becomes(after, :merge)

  spec duplicate = page.selected_link().item
  spec was = link_in(page.outline, place)
  claim not after.outline.contains(root, duplicate)
  claim if page.outline.shows(place) and (was.item == kept.item or was.item == duplicate) {
    after.outline.shows(place) and link_in(after.outline, place) == Link { ..was, item: kept.item }
  }

  rows.route_has_no_repeats(page.outline, page.cursor)
  prove item_of(page.outline, page.cursor[..0]) == root
  no_item_is_inside_itself(page.outline, duplicate)
  unlinked_is_nowhere(after.outline, root, duplicate)
  merge_keeps_contents(page.outline, after.outline, kept.item, duplicate, root, place.parent)
}

// **A merge loses nothing but the duplicate itself.** Whatever was under either item is now under
// the kept one, which is in the outline even if it had been removed.
pub proof fn a_merge_loses_only_the_duplicate(page: Page, after: Page, kept: Link, id: Id) {
  require page.link_to_put() == kept and page.allows(:merge) and page.becomes(after, :merge)

  spec duplicate = page.selected_link().item

  require id != duplicate

  claim after.outline.texts() == page.outline.texts() and after.outline.contains(root, kept.item)
  claim if page.outline.contains(root, id) { after.outline.contains(root, id) }
  claim if page.outline.contains(kept.item, id) or page.outline.contains(duplicate, id) {
    after.outline.contains(kept.item, id)
  }

  rows.route_stays_inside(after.outline, after.cursor, 0)
  merge_keeps_contents(page.outline, after.outline, kept.item, duplicate, root, id)
  merge_keeps_contents(page.outline, after.outline, kept.item, duplicate, kept.item, id)
  merge_keeps_contents(page.outline, after.outline, kept.item, duplicate, duplicate, id)
}

// **Removing a row leaves every finished branch finished,** however deep in it the row was.
pub proof fn removing_reopens_nothing(page: Page, after: Page, branch: Id) {
  require page.allows(:remove) and page.becomes(after, :remove)
  require progress.is_finished(page.outline, branch)

  claim progress.is_finished(after.outline, branch)

  parent = place_of(page.outline, page.cursor).parent
  prove every id in 0..page.outline.items.size {
    if after.outline.contains(branch, id) { page.outline.contains(branch, id) }
  } by {
    if branch < after.outline.items.size {
      all_contents_survive(after.outline, page.outline, branch, id)
    }
  }

  prove every id in 0..page.outline.items.size {
    if page.outline.contains(branch, parent) and page.outline.contains(parent, id) {
      page.outline.contains(branch, id)
    }
  } by {
    contains_chain(page.outline, branch, parent, id)
  }
}

// **The put of a cut moves just the marked appearance.** Every other link stays, in its order, and
// the item's other places keep their folds.
pub proof fn a_put_moves_just_the_marked_row(page: Page, mark: Place, spot: Spot, after: Page) {
  require page.held == Held.cut(mark)
  require page.allows(:put_held(spot)) and page.becomes(after, :put_held(spot))

  spec moved = link_in(page.outline, mark)
  claim after.selected_link() == moved
  claim every parent, links in without_link(page.outline.links(), mark) {
    kept = after.other_links()[parent]
    kept.size == links.size and every index, link in links {
      kept[index].item == link.item and (link.item != moved.item or kept[index] == link)
    }
  }
}

// **No edit swaps what's held for another item,** or lets go of it.
pub proof fn edits_keep_hold(page: Page, change: Edit, after: Page) {
  require page.allows(change) and page.becomes(after, change)

  claim after.link_to_put()?.item == page.link_to_put()?.item
}

// **A row that's cut is the one that arrives,** wherever it's put, with the fold that it had just
// before. This is only here to be proved.
pub fn cut_and_put_moves_the_row(page: Page, motions: [Motion], spot: Spot) -> ProofOnly<Bool> {
  claim if succeeds { result }

  var holding = copy page
  holding.toggle_cut()
  for motion in motions { holding.go(motion) }
  after = holding.edited(:put_held(spot))

  // The mark stays on its place whatever is folded, and the put takes the link that's there.
  prove holding.held == Held.cut(place_of(page.outline, page.cursor))
  prove after.selected_link() == link_in(holding.outline, place_of(page.outline, page.cursor))
  proof_only(
    after.selected_link().item == page.selected_link().item
      and after.selected_link() == link_in(holding.outline, place_of(page.outline, page.cursor))
  )
}
