// What each edit at the cursor has to do. Page.edited is proved against these, so they don't call
// its helpers.
part of page

// The rows that the rules speak of are named by their routes before the edit.
spec data Target { parent: List<Size>, index: Int }

pub spec fn Page.has_selection(self) -> Bool { @cursor.size > @zoom }

// The appearance that a row stands for.
spec fn place_of(outline: Outline, route: [Size]) -> Place {
  index = route.last() else return Place { parent: root, index: 0 }
  Place { parent: item_of(outline, route[..route.size - 1]), index }
}

pub spec fn Page.selected_link(self) -> Link {
  place = place_of(@outline, @cursor)
  @outline.links()[place.parent].get(place.index) else Link { item: root }
}

// Returns where an edit puts a link, or none if it puts none or there's no such place.
spec fn Page.target(self, change: Edit) -> Target? {
  if change is :add(spot, _) | :put_held(spot) and (spot is :inside or not @has_selection()) {
    return Target { parent: @cursor, index: children_of(@outline, @cursor).size }
  }

  if not @has_selection() { return none }
  (parent, index) = (@cursor[..@cursor.size - 1], @cursor[@cursor.size - 1])
  match change {
    :add(:above, _) | :put_held(:above) => Target { parent, index }
    :add(_, _) | :put_held(_) => Target { parent, index: index + 1 }
    :move_up if index > 0 => Target { parent, index: index - 1 }
    :move_down if index + 1 < children_of(@outline, parent).size => Target {
      parent,
      index: index + 1,
    }
    :indent if index > 0 => {
      sibling = parent + [Size(index - 1)]
      Target { parent: sibling, index: children_of(@outline, sibling).size }
    }
    :outdent if parent.size > @zoom => Target {
      parent: parent[..parent.size - 1],
      index: parent[parent.size - 1] + 1,
    }
    else => none
  }
}

pub spec fn Page.allows(self, change: Edit) -> Bool {
  match change {
    :add(_, _) => true
    :rename(_) | :toggle_done | :remove | :cut => @has_selection()
    :put_held(_) => @held is some(link) and @has_room_for(link.item, change)
    :indent | :outdent | :move_up | :move_down => @has_room_for(@selected_link().item, change)
  }
}

spec fn Page.has_room_for(self, item: Int, change: Edit) -> Bool {
  @target(change) is some(target) and not @outline.contains(item, item_of(@outline, target.parent))
}

// Every item's links, without the one that's selected.
spec fn Page.other_links(self) -> [[Link]] {
  place = place_of(@outline, @cursor)
  links = @outline.links()
  if place.index >= links[place.parent].size { return links }
  links.with_item_at(place.parent, links[place.parent].without(place.index))
}

spec fn with_link(links: [[Link]], parent: Int, index: Int, link: Link) -> [[Link]] {
  if not (0 <= parent < links.size and 0 <= index <= links[parent].size) { return links }
  links.with_item_at(parent, links[parent][..index] + [link] + links[parent][index..])
}

spec fn with_open(links: [[Link]], place: Place) -> [[Link]] {
  if not (place.parent < links.size and place.index < links[place.parent].size) { return links }
  opened = Link { item: links[place.parent][place.index].item, is_folded: false }
  links.with_item_at(place.parent, links[place.parent].with_item_at(place.index, opened))
}

// Whether `after` has just these links and one more at the target, and its cursor is on that one.
// The target's parent row is opened, so that the link can be seen.
spec fn Page.has_put(self, after: Page, others: [[Link]], link: Link, target: Target) -> Bool {
  parent = item_of(@outline, target.parent)
  var links = with_link(others, parent, target.index, link)
  if target.parent.size > @zoom { links = with_open(links, place_of(@outline, target.parent)) }
  parent < others.size
    and 0 <= target.index <= others[parent].size
    and after.outline.links() == links
    and after.cursor == target.parent + [target.index]
    and after.selected_link() == link
}

pub spec fn Page.renamed_items(self, title: Title) -> [Item] {
  (items, id) = (@outline.items.all(), @selected_link().item)
  items.with_item_at(id, Item { ..items[id], title })
}

// Whether `after` is exactly what this edit has to make of the page.
pub spec fn Page.becomes(self, after: Page, change: Edit) -> Bool {
  selected = @selected_link()
  after.zoom == @zoom and after.held == @held_after(change) and match change {
    :add(_, title) => @target(change) is some(target)
      and @has_put(after, @outline.links() + [[]], Link { item: @outline.items.size }, target)
      and after.outline.texts() == @outline.texts() + [(title, false)]
    :put_held(_) => @target(change) is some(target)
      and @held is some(link)
      and @has_put(after, @outline.links(), link, target)
      and after.outline.texts() == @outline.texts()
    :indent | :outdent | :move_up | :move_down => @target(change) is some(target)
      and @has_put(after, @other_links(), selected, target)
      and after.outline.texts() == @outline.texts()
    :remove | :cut => after.outline.links() == @other_links()
      and after.outline.texts() == @outline.texts()
      and after.cursor == @cursor_after_removal()
    :rename(title) => after.cursor == @cursor and after.outline.items.all() == @renamed_items(title)
    :toggle_done =>
      after.cursor == @cursor and progress.is_toggled(@outline, after.outline, selected.item)
  }
}

// Once a row that was cut has been put, any further puts are new mirrors, which start open.
spec fn Page.held_after(self, change: Edit) -> Link? {
  if change is :cut { return @selected_link() }
  if change is :put_held(_) and @held is some(link) { return Link { item: link.item } }
  @held
}

// The next sibling takes the removed row's route. Failing that, it's the one before, or the parent.
spec fn Page.cursor_after_removal(self) -> [Size] {
  index = @cursor.last() else return []
  parent = @cursor[..@cursor.size - 1]
  if index + 1 < children_of(@outline, parent).size { return @cursor }
  if index > 0 { parent + [Size(index - 1)] } else { parent }
}

// The rest are the harms that no edit may do, whatever the rules above say.

// How many places an item has.
pub spec fn place_count(links: [[Link]], id: Int) -> Int {
  links.sum(children => children.count(link => link.item == id))
}

// **A move neither loses nor copies an appearance,** and a removal takes just one.
pub proof fn edits_keep_count(page: Page, change: Edit, after: Page, id: Id) {
  require page.allows(change) and page.becomes(after, change)

  claim place_count(after.outline.links(), id) - place_count(page.outline.links(), id)
    == match change {
      :add(_, _) => Int(id == page.outline.items.size)
      :put_held(_) => Int(page.held?.item == id)
      :remove | :cut => -Int(id == page.selected_link().item)
      :rename(_) | :toggle_done | :indent | :outdent | :move_up | :move_down => 0
    }

  if page.target(change) is some(target) {
    (others, link) = match change {
      :add(_, _) => (page.outline.links() + [[]], Link { item: page.outline.items.size })
      :put_held(_) => (page.outline.links(), page.held else Link { item: root })
      else => (page.other_links(), page.selected_link())
    }

    putting_adds_one(page, after, others, link, target, id)
  }

  if page.has_selection() { lifting_takes_one(page, id) }
}

// **Nothing drops out of the outline** unless it was in a branch that the user removed, and that
// branch has no other place.
pub proof fn edits_lose_nothing(page: Page, change: Edit, after: Page, id: Id) {
  require page.allows(change) and page.becomes(after, change)
  require page.outline.contains(root, id) and not after.outline.contains(root, id)

  spec selected = page.selected_link().item
  claim change is :remove | :cut and page.outline.contains(selected, id)
  claim every parent, links in page.other_links() {
    not (page.outline.contains(root, parent) and links.any(link => link.item == selected))
  } by {
    contents_survive(page.outline, after.outline, selected, root, parent)
    no_item_is_inside_itself(page.outline, parent)
    if links.find_where(link => link.item == selected) is some(index)
        and after.outline.contains(root, parent) {
      contains_child(after.outline, root, parent, index)
    }
  }

  links_survive(page, change, after)
  contents_survive(page.outline, after.outline, selected, root, id)
  if change is not :remove | :cut | :indent | :outdent | :move_up | :move_down {
    contents_survive(page.outline, after.outline, -1, root, id)
  }

  rows.route_stays_inside(after.outline, after.cursor, 0)
  contains_chain(after.outline, root, selected, id)
}

// **A row that's cut arrives as it left,** wherever it's put. This is only here to be proved.
pub fn cut_and_put_moves_the_row(page: Page, motions: [Motion], spot: Spot) -> ProofOnly<Bool> {
  claim if succeeds { result }

  var holding = page.edited(:cut)
  for motion in motions { holding.go(motion) }
  after = holding.edited(:put_held(spot))
  proof_only(after.selected_link() == page.selected_link())
}
