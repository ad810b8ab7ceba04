// A slow, plain outliner for the tests to compare with. It's written from SPEC.md and NOTES.md, and
// keeps its own folds, cursor, zoom and history. It takes only its first outline from the real
// code.
import random
import ./outline { Outline }
import ./page { Motion, Page, Spot }

// The mark of a cut is on the child itself, so it goes wherever that does.
pub data Child { id: Int, is_folded: Bool = false, is_cut: Bool = false }
pub data Node { title: Text, is_done: Bool = false, children: List<Child> = [] }

// `zoom` and `cursor` are routes from the root, and are equal if the screen has no rows. `held` is
// none while a child is marked.
pub data Sheet {
  nodes: List<Node>,
  zoom: List<Int> = [],
  cursor: List<Int> = [],
  held: Child? = none,
}

pub data Model { sheet: Sheet, past: List<(Sheet, Sheet)> = [], future: List<(Sheet, Sheet)> = [] }

// `add` types "New", and `rename` types "!" at the end of the title.
pub type Step =
  | go(Motion)
  | add(Spot)
  | put(Spot)
  | rename
  | tick
  | indent
  | outdent
  | move_up
  | move_down
  | remove
  | merge
  | cut
  | hold
  | next_place
  | undo
  | redo

pub fn all_steps() -> List<Step> {
  var steps: List<Step> = [:rename, :tick, :indent, :outdent, :move_up, :move_down, :remove, :cut]
  steps.append([:hold, :merge, :next_place, :undo, :redo])
  for motion in Motion.all { steps.push(:go(motion)) }
  for spot in Spot.all { steps.append([:add(spot), :put(spot)]) }
  steps
}

// A generated list is too short to wander far. This one is long, and often moves down.
pub fn random_steps(seed: u32, count: Size) -> List<Step> {
  choices = all_steps() + List.filled(6, Step.go(:down))
  var rng = random.new(seed)
  List.filled_by(count, _ => choices[rng.below(choices.size)])
}

pub fn nodes_of(outline: Outline) -> List<Node> {
  List.filled_by(outline.items.size, id => {
    item = outline.items.at(id)
    children = item.children.map(link => Child { id: link.item, is_folded: link.is_folded })
    Node { title: item.title, is_done: item.is_done, children }
  })
}

pub fn sheet_of(shown: Page) -> Sheet {
  var sheet = Sheet {
    nodes: nodes_of(shown.outline),
    zoom: shown.zoomed_route().map(index => Int(index)),
    cursor: shown.cursor.map(index => Int(index)),
  }

  match shown.held {
    some(:cut(mark)) => sheet.nodes[mark.parent].children[mark.index].is_cut = true
    some(:loose(link)) => sheet.held = Child { id: link.item, is_folded: link.is_folded }
    none => {}
  }

  sheet
}

pub fn Model.new(outline: Outline) -> Model {
  Model { sheet: Sheet { nodes: nodes_of(outline) }.moved(:first) }
}

// Returns false if the step is refused, and then changes nothing.
pub fn Model.take_step(edit self, step: Step) -> Bool {
  match step {
    :go(motion) => @sheet = @sheet.moved(motion)
    :hold => {
      if @sheet.selected() is none { return false }
      @hold(@sheet.cursor)
    }
    :cut => {
      if @sheet.selected() is none { return false }
      was_cut = @sheet.child_at(@sheet.cursor).is_cut
      @sheet.let_go()
      parent = @sheet.child_at(up(@sheet.cursor)).id
      @sheet.nodes[parent].children[last(@sheet.cursor)].is_cut = not was_cut
    }
    :next_place => @sheet = @sheet.at_next_place() else return false
    :undo => {
      pair = @past.pop() else return false
      @sheet = pair.0
      @future.push(pair)
    }
    :redo => {
      pair = @future.pop() else return false
      @sheet = pair.1
      @past.push(pair)
    }
    else => {
      var edited = @sheet.edited(step) else return false
      if step is :remove | :put(_) { edited.tick_emptied_branches(@sheet) }
      @record(edited)
    }
  }

  true
}

// Whether a step would leave any branch, even a removed one, with more rows than this. Undo and
// redo only go back to a sheet that there has been before.
pub fn Model.would_outgrow(self, step: Step, max_rows: Int) -> Bool {
  if step is :go(_) | :hold | :cut | :next_place | :undo | :redo { return false }
  edited = @sheet.edited(step) else return false
  edited.nodes.any(node => edited.row_count(node) > max_rows)
}

fn Model.record(edit self, edited: Sheet) {
  @past.push((@sheet, edited))
  @future.clear()
  @sheet = edited
}

// These are Enter, Ctrl-G and Ctrl-T on a list's line for this row.
pub fn Model.jump(edit self, row: [Int]) { @sheet = @sheet.jumped_to(row) }

pub fn Model.hold(edit self, row: [Int]) {
  @sheet.let_go()
  @sheet.held = Child { id: @sheet.child_at(row).id }
}

pub fn Model.tick(edit self, row: [Int]) { @record(@sheet.ticked(@sheet.child_at(row).id)) }

fn up(route: [Int]) -> List<Int> { copy route[..route.size - 1] }
fn last(route: [Int]) -> Int { route[route.size - 1] }

pub fn Sheet.child_at(self, route: [Int]) -> Child {
  if route.is_empty() { return Child { id: 0 } }
  @nodes[@child_at(up(route)).id].children[last(route)]
}

pub fn Sheet.selected(self) -> Int? {
  if @cursor == @zoom { none } else { @child_at(@cursor).id }
}

fn Sheet.child_count(self, route: [Int]) -> Int { @nodes[@child_at(route).id].children.size }

// Lists the rows that are shown under a route.
pub fn Sheet.rows_under(self, route: [Int]) -> List<List<Int>> {
  var found = List<List<Int>>()
  for index, child in @nodes[@child_at(route).id].children {
    found.push(route + [index])
    if not child.is_folded { found.append(@rows_under(route + [index])) }
  }

  found
}

// Lists the rows under a route, as if nothing were folded.
pub fn Sheet.all_rows_under(self, route: [Int]) -> List<List<Int>> {
  var found = List<List<Int>>()
  for index in 0..@child_count(route) {
    found.push(route + [index])
    found.append(@all_rows_under(route + [index]))
  }

  found
}

fn Sheet.row_count(self, node: Node) -> Int {
  node.children.sum(child => 1 + @row_count(@nodes[child.id]))
}

// Lists each item's row: its first in the zoomed branch, or else its first in the whole outline.
pub fn Sheet.item_rows(self) -> List<List<Int>> {
  var seen = Set<Int>(), found = List<List<Int>>()
  for row in @all_rows_under(@zoom) + @all_rows_under([]) {
    if seen.add(@child_at(row).id) { found.push(row) }
  }

  found
}

// Returns the rows of a list's items. It knows only ASCII.
pub fn Sheet.listed(self, is_to_do: Bool, words: Str) -> List<List<Int>> {
  counted = @tasks(@child_at(@zoom).id)
  @item_rows().filter(row => {
    id = @child_at(row).id
    title = @nodes[id].title.lower_ascii()
    words.words().all(word => title.contains(word.lower_ascii()))
      and (not is_to_do or (counted.has(id) and not @nodes[id].is_done))
  })
}

// Returns every appearance of a task in a branch, repeats and all.
fn Sheet.tasks(self, id: Int) -> List<Int> {
  children = @nodes[id].children
  if children.is_empty() and id != 0 { [id] } else { children.flat_map(child => @tasks(child.id)) }
}

// Returns how many of a branch's tasks are done, and how many it has.
pub fn Sheet.totals(self, id: Int) -> (Int, Int) {
  tasks = Set.of(@tasks(id))
  (tasks.count(task => @nodes[task].is_done), tasks.size)
}

pub fn Sheet.checkbox(self, id: Int) -> Str {
  (done, total) = @totals(id)
  if done == total { "[x]" } else if done == 0 { "[ ]" } else { "[-]" }
}

// Places in a branch that has been removed don't count.
pub fn Sheet.place_count(self, id: Int) -> Int {
  var count = 0
  for parent, node in @nodes {
    if parent == 0 or @holds(0, parent) { count += node.children.count(child => child.id == id) }
  }

  count
}

fn Sheet.holds(self, outer: Int, inner: Int) -> Bool {
  @nodes[outer].children.any(child => child.id == inner or @holds(child.id, inner))
}

fn Sheet.let_go(edit self) {
  @held = none
  for edit node in @nodes {
    for edit child in node.children { child.is_cut = false }
  }
}

fn Sheet.marked(self) -> Child? {
  @nodes.flat_map(node => node.children.filter(child => child.is_cut)).first()
}

// Takes out the marked child, if there is one, and leaves the cursor and the zoom on their rows.
fn Sheet.without_marked(self) -> Sheet {
  var next = copy self
  for edit node in next.nodes { node.children.retain(child => not child.is_cut) }
  for depth, index in @cursor {
    earlier = @nodes[@child_at(@cursor[..depth]).id].children[..index]
    next.cursor[depth] = earlier.count(child => not child.is_cut)
  }

  next.zoom = copy next.cursor[..@zoom.size]
  next
}

// The zoomed branch has no row, so its fold stays as it is.
fn Sheet.fold(edit self, route: [Int], is_folded: Bool) {
  if route == @zoom { return }
  parent = @child_at(up(route)).id
  @nodes[parent].children[last(route)].is_folded = is_folded
}

fn Sheet.moved(self, motion: Motion) -> Sheet {
  var next = copy self
  rows = @rows_under(@zoom)
  at = rows.find(@cursor) else 0
  is_open = rows.has(@cursor + [0]) and @cursor != @zoom
  match motion {
    :up => next.cursor = rows.get(at - 1) else @cursor
    :down => next.cursor = rows.get(at + 1) else @cursor
    :first => next.cursor = rows.first() else @zoom
    :last => next.cursor = rows.last() else @zoom
    :left => if is_open {
      next.fold(@cursor, true)
    } else if @cursor != @zoom and rows.has(up(@cursor)) {
      next.cursor = up(@cursor)
    }
    :right => if is_open { next.cursor = rows[at + 1] } else { next.fold(@cursor, false) }
    :toggle_fold => next.fold(@cursor, is_open)
    :zoom_in => return Sheet { ..next, zoom: @cursor }.moved(:first)
    :zoom_out => if not @zoom.is_empty() { (next.zoom, next.cursor) = (up(@zoom), @zoom) }
  }

  next
}

fn Sheet.jumped_to(self, row: [Int]) -> Sheet {
  var next = Sheet { ..self, cursor: row }
  if not @all_rows_under(@zoom).has(copy row) { next.zoom = [] }
  for size in next.zoom.size + 1..row.size { next.fold(row[..size], false) }
  next
}

fn Sheet.place_at(self, row: [Int]) -> (Int, Int) { (@child_at(up(row)).id, last(row)) }

fn Sheet.at_next_place(self) -> Sheet? {
  id = try @selected()
  var places = List<(Int, Int)>()
  for row in @all_rows_under([]) {
    if @child_at(row).id == id { places.push_unique(@place_at(row)) }
  }

  if places.size == 1 { return none }
  next = places.get((try places.find(@place_at(@cursor))) + 1) else places[0]
  rows = @all_rows_under(@zoom) + @all_rows_under([])
  @jumped_to(try rows.first_where(row => @place_at(row) == next))
}

// Returns the sheet after an edit, or none if that has to be refused.
fn Sheet.edited(self, step: Step) -> Sheet? {
  var next = copy self
  if step is :add(spot) {
    next.nodes.push(Node { title: "New" })
    return next.with_child_at(spot, Child { id: @nodes.size })
  }

  if step is :put(spot) {
    child = try (@marked() else @held)
    next.held = Child { id: child.id }
    return (try next.with_child_at(spot, Child { ..child, is_cut: false })).without_marked()
  }

  here = try @selected()
  (child, parent, index) = (@child_at(@cursor), up(@cursor), last(@cursor))
  if step is :rename {
    next.nodes[here].title.add("!")
    return next
  }

  if step is :tick { return @ticked(here) }
  if step is :merge { return @merged(here) }

  // Each of the other edits begins by taking the row out.
  next.nodes[@child_at(parent).id].children.remove(index)
  match step {
    :indent => {
      if index == 0 { return none }
      sibling = parent + [index - 1]
      next.with_child(sibling, @child_count(sibling), child)
    }
    :outdent => if parent == @zoom {
      none
    } else {
      next.with_child(up(parent), last(parent) + 1, child)
    }
    :move_up => next.with_child(parent, index - 1, child)
    :move_down => next.with_child(parent, index + 1, child)
    else => {
      if child.is_cut { next.held = Child { ..child, is_cut: false } }

      // The cursor goes to the next sibling, or else the one before, or else the parent.
      if index == next.child_count(parent) {
        next.cursor = if index > 0 { parent + [index - 1] } else { parent }
      }

      next
    }
  }
}

fn Sheet.ticked(self, id: Int) -> Sheet {
  var next = copy self
  (done, total) = @totals(id)
  for task in @tasks(id) { next.nodes[task].is_done = done < total }
  next
}

fn Sheet.merged(self, duplicate: Int) -> Sheet? {
  if @all_rows_under([]).any(row => @child_at(row).is_cut) { return none }
  kept = (try (@marked() else @held)).id
  if kept == duplicate or @holds(kept, duplicate) or @holds(duplicate, kept) { return none }

  var next = copy self
  next.let_go()
  next.held = Child { id: kept }
  next.nodes[kept].children.extend(@nodes[duplicate].children)
  next.nodes[duplicate].children.clear()
  for edit node in next.nodes {
    for edit child in node.children {
      if child.id == duplicate { child.id = kept }
    }
  }

  next
}

fn Sheet.tick_emptied_branches(edit self, before: Sheet) {
  for id in 1..before.nodes.size {
    if @nodes[id].children.is_empty() and before.checkbox(id) == "[x]" { @nodes[id].is_done = true }
  }
}

fn Sheet.with_child_at(self, spot: Spot, child: Child) -> Sheet? {
  if spot is :inside or @cursor == @zoom {
    return @with_child(@cursor, @child_count(@cursor), child)
  }

  @with_child(up(@cursor), last(@cursor) + Int(spot is :below), child)
}

// Puts a child under a row, opens that row and moves the cursor to the child.
fn Sheet.with_child(self, parent: [Int], index: Int, child: Child) -> Sheet? {
  id = @child_at(parent).id
  if not 0 <= index <= @child_count(parent) or child.id == id or @holds(child.id, id) {
    return none
  }

  var next = Sheet { ..self, cursor: parent + [index] }
  next.nodes[id].children.insert(index, child)
  next.fold(parent, false)
  next
}
