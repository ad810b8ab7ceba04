// Compares the app with a slow, plain model, over random sequences of actions. The model takes only
// the cursor from the app.
import ./progress { Progress }
import ./samples { Few, projects }

data Node { title: Text, is_done: Bool = false, children: List<Int> = [] }
data Model { nodes: List<Node>, held: Int? = none }

type Step =
  | go(Motion)
  | down(Few)
  | add(Spot)
  | put(Spot)
  | rename
  | tick
  | indent
  | outdent
  | move_up
  | move_down
  | remove
  | cut
  | hold
  | undo
  | redo

fn model_of(shown: Page) -> Model {
  nodes = List.filled_by(shown.outline.items.size, id => {
    item = shown.outline.items.at(id)
    Node {
      title: item.title,
      is_done: item.is_done,
      children: item.children.map(link => Int(link.item)),
    }
  })

  Model { nodes, held: shown.held }
}

// Returns every appearance of a task in a branch, repeats and all.
fn Model.tasks(self, id: Int) -> List<Int> {
  children = @nodes[id].children
  if children.is_empty() and id != 0 { [id] } else { children.flat_map(child => @tasks(child)) }
}

fn Model.holds(self, outer: Int, inner: Int) -> Bool {
  @nodes[outer].children.any(child => child == inner or @holds(child, inner))
}

// Returns the model after an edit, or none if it has to be refused.
fn Model.edited(self, step: Step, cursor: [Size], zoom: Size) -> Model? {
  var next = copy self, trail: List<Int> = [0]
  for index in cursor { trail.push(@nodes[trail[trail.size - 1]].children[index]) }
  here = trail[trail.size - 1]

  if step is :add(spot) | :put(spot) {
    if step is :add(_) { next.nodes.push(Node { title: "New" }) }
    item = if step is :add(_) { @nodes.size } else { try @held }
    if spot is :inside or cursor.size == zoom {
      return next.with_link(here, @nodes[here].children.size, item)
    }

    return next.with_link(
      trail[trail.size - 2],
      cursor[cursor.size - 1] + Int(spot is :below),
      item,
    )
  }

  if cursor.size == zoom { return none }
  (parent, index) = (trail[trail.size - 2], cursor[cursor.size - 1])
  if step is :indent | :outdent | :move_up | :move_down | :remove | :cut {
    next.nodes[parent].children.remove(index)
  }

  match step {
    :rename => next.nodes[here].title.add("!")
    :tick => for task in @tasks(here) {
      next.nodes[task].is_done = @tasks(here).any(other => not @nodes[other].is_done)
    }
    :indent => {
      sibling = try @nodes[parent].children.get(index - 1)
      return next.with_link(sibling, @nodes[sibling].children.size, here)
    }
    :outdent => {
      if cursor.size - zoom < 2 { return none }
      return next.with_link(trail[trail.size - 3], cursor[cursor.size - 2] + 1, here)
    }
    :move_up => return next.with_link(parent, index - 1, here)
    :move_down => return next.with_link(parent, index + 1, here)
    :cut => next.held = here
    else => {}
  }

  next
}

fn Model.with_link(self, parent: Int, index: Int, item: Int) -> Model? {
  if not 0 <= index <= @nodes[parent].children.size { return none }
  if item == parent or @holds(item, parent) { return none }
  var next = copy self
  next.nodes[parent].children.insert(index, item)
  next
}

fn App.type_and_stop(edit self, action: Action, typed: Str) {
  @act(action)
  edit typing = @typing else return
  typing.text.add(typed)
  @finish_typing()
  @cancel_typing()
}

fn App.take_step(edit self, step: Step) {
  match step {
    :go(motion) => @act(:go(motion))
    :down(count) => for _ in 0..count { @act(:go(:down)) }
    :add(spot) => @type_and_stop(:type_new(spot), "New")
    :rename => @type_and_stop(:type_title, "!")
    :put(spot) => @act(:change(:put_held(spot)))
    :tick => @act(:change(:toggle_done))
    :indent => @act(:change(:indent))
    :outdent => @act(:change(:outdent))
    :move_up => @act(:change(:move_up))
    :move_down => @act(:change(:move_down))
    :remove => @act(:change(:remove))
    :cut => @act(:change(:cut))
    :hold => @act(:hold)
    :undo => @act(:undo)
    :redo => @act(:redo)
  }
}

// The cursor is on a row that's shown, unless there are none.
fn expect_visible_cursor(shown: Page) {
  expect (shown.selected() is none) == (rows.child_count(shown.outline, shown.zoomed_route()) == 0)
  for depth in shown.zoom + 1..shown.cursor.size {
    expect not rows.link_at(shown.outline, shown.cursor[..depth]).is_folded
  }
}

fn expect_totals(shown: Page, model: Model) {
  for id in 0..model.nodes.size {
    tasks = Set.of(model.tasks(id))
    expect progress.of(shown.outline, id)
      == Progress { done: tasks.count(task => model.nodes[task].is_done), total: tasks.size }
  }
}

fn expect_same(a: Page, b: Page) {
  expect a.outline.items == b.outline.items
  expect (a.cursor, a.zoom, a.held) == (b.cursor, b.zoom, b.held)
}

test "the app agrees with a plain model" (steps: List<Step>) {
  var state = App.new(projects()), past = List<(Page, Page)>(), future = List<(Page, Page)>()
  for step in steps {
    before = copy state.history.page
    state.take_step(step)
    after = state.history.page
    match step {
      :go(_) | :down(_) => expect model_of(after) == model_of(before)
      :hold => expect model_of(after)
        == Model { ..model_of(before), held: before.selected() else before.held }
      :undo => if past.pop() is some(pair) {
        expect_same(after, pair.0)
        future.push(pair)
      } else {
        expect_same(after, before)
      }
      :redo => if future.pop() is some(pair) {
        expect_same(after, pair.1)
        past.push(pair)
      } else {
        expect_same(after, before)
      }
      else => if model_of(before).edited(step, before.cursor, before.zoom) is some(expected) {
        expect model_of(after) == expected
        past.push((before, after))
        future.clear()
      } else {
        expect_same(after, before)
        expect not state.message.is_empty()
      }
    }

    expect_visible_cursor(after)
    expect_totals(after, model_of(after))
  }
}
