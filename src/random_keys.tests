// Presses random keys, and compares the screen with the plain model in model.tests, or with another
// window's.
import random
import sim
import ./key_codes {
  alt_down, alt_up, backspace, ctrl_g, ctrl_r, ctrl_t, delete, down, end, escape, home, left, right,
  shift_tab, up,
}
import ./model { Model, Sheet, Step, random_steps, sheet_of }
import ./outline { root }
import ./samples { Few, projects, tangle, three_projects }
import ./tester { Columns, Lines, Tester }

// These come from README.md, and not from keys.stet. Where it gives several, any may be used.
fn keys_for(step: Step) -> List<Text> {
  match step {
    :go(:up) => ["k", up]
    :go(:down) => ["j", down]
    :go(:right) => ["l", right]
    :go(:left) => ["h", left]
    :go(:first) => ["g", home]
    :go(:last) => ["G", end]
    :go(:toggle_fold) => ["f"]
    :go(:zoom_in) => ["z"]
    :go(:zoom_out) => ["Z", escape]
    :add(:below) => ["oNew\r\r", "\rNew\r{escape}"]
    :add(:above) => ["ONew\r\r"]
    :add(:inside) => ["aNew\r\r"]
    :put(:below) => ["p"]
    :put(:above) => ["P"]
    :put(:inside) => ["i"]
    :rename => ["e!\r"]
    :tick => [" "]
    :indent => ["\t"]
    :outdent => [shift_tab]
    :move_up => ["K", alt_up]
    :move_down => ["J", alt_down]
    :remove => ["d", delete]
    :merge => ["M"]
    :cut => ["x"]
    :hold => ["m"]
    :next_place => ["n"]
    :undo => ["u"]
    :redo => ["U", ctrl_r]
  }
}

test "only removing, undo and redo take an item out, and a merge just its duplicate" (seed: u32) {
  var tester = Tester.new(projects())
  for step in random_steps(seed, 40) {
    var before = tester.outline().branch(root)
    if step is :merge and tester.state.history.page.selected() is some(duplicate) {
      _ = before.swap_remove(duplicate)
    }

    tester.press(sim.one_of(keys_for(step)))
    if step is not :remove | :undo | :redo { expect tester.outline().branch(root).has_all(before) }
  }
}

// The warning about a save takes lines from the outline, and more of them in a narrow window.
test "keys do the same in a window of any size, even if that changes in the middle of a title" (
  first: (Columns, Lines),
  second: (Columns, Lines),
  is_unsaved: Bool,
  seed: u32,
) {
  var small = Tester.new(projects(), first), large = Tester.new(projects(), (80, 24))
  if is_unsaved {
    small.state.save_problem = "Not saved. Another program changed the file."
  }

  var typed: List<Text> = ["?", escape, "oMi", "\t", "lk\r\r"]
  for step in random_steps(seed, 10) { typed.push(keys_for(step)[0]) }
  for keys_at_once in typed {
    small.session.resize(sim.one_of([first, second]))
    small.press(keys_at_once)
    large.press(keys_at_once)
    expect small.outline().items == large.outline().items
    expect small.state.typing?.text == large.state.typing?.text
  }
}

// Returns a row as `rows_after` should give it.
fn expected_row(sheet: Sheet, route: [Int]) -> Text {
  child = sheet.child_at(route)
  node = sheet.nodes[child.id]
  (done, total) = sheet.totals(child.id)
  indent = "│ ".repeat(route.size - sheet.zoom.size - 1)
  mark = if sheet.place_count(child.id) > 1 { "◇ " } else { "" }
  row = "{sheet.checkbox(child.id)} {if child.is_cut { "✂ " } else { "" }}{mark}{node.title}"
  if node.children.is_empty() { return indent + row }
  "{indent}{if child.is_folded { "▸" } else { "▾" }} {row} {done}/{total}"
}

test "after each key, the screen shows the model's rows, totals, mirrors and cursor" (seed: u32) {
  set_time_limit(120s)
  height = 12
  var tester = Tester.new(projects(), (120, height + 4)), plain = Model.new(projects())
  for step in random_steps(seed, 40) {
    // With no title to edit, the keys after the `e` would be commands.
    typed = if plain.take_step(step) or step is not :rename { keys_for(step) } else { ["e"] }
    shown = tester.rows_after(sim.one_of(typed))
    sheet = plain.sheet
    (done, total) = sheet.totals(sheet.child_at(sheet.zoom).id)
    expect tester.heading().ends_with(" {done}/{total} done")

    routes = sheet.rows_under(sheet.zoom)
    selected = routes.find(sheet.cursor) else {
      expect shown == ["Nothing here yet. Press Enter to add an item."]
      continue
    }

    // The screen may have scrolled, so the highlight says which rows it has.
    line = tester.highlighted_line() else panic("no row is highlighted")
    first = selected - (line - 2)
    expect shown.size == min(routes.size, height)
    expect shown == routes[first..first + shown.size].map(route => expected_row(sheet, route))
  }
}

// Returns a list's line as `lines_after` should give it.
fn expected_line(sheet: Sheet, row: [Int]) -> Text {
  id = sheet.child_at(row).id
  mark = if sheet.place_count(id) > 1 { "◇ " } else { "" }
  trail =
    List.filled_by(row.size - 1, at => copy sheet.nodes[sheet.child_at(row[..at + 1]).id].title)
  "{sheet.checkbox(id)} {mark}{sheet.nodes[id].title} {trail.join(" › ")}".trim()
}

// Opens a list, and presses random keys until one closes it.
fn Tester.search_like(edit self, edit plain: Model, edit rng: random.Rng) {
  choices: List<Text> = [
    up,
    down,
    down,
    down,
    "\t",
    "E",
    " ",
    "1",
    backspace,
    "\r",
    ctrl_g,
    ctrl_t,
    escape,
  ]
  var key = "/", is_to_do = false, words = "", chosen = 0
  loop {
    shown = @lines_after(key)
    listed = plain.sheet.listed(is_to_do, words)
    expect shown[0].starts_with(if is_to_do { "To do:" } else { "Everything:" })
    expect shown[0].ends_with(" {listed.size} found")
    if listed.is_empty() {
      expect shown[1..] == ["Nothing found."]
    } else {
      expect shown[1..] == listed.map(row => expected_line(plain.sheet, row))
      expect @highlighted_line() == chosen + 3
    }

    (done, total) = plain.sheet.totals(plain.sheet.child_at(plain.sheet.zoom).id)
    expect @heading().ends_with(" {done}/{total} done")
    if is_to_do and words.is_blank() { expect listed.size == total - done }

    key = choices[rng.below(choices.size)]
    if key == escape { break }
    if key == "\t" {
      (is_to_do, chosen) = (not is_to_do, 0)
    } else if key == backspace {
      if words.pop() is not none { chosen = 0 }
    } else if key is "E" | " " | "1" {
      (words, chosen) = (words + key, 0)
    } else if listed.get(chosen) is some(row) {
      if key == "\r" { plain.jump(row) }
      if key == ctrl_g { plain.hold(row) }
      if key == "\r" or key == ctrl_g { break }
      if key == up and chosen > 0 { chosen -= 1 }
      if key == down and chosen + 1 < listed.size { chosen += 1 }
      if key == ctrl_t {
        plain.tick(row)
        remaining = plain.sheet.listed(is_to_do, words)
        nearest = listed[chosen..] + listed[..chosen].reversed()
        chosen = nearest.filter_map(near => remaining.find(near)).first() else 0
      }
    }
  }

  @press(key)
  expect @state.search is none
}

test "lists, and what their keys do, agree with the model between any other steps" (
  links: List<(Few, Few, Bool)>,
  is_tangled: Bool,
  seed: u32,
) {
  set_time_limit(120s)
  outline = if is_tangled { tangle(links) } else { three_projects() }
  var tester = Tester.new(outline, (200, 40)), plain = Model.new(outline), rng = random.new(seed)
  for at, step in random_steps(seed, 24) {
    tester.press(if plain.take_step(step) or step is not :rename { keys_for(step)[0] } else { "e" })
    if at % 3 == 2 { tester.search_like(edit plain, edit rng) }
    expect sheet_of(tester.state.history.page) == plain.sheet
    expect tester.state.history.past.size == plain.past.size
    expect tester.state.history.future.size == plain.future.size
  }
}
