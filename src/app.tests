// Compares the app with the plain model in model.tests, after each of many sequences of steps.
import ./model { Model, Step, all_steps, random_steps, sheet_of }
import ./progress
import ./samples { Few, projects, tangle, typed_twice }

fn App.type_and_stop(edit self, action: Action, typed: Str) {
  @act(action)
  edit typing = @typing else return
  typing.text.add(typed)
  @finish_typing()
  @cancel_typing()
}

fn App.take_step(edit self, step: Step) {
  match step {
    :go(motion) => @act(:go(motion))
    :add(spot) => @type_and_stop(:type_new(spot), "New")
    :rename => @type_and_stop(:type_title, "!")
    :put(spot) => @act(:change(:put_held(spot)))
    :tick => @act(:change(:toggle_done))
    :indent => @act(:change(:indent))
    :outdent => @act(:change(:outdent))
    :move_up => @act(:change(:move_up))
    :move_down => @act(:change(:move_down))
    :remove => @act(:change(:remove))
    :merge => @act(:change(:merge))
    :cut => @act(:cut)
    :hold => @act(:hold)
    :next_place => @act(:next_place)
    :undo => @act(:undo)
    :redo => @act(:redo)
  }
}

// The model lists every row, and one step can multiply those.
const max_rows = 300

// Returns how many steps were skipped because they would have made too many rows.
fn expect_agreement(outline: Outline, steps: [Step]) -> ignorable Int {
  var state = App.new(outline), plain = Model.new(outline), skipped = 0
  for step in steps {
    if plain.would_outgrow(step, max_rows) {
      skipped += 1
      continue
    }

    state.take_step(step)
    if not plain.take_step(step) { expect not state.message.is_empty() }
    shown = state.history.page
    expect sheet_of(shown) == plain.sheet

    // The cursor is on a row that's shown, unless there are none.
    shown_rows = plain.sheet.rows_under(plain.sheet.zoom)
    expect shown_rows.has(plain.sheet.cursor) or shown_rows.is_empty()

    for id in 0..shown.outline.items.size {
      work = progress.of(shown.outline, id)
      expect (work.done, work.total) == plain.sheet.totals(id)
    }
  }

  skipped
}

test "the app agrees with a plain model" (steps: List<Step>) {
  set_time_limit(120s)
  expect_agreement(projects(), steps)
}

test "the app agrees with the model over a long session" (
  links: List<(Few, Few, Bool)>,
  seed: u32,
) {
  set_time_limit(120s)
  expect_agreement(tangle(links), random_steps(seed, 500))
}

test "the model follows a run that keeps doubling the rows, and skips only what makes too many" {
  doubling: List<Step> = [:add(:above), :go(:down), :indent, :hold, :put(:below), :go(:first)]
  expect expect_agreement(projects(), List.filled(5, doubling).flat_map(steps => steps)) == 0
  expect expect_agreement(projects(), List.filled(80, doubling).flat_map(steps => steps)) > 0
}

test "the app agrees with the model for any two steps from any row, and their undo and redo" {
  set_time_limit(120s)
  to_row = List.filled(each(0..11), Step.go(:down))
  for first in all_steps() {
    for second in all_steps() {
      expect_agreement(projects(), to_row + [first, second, :undo, :redo])
    }
  }
}

test "the app agrees with the model for a cut of any row, any step at any row, and a put" {
  set_time_limit(120s)
  to_row = List.filled(each(0..11), Step.go(:down))
  for row in 0..11 {
    cut = List.filled(row, Step.go(:down)) + [:cut, :go(:first)]
    for step in all_steps() {
      expect_agreement(projects(), cut + to_row + [step, :put(:below), :undo, :put(:inside)])
    }
  }
}

test "the app agrees with the model for a merge of any two rows, even if one was removed" {
  set_time_limit(120s)
  pick_up = List.filled(each(0..13), Step.go(:down)) + [each(Step.hold, Step.cut)]
  meanwhile: List<Step> = each([], [:remove], [:go(:left), :remove])
  for row in 0..13 {
    to_row = [Step.go(:first)] + List.filled(row, Step.go(:down))
    merge: List<Step> = [:merge, :put(:below), :undo, :undo, :redo]
    expect_agreement(typed_twice(), pick_up + meanwhile + to_row + merge)
  }
}

test "a removal, or the put of a cut, leaves finished the branches that held the row" (
  links: List<(Few, Few, Bool)>,
  seed: u32,
) {
  var state = App.new(tangle(links))
  for step in [Step.tick] + random_steps(seed, 100) {
    before = copy state.history.page
    state.take_step(step)
    left = match (step, before.held) {
      (:remove, _) if before.selected() is not none =>
        rows.place_at(before.outline, before.cursor).parent
      (:put(_), some(:cut(mark))) => mark.parent
      else => continue
    }

    for id in 0..before.outline.items.size {
      if before.outline.branch(id).has(left) and progress.of(before.outline, id).is_complete() {
        expect progress.of(state.history.page.outline, id).is_complete()
      }
    }
  }
}
