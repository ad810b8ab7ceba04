// Undo and redo. A step keeps the whole page on each side of an edit, so undo has no inverse to
// get wrong.
import ./outline { Id, Link }
import ./page { Held, Motion, Page, place_of }
import ./rows

pub data Step { before: Page, after: Page }

pub type History {
  pub readonly page: Page,
  pub readonly past: List<Frozen<Step>> = [],
  pub readonly future: List<Frozen<Step>> = [],
}

// Whether the page got here from the earlier history's by just one step, which ends any redoing.
pub spec fn History.is_one_step_after(self, earlier: History) -> Bool {
  identical(@past, earlier.past + [Frozen.of(Step { before: earlier.page, after: @page })])
    and @future.is_empty()
}

// Whether nothing has changed but the cursor, the zoom, the folds and what's held.
pub spec fn History.is_no_step_after(self, earlier: History) -> Bool {
  identical(@past, earlier.past)
    and identical(@future, earlier.future)
    and @page.outline.has_contents_of(earlier.page.outline)
}

pub fn History.new(take page: Page) -> History { History { page } }

// Moving around, jumping, picking up an item and cutting a row aren't steps.
pub fn History.go(edit self, motion: Motion) {
  claim @is_no_step_after(old self) and @page.held == old @page.held

  @page.go(motion)
}

pub fn History.jump(edit self, row: [Size]) {
  proved require rows.is_route(@page.outline, row) and not row.is_empty()

  claim @is_no_step_after(old self) and @page.is_jump_from(old @page)
  claim @page.selected_link().item == rows.item_of((old @page).outline, row)

  @page.jump(row)
}

pub fn History.jump_to_next_place(edit self) {
  claim @is_no_step_after(old self)
  claim if fails { identical(@page, old @page) } else { @page.is_jump_from(old @page) }
  claim @page.selected_link().item == (old @page).selected_link().item

  @page.jump_to_next_place()
}

pub fn History.hold(edit self, id: Id) {
  proved require id < @page.outline.items.size

  claim @is_no_step_after(old self) and identical(@page.outline, old @page.outline)
  claim @page.held == Held.loose(Link { item: id })
  claim @page.cursor == old @page.cursor and @page.zoom == old @page.zoom

  @page.hold(id)
}

pub fn History.hold_selected(edit self) {
  claim @is_no_step_after(old self) and identical(@page.outline, old @page.outline)
  claim if succeeds {
    @page.held == Held.loose(Link { item: (old @page).selected_link().item })
  }

  @page.hold_selected()
}

pub fn History.toggle_cut(edit self) {
  claim @is_no_step_after(old self) and identical(@page.outline, old @page.outline)
  claim succeeds == (old @page).has_selection()

  spec cut = Held.cut(place_of((old @page).outline, (old @page).cursor))
  claim if succeeds {
    if old @page.held == cut { @page.held is none } else { @page.held == cut }
  }

  @page.toggle_cut()
}

// Replaces the page with an edited one, as one step.
pub fn History.record(edit self, take after: Page) {
  claim identical(@page, old after) and @is_one_step_after(old self)

  @past.push(Frozen.of(Step { before: @page, after }))
  @future.clear()
  @page = after
}

pub spec fn History.is_undo_of(self, earlier: History) -> Bool {
  step = earlier.past.last() else return identical(self, earlier)
  identical(@page, step.before)
    and identical(@past + [step], earlier.past)
    and identical(@future, earlier.future + [step])
}

// Returns false if there's nothing to undo.
pub fn History.undo(edit self) -> Bool {
  claim result == not (old @past).is_empty() and @is_undo_of(old self)

  step = @past.pop() else return false
  @page = step.before
  @future.push(step)
  true
}

pub spec fn History.is_redo_of(self, earlier: History) -> Bool {
  step = earlier.future.last() else return identical(self, earlier)
  identical(@page, step.after)
    and identical(@future + [step], earlier.future)
    and identical(@past, earlier.past + [step])
}

// Returns false if there's nothing to redo.
pub fn History.redo(edit self) -> Bool {
  claim result == not (old @future).is_empty() and @is_redo_of(old self)

  step = @future.pop() else return false
  @page = step.after
  @past.push(step)
  true
}

// **Undo restores the exact page,** wherever the user has gone since. This covers a step to any
// page at all, and so a typed title and a tick in a list, which app.stet's claim about undo leaves
// out. It's only here to be proved.
pub fn undo_takes_back_any_step(
  take history: History,
  edited: Page,
  motions: [Motion],
) -> ProofOnly<Bool> {
  claim result

  original = copy history
  history.record(edited)
  for motion in motions { history.go(motion) }
  was_undone = history.undo()
  proof_only(
    was_undone and identical(history.page, original.page) and identical(history.past, original.past)
  )
}
