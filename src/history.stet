// Undo and redo. A step keeps the whole page on each side of an edit, so undo has no inverse to
// get wrong.
import ./page { Motion, Page }

data Step { before: Page, after: Page }

pub type History {
  pub readonly page: Page,
  past: List<Frozen<Step>> = [],
  future: List<Frozen<Step>> = [],
}

pub fn History.new(take page: Page) -> History { History { page } }

// Moving around and picking up an item aren't steps.
pub fn History.go(edit self, motion: Motion) {
  claim identical(@past, old @past) and identical(@future, old @future)
  claim @page.outline.has_contents_of(old @page.outline) and @page.held == old @page.held

  @page.go(motion)
}

pub fn History.hold_selected(edit self) {
  claim identical(@past, old @past) and identical(@future, old @future)
  claim identical(@page.outline, old @page.outline)

  @page.hold_selected()
}

// Replaces the page with an edited one, as one step.
pub fn History.record(edit self, take after: Page) {
  claim identical(@page, old after) and @future.is_empty()
  claim identical(@past, old @past + [Frozen.of(Step { before: old @page, after: @page })])

  @past.push(Frozen.of(Step { before: @page, after }))
  @future.clear()
  @page = after
}

// Returns false if there's nothing to undo.
pub fn History.undo(edit self) -> Bool {
  claim result == not (old @past).is_empty()
  claim if (old @past).last() is some(step) {
    identical(@page, step.before)
      and identical(@past + [step], old @past)
      and identical(@future, old @future + [step])
  } else {
    identical(self, old self)
  }

  step = @past.pop() else return false
  @page = step.before
  @future.push(step)
  true
}

// Returns false if there's nothing to redo.
pub fn History.redo(edit self) -> Bool {
  claim result == not (old @future).is_empty()
  claim if (old @future).last() is some(step) {
    identical(@page, step.after)
      and identical(@future + [step], old @future)
      and identical(@past, old @past + [step])
  } else {
    identical(self, old self)
  }

  step = @future.pop() else return false
  @page = step.after
  @past.push(step)
  true
}

// **Undo restores the exact page,** whatever the edit was and wherever the user has gone since.
// This is only here to be proved.
pub fn undo_restores_the_page(
  take history: History,
  edited: Page,
  motions: [Motion],
) -> ProofOnly<Bool> {
  claim result

  original = copy history
  history.record(edited)
  for motion in motions { history.go(motion) }
  was_undone = history.undo()
  proof_only(
    was_undone and identical(history.page, original.page) and identical(history.past, original.past)
  )
}
