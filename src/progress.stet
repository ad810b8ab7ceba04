// How much of a branch's work is done. A task is an item with nothing under it.
import ./outline { Id, Item, Outline, all_contents_survive, root }

pub data Progress { done: Int, total: Int }

pub Progress is Shown {
  fn text(self) -> Text { "{@done}/{@total}" }
}

pub fn Progress.is_complete(self) -> Bool { @done == @total }

pub fn Progress.checkbox(self) -> Str {
  if @is_complete() { "[x]" } else if @done > 0 { "[-]" } else { "[ ]" }
}

pub spec fn is_task_in(outline: Outline, top: Int, id: Int) -> Bool {
  outline.contains(top, id)
    and root < id < outline.items.size
    and outline.items.all()[id].children.size == 0
}

pub spec fn is_done_in(outline: Outline, top: Int, id: Int) -> Bool {
  is_task_in(outline, top, id) and outline.items.all()[id].is_done
}

// Whether a branch, or a task, has no work left.
pub spec fn is_finished(outline: Outline, top: Int) -> Bool {
  every id in 0..outline.items.size {
    if is_task_in(outline, top, id) { outline.items.all()[id].is_done }
  }
}

// Whether these are a branch's totals. It goes through the items, and not their appearances.
pub spec fn is_count_of(work: Progress, outline: Outline, top: Int) -> Bool {
  ids = range_list(0, outline.items.size)
  work.total == ids.count(id => is_task_in(outline, top, id))
    and work.done == ids.count(id => is_done_in(outline, top, id))
}

pub fn is_task(outline: Outline, id: Id) -> Bool {
  id != root and outline.items.at(id).children.is_empty()
}

pub fn of(outline: Outline, top: Id) -> Progress {
  require top < outline.items.size

  // **Each distinct task counts once.**
  claim is_count_of(result, outline, top)

  // Nobody is shown more than 100%.
  claim 0 <= result.done <= result.total

  // A branch is shown as done just when it has no work left.
  claim result.is_complete() == is_finished(outline, top)

  spec ids = range_list(0, outline.items.size)
  members = outline.branch(top).into_list()
  var done = 0, total = 0
  for at, member in members {
    invariant 0 <= done <= total
    invariant (done == total) == every id in members[..at] {
      if is_task_in(outline, top, id) { outline.items.all()[id].is_done }
    }

    invariant total == ids.count(id => members[..at].has(id) and is_task_in(outline, top, id))
    invariant done == ids.count(id => members[..at].has(id) and is_done_in(outline, top, id))

    proof count_differs_at(
      ids,
      member,
      id => members[..at].has(id) and is_task_in(outline, top, id),
      id => members[..at + 1].has(id) and is_task_in(outline, top, id),
    )
    proof count_differs_at(
      ids,
      member,
      id => members[..at].has(id) and is_done_in(outline, top, id),
      id => members[..at + 1].has(id) and is_done_in(outline, top, id),
    )
    if is_task(outline, member) {
      total += 1
      if outline.items.at(member).is_done { done += 1 }
    }
  }

  Progress { done, total }
}

// Whether every task in the branch was ticked, or else cleared if they were all done, and nothing
// else changed.
pub spec fn is_toggled(before: Outline, after: Outline, top: Int) -> Bool {
  is_done = any id in 0..before.items.size {
    is_task_in(before, top, id) and not is_done_in(before, top, id)
  }

  after.items.size == before.items.size and every id, item in before.items.all() {
    after.items.all()[id]
      == if is_task_in(before, top, id) { Item { ..item, is_done } } else { item }
  }
}

pub fn toggle(edit outline: Outline, top: Id) {
  require top < outline.items.size

  claim is_toggled(old outline, outline, top)

  is_done = not of(outline, top).is_complete()
  members = outline.branch(top).into_list()
  for at, id in members {
    invariant every other, item in (old outline).items.all() {
      outline.items.all()[other]
        == if members[..at].has(other) and is_task_in(old outline, top, other) {
          Item { ..item, is_done }
        } else {
          item
        }
    }

    if is_task(outline, id) { outline.set_done(id, is_done) }
  }
}

pub proof fn folds_change_no_count(before: Outline, after: Outline, work: Progress, top: Int) {
  require after.has_contents_of(before) and is_count_of(work, before, top)

  claim is_count_of(work, after, top)

  ids = range_list(0, before.items.size)
  prove every id in ids { before.contains(top, id) == after.contains(top, id) } by {
    if 0 <= top < before.items.size {
      all_contents_survive(before, after, top, id)
      all_contents_survive(after, before, top, id)
    }
  }

  count_same(ids, id => is_task_in(before, top, id), id => is_task_in(after, top, id))
  count_same(ids, id => is_done_in(before, top, id), id => is_done_in(after, top, id))
}
