// The totals and places that the screen shows. Each takes a walk through the outline, and the view
// runs several times for every key, so they're kept until more than a fold changes.
import ./mirrors
import ./outline { Id, Outline, Place }
import ./progress { Progress }

// `places` has each item's, by its Id, and `totals` has those that have been asked for.
pub type Tally {
  pub readonly outline: Outline,
  places: Frozen<List<List<Place>>>,
  totals: Map<Id, Progress> = Map(),
}
  claim every id, work in @totals { progress.is_count_of(work, @outline, id) }

pub fn Tally.new(outline: Outline) -> Tally {
  Tally { outline, places: Frozen.of(mirrors.places_by_item(outline)) }
}

// Makes this the outline that's tallied.
pub fn Tally.follow(edit self, outline: Outline) {
  claim identical(@outline, outline)

  if @outline.items == outline.items or differ_only_in_folds(@outline, outline) {
    prove every id, work in @totals { progress.is_count_of(work, outline, id) } by {
      progress.folds_change_no_count(@outline, outline, work, id)
    }

    @outline = outline
  } else {
    self = Tally.new(outline)
  }
}

pub fn Tally.progress_of(edit self, id: Id) -> Progress {
  require id < @outline.items.size

  // **A total that was kept is never out of date.**
  claim progress.is_count_of(result, @outline, id) and identical(@outline, old @outline)

  if @totals.get(id) is some(work) { return work }
  work = progress.of(@outline, id)
  @totals[id] = work
  work
}

pub fn Tally.places_of(self, id: Id) -> [Place] { @places.value[id] }

pub fn Tally.is_mirrored(self, id: Id) -> Bool { @places_of(id).size > 1 }

fn differ_only_in_folds(before: Outline, after: Outline) -> Bool {
  claim result == after.has_contents_of(before)

  if before.items.size != after.items.size { return false }
  for id in 0..before.items.size {
    (was, now) = (before.items.at(id), after.items.at(id))
    if was.title != now.title or was.is_done != now.is_done { return false }
    if was.children.size != now.children.size { return false }
    for index, link in was.children {
      if link.item != now.children[index].item { return false }
    }
  }

  true
}
