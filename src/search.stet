// The list that `/` opens: the items whose titles have some words, and the one that's chosen.
part proofs/search

import unicode
import ./first_rows { FirstRows }
import ./outline { Id, Outline, contains_chain, root }
import ./page { Page }
import ./progress
import ./rows { Route, item_at, item_of }

pub table Scope | title: Str {
  everything    | "Everything"
  to_do         | "To do"
}

pub fn Scope.other(self) -> Scope {
  if self is :everything { :to_do } else { :everything }
}

// The view runs several times for each key, and copies the app's state, so the lines are worked out
// only when they change, and are shared.
pub type Search {
  pub readonly item_rows: Frozen<FirstRows>,
  pub readonly scope: Scope,
  pub readonly words: Text,
  pub readonly lines: Frozen<List<Id>>,
  pub readonly chosen: Size = 0,
}
  // **A list shows each matching item exactly once,** and nothing else.
  claim @lines.value.all_distinct(id => id)
  claim every id: Id {
    @lines.value.has(id) == is_match(@item_rows.value, @scope, @words, id)
  }
  claim @chosen < max(@lines.value.size, 1)

spec fn is_match(first: FirstRows, scope: Scope, words: Str, id: Id) -> Bool {
  (outline, zoomed_item) = (first.outline, item_of(first.outline, first.zoomed))
  is_covered = match scope {
    :everything => root < id < outline.items.size and outline.contains(root, id)
    :to_do => progress.is_task_in(outline, zoomed_item, id) and not outline.items.all()[id].is_done
  }

  is_covered and has_all(outline.items.all()[id].title, keys_of(words))
}

// Whether the list was made from this page's outline and zoom.
pub spec fn Search.is_about(self, page: Page) -> Bool {
  identical(@item_rows.outline, page.outline) and @item_rows.zoomed == page.zoomed_route()
}

pub fn Search.new(page: Page, scope: Scope, words: Str) -> Search {
  claim never panics
  claim result.is_about(page) and result.scope == scope and result.words == words
  claim result.chosen == 0

  first = Frozen.of(FirstRows.new(page.outline, page.zoomed_route()))
  Search { lines: Frozen.of(matches(first.value, scope, words)), item_rows: first, scope, words }
}

// Returns another list from the same page, with its first line chosen.
pub fn Search.changed(self, scope: Scope, words: Str) -> Search {
  claim never panics
  claim identical(result.item_rows, @item_rows) and result.scope == scope and result.words == words
  claim result.chosen == 0

  Search {
    item_rows: @item_rows,
    scope,
    words,
    lines: Frozen.of(matches(@item_rows.value, scope, words)),
  }
}

fn matches(first: FirstRows, scope: Scope, words: Str) -> List<Id> {
  claim never panics
  claim result.all_distinct(id => id)
  claim every id: Id { result.has(id) == is_match(first, scope, words, id) }

  outline = first.outline
  prove every id in 0..outline.items.size {
    if outline.contains(item_of(outline, first.zoomed), id) { outline.contains(root, id) }
  } by {
    rows.route_stays_inside(outline, first.zoomed, 0)
    contains_chain(outline, root, item_of(outline, first.zoomed), id)
  }

  var ids = first.places.keys()
  if scope is :to_do {
    counted = outline.branch(item_at(outline, first.zoomed))
    ids.retain(id => counted.has(id) and is_left_to_do(outline, id))
  }

  wanted = keys_of(words)
  ids.filter(id => has_all(outline.items.at(id).title, wanted))
}

fn is_left_to_do(outline: Outline, id: Id) -> Bool {
  progress.is_task(outline, id) and not outline.items.at(id).is_done
}

// Returns a key for each word, which drops its case but keeps its accents.
fn keys_of(words: Str) -> List<Text> {
  claim never panics
  claim terminates
  claim if words.is_empty() { result.is_empty() }

  unicode.words(words).map(word => unicode.name_key(word))
}

fn has_all(title: Str, keys: [Text]) -> Bool {
  if keys.is_empty() { return true }
  title_key = unicode.name_key(title)
  keys.all(key => title_key.contains(key))
}

// Chooses a line, and stops at the ends.
pub fn Search.choose(edit self, line: Int) { @chosen = max(min(line, @lines.value.size - 1), 0) }

// Returns none if nothing was found.
pub fn Search.chosen_item(self) -> Id? { @lines.value.get(@chosen) }

pub fn Search.row_of(self, id: Id) -> Route {
  proved require @lines.value.has(id)

  claim never panics
  claim rows.is_route(@item_rows.outline, result) and not result.is_empty()
  claim item_of(@item_rows.outline, result) == id

  proof rows.route_stays_inside(@item_rows.outline, @item_rows.zoomed, 0)
  proof contains_chain(@item_rows.outline, root, item_of(@item_rows.outline, @item_rows.zoomed), id)
  @item_rows.value.route_to(@item_rows.places[id])
}

// **With no words, To do has as many lines as the heading has tasks left.**
pub proof fn to_do_has_the_tasks_left(search: Search, page: Page) {
  require search.is_about(page) and search.scope is :to_do and search.words == ""

  claim if progress.of(page.outline, page.zoomed_item()) returns work {
    search.lines.value.size == work.total - work.done
  }

  (outline, top, lines) = (page.outline, page.zoomed_item(), search.lines.value.map(id => Int(id)))
  ids = range_list(0, outline.items.size)

  lines_are_counted(lines, outline.items.size)
  count_splits(
    ids,
    id => progress.is_task_in(outline, top, id),
    id => progress.is_done_in(outline, top, id),
    id => lines.has(id),
  )
}
