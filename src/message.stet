// The wording of the status line, and of the warning about a save.
//
// A message is shown until the next key. Its titles are kept apart from its other words, so that a
// long one can be shortened and the rest still shows.
import io
import extra/tui
import ./outline { Id, Outline, Place, root }
import ./page { Edit, Page, Refusal }
import ./rows

pub type Part = words(Text) | title(Text)
pub type Message = List<Part>

const how_to_put = "Press p to put it below a row, P above it, or i inside it."
const how_to_undo = Part.words(". Press u to undo.")

// In a narrow window, a title that's cut to less than this wouldn't be recognized.
const min_title_columns = 10

pub Part is Shown {
  fn text(self) -> Text {
    match self {
      :words(words) => words
      :title(title) => "“{title}”"
    }
  }
}

fn plain(words: Str) -> Message { [:words(words)] }

fn name_of(outline: Outline, id: Id) -> Part {
  if id == root { :words("the top level") } else { :title(outline.items.at(id).title) }
}

table reason_for(refusal: Refusal) -> Str {
  :nothing_selected => "There's no item here yet."
  :nothing_held     => "Pick up an item first."
  :nothing_above    => "It's already first in its branch."
  :nothing_below    => "It's already last in its branch."
  :outermost        => "It's already at the outermost level on this screen."
  :inside_itself    => "That would put an item inside itself."
  :still_cut        => "A row is marked ✂. To merge, pick up the item to keep with m."
  :same_item        => "That's the item you're holding. Press M on its duplicate."
  :only_place       => "It has no other place."
}

pub fn refused(refusal: Refusal) -> Message { plain(reason_for(refusal)) }

// Most edits speak for themselves, but one that takes something off the screen doesn't.
pub fn edited(change: Edit, before: Page) -> Message {
  proved require before.allows(change)

  claim never panics

  outline = before.outline
  if change is :merge and before.held_link() is some(kept) {
    duplicate = name_of(outline, rows.item_at(outline, before.cursor))
    return [
      :words("Merged "),
      duplicate,
      :words(" into "),
      name_of(outline, kept.item),
      how_to_undo,
    ]
  }

  if change is not :remove { return [] }
  parent = name_of(outline, rows.place_at(outline, before.cursor).parent)
  removed = name_of(outline, rows.item_at(outline, before.cursor))
  [:words("Removed "), removed, :words(" from "), parent, how_to_undo]
}

pub fn picked_up() -> Message { plain("Picked up. {how_to_put}") }

// This title is meant to be among the words, so that it's never shortened. The words leave it nine
// columns of 80, so making room for them would shorten nearly every title.
pub fn cut_toggled(after: Page) -> Message {
  link = after.held_link() else return plain("The cut is canceled.")
  plain("Moving {name_of(after.outline, link.item)}. {how_to_put}")
}

pub fn undone(had_step: Bool) -> Message {
  plain(if had_step { "Undone." } else { "There's nothing to undo." })
}

pub fn redone(had_step: Bool) -> Message {
  plain(if had_step { "Redone." } else { "There's nothing to redo." })
}

pub fn exported(file_name: Str) -> Message { plain("Exported to {file_name}") }

pub fn not_exported(problem: io.Error) -> Message { plain("Not exported. {problem}") }

// This has lines of its own, above the status line.
pub fn not_saved(problem: io.Error) -> Text {
  if problem.reason is not :changed { return "Not saved. {problem}" }
  "Not saved. Another program changed the file. Quit to keep yours in a new one."
}

// This and `held` share the status line while there's no message.
pub fn also_in(outline: Outline, places: [Place]) -> Text {
  names = places.map(place => "{name_of(outline, place.parent)}")
  "◇ Also in {names.join(", ")}"
}

pub fn held(page: Page) -> Text? {
  link = try page.held_link()
  verb = if page.held is some(:cut(_)) { "Moving" } else { "Holding" }
  "{verb} {name_of(page.outline, link.item)}"
}

// The titles share equally the room that the words leave, and one that needs less leaves more for
// the others.
pub fn fit(take message: Message, columns: Size) -> Text {
  var room: Int = columns, titles = List<(Size, Size)>()
  for at, piece in message {
    room -= tui.display_width("{piece}")
    if piece is :title(title) {
      titles.push((tui.display_width(title), at))
      room += tui.display_width(title)
    }
  }

  for done, (_, at) in titles.sorted() {
    if edit message[at] is :title(title) {
      title = tui.truncate(title, max(room / (titles.size - done), min_title_columns))
      room -= tui.display_width(title)
    }
  }

  message.map(piece => "{piece}").join("")
}
