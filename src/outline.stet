// The outline: items, and the links that place them under each other. It knows nothing about the
// screen.
import unicode

// An item's position in the outline's list.
pub type Id = Size

// The unseen item that holds the top level.
pub const root: Id = 0

// A title is one line, and is safe to send to a terminal.
pub type Title = Text
  where it.chars.all(char => not char.is_unsafe_to_print()), "can't hold control characters"

// One appearance of an item under a parent.
pub data Link { item: Id }

pub data Item { title: Title, children: List<Link> = [] }

// A position among a parent's children.
pub data Place { parent: Id, index: Size }

pub type Outline { pub readonly items: List<Item> }
  claim @items.size > root

pub fn Outline.new() -> Outline { Outline { items: [Item { title: "" }] } }

// Makes an item, which appears nowhere until it's inserted.
pub fn Outline.create(edit self, take title: Title) -> Id {
  @items.push(Item { title })
  @items.size - 1
}

pub fn Outline.insert(edit self, place: Place, link: Link) {
  @items[place.parent].children.insert(place.index, link)
}

// Turns what was typed or pasted into a title, or returns none if it's blank.
pub fn title_of(typed: Str) -> Title? {
  var line = ""
  for char in typed.chars {
    line.push_char(if char.is_unsafe_to_print() { ' ' } else { char })
  }

  title = unicode.trim(line)
  if title.is_empty() { none } else { Title(title) }
}
