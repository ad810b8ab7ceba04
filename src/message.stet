// What the status line says after a key. The titles in it are kept apart from the other words, so
// that a long one can be shortened and the rest still shows.
import extra/tui

pub type Part = words(Text) | title(Text)
pub type Message = List<Part>

// In a narrow window, a title that's cut to less than this wouldn't be recognized.
const min_title_columns = 10

pub Part is Shown {
  fn text(self) -> Text {
    match self {
      :words(words) => words
      :title(title) => "“{title}”"
    }
  }
}

pub fn of(words: Str) -> Message { [:words(words)] }

// The titles share equally the room that the words leave, and one that needs less leaves more for
// the others.
pub fn fit(take message: Message, columns: Size) -> Text {
  var room: Int = columns, titles = List<(Size, Size)>()
  for at, piece in message {
    room -= tui.display_width("{piece}")
    if piece is :title(title) {
      titles.push((tui.display_width(title), at))
      room += tui.display_width(title)
    }
  }

  for done, (_, at) in titles.sorted() {
    if edit message[at] is :title(title) {
      title = tui.truncate(title, max(room / (titles.size - done), min_title_columns))
      room -= tui.display_width(title)
    }
  }

  message.map(piece => "{piece}").join("")
}
