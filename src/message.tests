// What the status line says after a key, and how that's made to fit.
import ./samples { projects, side_by_side }
import ./tester { Tester }

test "a refusal is explained until the next key" {
  var tester = Tester.new(projects())
  expect tester.press("mi").text().contains("That would put an item inside itself.")
  expect not tester.press("j").text().contains("inside itself")
}

test "a cut's message keeps its title whole, and loses its own end" {
  var tester = Tester.new(side_by_side(["Paint the hall"]), (80, 24))
  expect tester.status_after("x")
    == "Moving “Paint the hall”. Press p to put it below a row, P above it, or i insi…"
  expect tester.status_after("x") == "The cut is canceled."
}

const buy_tins = "Buy two tins of white matt paint for the hall"
const get_tins = "Get two tins of white matt paint for the hall from the hardware store on Friday"

// Makes two items at the top level, presses the keys from the first, and returns the status line.
fn message_after(first: Str, second: Str, typed: Str, columns: Int = 80) -> Text {
  var tester = Tester.new(side_by_side([first, second]), (columns, 24))
  tester.status_after(typed)
}

test "a merge's or a removal's message shows the start of two long titles, and how to undo" {
  message = message_after(buy_tins, get_tins, each("mjM", "j\td"))
  expect ["“Get two tins", "“Buy two tins", "Press u to undo."].all(part => message.contains(part))
}

test "a message leaves a short title whole" {
  expect message_after("Buy paint", get_tins, "mjM")
    .ends_with("…” into “Buy paint”. Press u to undo.")
  expect message_after("Buy paint", "Get paint", "mjM")
    == "Merged “Get paint” into “Buy paint”. Press u to undo."
}

// Characters of each width, and ones that join the character before them.
type Letter = narrow | wide | accented | joined
type WideColumns = Int where 80 <= it <= 200

fn title_from(letters: [Letter]) -> Text {
  "T"
    + letters.first_items(120)
      .map(letter => match letter {
        :narrow => "a"
        :wide => "塗"
        :accented => "e\u{301}"
        :joined => "👩\u{200d}🔧"
      })
      .join("")
}

// Whether this is the whole title, or enough of its start to know it by and then an ellipsis.
fn stands_for(shown: Str, title: Str) -> Bool {
  start = shown.strip_suffix("…") else return shown == title
  title.starts_with(start) and tui.display_width(start) >= 18
}

test "in 80 columns or more, no title pushes anything out of a merge's or a removal's message" (
  first_letters: List<Letter>,
  second_letters: List<Letter>,
  columns: WideColumns,
) {
  (first, second) = (title_from(first_letters), title_from(second_letters))
  (typed, wording) = each(
    ("mjM", "Merged “2” into “1”. Press u to undo."),
    ("j\td", "Removed “2” from “1”. Press u to undo."),
    ("jd", "Removed “2” from the top level. Press u to undo."),
  )
  message = message_after(first, second, typed, columns)
  whole = wording.replace("1", first).replace("2", second)

  // The screen has a margin on each side.
  room = columns - 2
  if tui.display_width(whole) <= room {
    expect message == whole
    return
  }

  // It uses the room that there is, but for half of a wide character in each title.
  expect tui.display_width(message) >= room - 2
  var titles = [second, first], filled = copy wording
  for at, quoted in message.split_text("“").list()[1..] {
    shown = quoted.cut_text("”").0
    expect stands_for(shown, titles[at])
    filled = filled.replace("{2 - at}", shown)
  }

  expect message == filled
}

test "in a narrow window, the titles keep their start and the message loses its end" {
  expect message_after(buy_tins, get_tins, "mjM", 60)
    == "Merged “Get two tin…” into “Buy two ti…”. Press u to undo."
  expect message_after(buy_tins, get_tins, "mjM", 44)
    == "Merged “Get two t…” into “Buy two t…”. Pr…"
}
