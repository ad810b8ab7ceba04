import ./samples { projects }

fn Page.selected_title(self) -> Text { @outline.items.at(@selected() else return "").title }

// Returns the rows that are shown, with a dot for each level and a * on the selected one.
fn Page.sketch(self) -> Text {
  rows.window(@outline, @zoom, @cursor, [], 100)
    .map(row => {
      title = @outline.items.at(item_at(@outline, row)).title
      "{".".repeat(row.size - @zoom - 1)}{title}{if row == @cursor { "*" } else { "" }}"
    })
    .join(" ")
}

fn is_same(a: Page, b: Page) -> Bool {
  a.outline.items == b.outline.items and (a.cursor, a.zoom, a.held) == (b.cursor, b.zoom, b.held)
}

fn after(motions: [Motion]) -> Page {
  var page = Page.new(projects())
  for motion in motions { page.go(motion) }
  page
}

test "the cursor stops at both ends" {
  expect after([:up]).selected_title() == "House"
  expect after([:last, :down]).selected_title() == "Mow"
  expect after([:last, :first, :down]).selected_title() == "Paint"
}

test "left folds and then climbs, and right unfolds and then descends" {
  expect after([:left]).sketch() == "House* Garden .Errands ..Brushes ..Bags .Bags .Mow"
  expect after([:last, :left]).selected_title() == "Garden"
  expect is_same(after([:left, :right]), after([]))
  expect after([:right, :right]).selected_title() == "Paint"
}

test "folding one appearance leaves the others open" {
  expect after([:down, :down, :toggle_fold]).sketch()
    == "House .Paint .Errands* Garden .Errands ..Brushes ..Bags .Bags .Mow"
}

test "a zoom shows one branch, even a folded one, and keeps the cursor in it" {
  expect after([:left, :zoom_in, :last, :down]).sketch() == "Paint Errands .Brushes .Bags*"
  expect after([:zoom_in, :left, :up]).selected_title() == "Paint"
  expect is_same(after([:left, :zoom_in, :last, :zoom_out]), after([:left]))
}

test "nothing is selected in an empty branch" {
  page = after([:down, :zoom_in, each(:up, :down, :first, :last, :left, :right, :zoom_in)])
  expect page.selected() is none and page.cursor == [0, 0]
}

// Returns the page with the cursor this many rows down.
fn at_row(row: Size) -> Page { after(List.filled(row, Motion.down)) }

test "an item is added above, below or last inside, and shows in every mirror" {
  expect at_row(3).edited(:add(:above, "Tape")).sketch()
    == "House .Paint .Errands ..Tape* ..Brushes ..Bags Garden .Errands ..Tape ..Brushes ..Bags .Bags .Mow"
  expect at_row(2).edited(:add(:below, "Tape")).sketch().contains("..Bags .Tape* Garden")
  expect after([:left]).edited(:add(:inside, "Tape")).sketch().contains("..Bags .Tape* Garden")
  expect Page.new(Outline.new()).edited(:add(each(Spot.all), "Tape")).sketch() == "Tape*"
}

test "a new title shows in every place" {
  expect at_row(4).edited(:rename("Sacks")).sketch().count("Sacks") == 3
}

test "a branch moves with its contents" {
  expect at_row(2).edited(:indent).sketch().starts_with("House .Paint ..Errands* ...Brushes")
  expect at_row(2).edited(:outdent).sketch().starts_with("House .Paint Errands* .Brushes .Bags G")
  expect at_row(2).edited(:move_up).sketch().starts_with("House .Errands* ..Brushes ..Bags .Paint")
  expect is_same(at_row(2).edited(:move_up).edited(:move_down), at_row(2))
}

test "a move past the edge of a branch or the zoom is refused" {
  expect at_row(1).edited(each(:indent, :move_up)) fails :nothing_above
  expect at_row(2).edited(:move_down) fails :nothing_below
  expect after([:zoom_in]).edited(:outdent) fails :outermost
  var empty = Page.new(Outline.new())
  expect empty.edited(each(:indent, :outdent, :remove, :toggle_done)) fails :nothing_selected
  expect empty.toggle_cut() fails :nothing_selected
}

test "a mirror can't be put or indented into itself" {
  var page = at_row(0)
  expect page.edited(:put_held(:below)) fails :nothing_held
  page.hold_selected()
  expect page.edited(:put_held(:below)).edited(:indent) fails :inside_itself

  // These are the errands under Garden, which House also has.
  for _ in 0..7 { page.go(:down) }
  expect page.edited(:put_held(each(Spot.all))) fails :inside_itself
}

test "removing the first appearance leaves the other, with its contents" {
  expect at_row(2).edited(:remove).sketch()
    == "House .Paint* Garden .Errands ..Brushes ..Bags .Bags .Mow"
}

test "an item that's cut can be put anywhere, and its other mirrors still follow it" {
  var page = at_row(2)
  page.toggle_cut()
  page.go(:first)
  expect page.edited(:put_held(:above)).edited(:rename("Shop")).sketch()
    == "Shop* .Brushes .Bags House .Paint Garden .Shop ..Brushes ..Bags .Bags .Mow"
}
