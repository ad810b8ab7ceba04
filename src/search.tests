import ./outline { Title }
import ./page { Motion }
import ./samples { add, three_projects }

fn titles(page: Page, scope: Scope, words: Str) -> Text {
  Search.new(page, scope, words).lines.value
    .map(id => copy page.outline.items.at(id).title)
    .join(", ")
}

fn after(motions: [Motion]) -> Page {
  var page = Page.new(three_projects())
  for motion in motions { page.go(motion) }
  page
}

fn is_found(take title: Title, words: Str) -> Bool {
  var outline = Outline.new()
  _ = add(edit outline, root, title)
  Search.new(Page.new(outline), :everything, words).chosen_item() is not none
}

test "Everything lists each item once, and the zoomed branch's first" {
  expect titles(after([]), :everything, each("", "  "))
    == "House, Paint the hall, Hardware store, Brushes, Bin bags, "
      + "Garden, Mow the lawn, Buy paint, Car, Wash"
  expect titles(after([:down, :zoom_in]), :everything, "")
    == "Mow the lawn, Hardware store, Brushes, Bin bags, Buy paint, "
      + "House, Paint the hall, Garden, Car, Wash"
}

test "To do lists the unticked tasks that the heading counts" {
  expect titles(after([]), :to_do, "") == "Paint the hall, Brushes, Mow the lawn, Buy paint, Wash"
  expect titles(after([:down, :zoom_in]), :to_do, "") == "Mow the lawn, Brushes, Buy paint"
  expect titles(after([:down, :zoom_in]), :to_do, "paint") == "Buy paint"
}

test "zoomed into a task, To do lists that task" {
  expect titles(after([:zoom_in, :zoom_in]), :to_do, "") == "Paint the hall"
  expect titles(after([:zoom_in, :down, :zoom_in, :down, :zoom_in]), :to_do, "") == ""
}

test "an item's own title has to contain every word, in any order" {
  expect titles(after([]), :everything, "PAINT") == "Paint the hall, Buy paint"
  expect titles(after([]), :everything, each("PAINT bu", " uy  ain ", "buy\u{a0}buy"))
    == "Buy paint"
  expect titles(after([]), :everything, each("q", ".*", "b?y", "house paint", "buypaint")) == ""
  expect is_found("Is it .* or [a-z]?", ".* [a-z]?")
}

test "case is ignored, and accents count, however they were typed" {
  title: Title = each("Café Müller", "Cafe\u{301} Mu\u{308}ller")
  expect is_found(title, each("MÜL CAFÉ", "CAFE\u{301}"))
  expect not is_found(title, each("cafe", "mu"))
  expect is_found("Straße", "STRASSE") and is_found("Οδόστρωμα", "ΟΔΌΣ")
}
