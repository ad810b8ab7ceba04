// Runs the view with no terminal, for the tests that press keys and read the screen.
import extra/term_ui as ui
import extra/tui
import ./app { App }
import ./outline { Outline }
import ./tally { Tally }
import ./view

pub data Tester { state: App, tally: Tally, session: ui.Session }

pub fn Tester.new(take outline: Outline, size: (Int, Int) = (60, 16)) -> Tester {
  Tester { tally: Tally.new(outline), state: App.new(outline), session: ui.Session.new(size) }
}

pub fn Tester.press(edit self, typed: Str) -> ignorable tui.Frame {
  @session.send_keys(typed, uses_alt: false)
  @session.render((edit provider) => with ui.View = edit provider {
    view.show(edit @state, edit @tally)
  })
}

// Trims a line, and cuts each run of spaces to one.
fn squeezed(line: Str) -> Text { line.words().list().join(" ") }

pub fn Tester.heading(edit self) -> Text { squeezed(@press("").text().lines()[0]) }

// Returns the lines between the heading and the hints, squeezed, and without the blank ones.
pub fn Tester.lines_after(edit self, typed: Str) -> List<Text> {
  lines = @press(typed).text().lines()
  lines[2..lines.size - 1].filter(line => not line.is_blank()).map(line => squeezed(line))
}

// Returns just the rows of the outline, squeezed, and without their bars.
pub fn Tester.rows_after(edit self, typed: Str) -> List<Text> {
  lines = @press(typed).text().lines()
  lines[2..lines.size - 2]
    .filter(line => not line.is_blank())
    .map(line => squeezed(line.replace("━", "").replace("─", "")))
}

// Returns the line above the hints.
pub fn Tester.status_after(edit self, typed: Str) -> Text {
  lines = @press(typed).text().lines()
  lines[lines.size - 2].trim()
}

pub fn Tester.cursor(self) -> List<Size> { @state.history.page.cursor }

pub fn Tester.selected_title(edit self) -> Text { ui.highlighted_text(@press("")).trim() }

// Counts from the top of the screen.
pub fn Tester.highlighted_line(edit self) -> Size? {
  @press("").runs().find_where(runs => runs.any(run => run.style.reverse))
}

pub fn Tester.outline(self) -> read Outline { @state.history.page.outline }

// The sizes of a small window.
pub type Columns = Int where 0 <= it <= 40
pub type Lines = Int where 0 <= it <= 8
