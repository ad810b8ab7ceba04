// A Session runs the view with no terminal.
import ./outline { Outline }

test "each title that's typed becomes an item" {
  var state = App.new(Outline.new()), session = ui.Session.new((40, 10))
  session.send_keys("Paint\r \rSweep\r")
  frame = session.render((edit provider) => with ui.View = edit provider { show(edit state) })
  expect frame.text().lines()[1..3] == ["[ ] Paint", "[ ] Sweep"]
}
