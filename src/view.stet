// What the screen shows, and what each key does.
import extra/term_ui as ui
import ./app { App }
import ./outline { root }
import ./progress

pub fn show(edit state: App) {
  ui.label("Outline {progress.of(state.outline, root)}")
  for link in state.outline.items[root].children {
    ui.label("[ ] {state.outline.items[link.item].title}")
  }

  if ui.text_input("title", edit state.typed) { state.finish_typing() }
  if ui.is_pressed(:escape) { ui.quit() }
}
