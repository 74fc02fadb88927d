// What the screen shows, and what each key does.
import extra/term_ui as ui
import ./app { App }
import ./cards

// This runs again after every key or timer, so it changes the state only inside a handler.
pub fn show(edit app: App) {
  ui.canvas((edit frame) => cards.draw(edit frame, 0, app.tune))
  if ui.is_pressed(:char('q')) { ui.quit() }
}
