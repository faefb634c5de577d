// What the screen shows, and what each key does.
import extra/term_ui as ui
import extra/tui { Style }
import ./app { App }
import ./floor

// This runs again after every key or timer, so change the state only inside a handler, such as
// `if ui.is_pressed(…)` or `if ui.every(…)`.
pub fn show(edit app: App) {
  ui.label("THE KEYBOARD IS LAVA", style: Style { bold: true })
  ui.canvas((edit frame) => frame.put_frame(0, 1, floor.picture(app.layout)))
  if ui.is_pressed(:escape, help: "quit") { ui.quit() }
  ui.key_help()
}
