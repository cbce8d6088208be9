// Chooses what the screen shows, and has the keys that work everywhere.
import extra/term_ui as ui
import ./app { App }
import ./board

// This runs again after every key, so change the state only inside a handler.
pub fn show(edit app: App) {
  ui.intercept_keys(_ => {
    app.notice.clear()
    false
  })

  board.show(edit app)
  if ui.is_pressed(:char('q')) { ui.quit() }
}
