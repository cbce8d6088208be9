// Chooses what the screen shows, and has the keys that work everywhere.
import extra/term_ui as ui
import ./app { App }
import ./board
import ./findings

// This runs again after every key, so change the state only inside a handler.
pub fn show(edit app: App) {
  ui.intercept_keys(_ => {
    app.notice.clear()
    false
  })

  match app.page {
    :board => board.show(edit app)
    :findings => findings.page(edit app)
  }

  if ui.is_pressed(:escape) { app.page = :board }
  if ui.is_pressed(:char('w')) { app.toggle(:findings) }
  if ui.is_pressed(:char('q')) { ui.quit() }
}
