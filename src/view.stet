// Chooses what the screen shows, and has the keys that work on every page.
import extra/term_ui as ui
import ./app { App }
import ./board
import ./compare
import ./findings
import ./help
import ./menu

const min_columns = 80
const min_rows = 24

// This runs again after every key, so change the state only inside a handler.
pub fn show(edit app: App) {
  ui.intercept_keys(_ => {
    app.notice.clear()
    false
  })

  ui.with_size((columns, rows) => {
    if columns < min_columns or rows < min_rows {
      ui.text("Make the terminal at least {min_columns} by {min_rows}, or press q to quit.")
    } else {
      page(edit app)
    }
  })

  if ui.is_pressed(:char('q')) { ui.quit() }
}

fn page(edit app: App) {
  match app.page {
    :board => board.show(edit app)
    :branches => compare.show(edit app)
    :findings => findings.page(edit app)
    :lessons => menu.show(edit app)
    :help => help.show()
  }

  if ui.is_pressed(:escape) { app.page = :board }
  if ui.is_pressed(:char('b')) { app.toggle_branches() }
  if ui.is_pressed(:char('w')) { app.toggle(:findings) }
  if ui.is_pressed(:char('l')) { app.toggle(:lessons) }
  if ui.is_pressed(:char('?')) { app.toggle(:help) }
}
