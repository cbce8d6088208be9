// Chooses what the screen shows, and has the keys that work on every page.
import extra/term_ui as ui
import ./app { App }
import ./board
import ./checker_page
import ./compare
import ./help
import ./menu
import ./replay_page
import ./styles
import ./widgets

const min_columns = 80
const min_rows = 24

// This runs again after every key, so change the state only inside a handler.
pub fn show(edit app: App, file: Path) {
  ui.intercept_keys(_ => {
    app.notice.clear()
    false
  })

  ui.with_size((columns, rows) => {
    if columns < min_columns or rows < min_rows {
      // Saving works at any size, so its outcome has to be shown here too.
      if not app.notice.is_empty() { ui.text(app.notice, style: styles.notice) }
      ui.text("Make the terminal at least {min_columns} by {min_rows}, or press q to quit.")
    } else {
      page(edit app)
    }
  })

  if ui.is_pressed(:char('s')) { _ = save(edit app, file) }
  if ui.is_pressed(:char('q')) {
    if app.has_unsaved_moves { app.is_confirming_quit = true } else { ui.quit() }
  }

  if app.is_confirming_quit { quit_dialog(edit app, file) }
}

// The board is the only page that shows a notice.
fn save(edit app: App, file: Path) -> Bool {
  app.page = :board
  app.notebook.save(file) catch e {
    app.notice = "Not saved: {e}"
    return false
  }

  app.has_unsaved_moves = false
  app.notice = "Saved every lesson's branches in {file.display()}."
  true
}

fn quit_dialog(edit app: App, file: Path) {
  ui.dialog("quit", "You have moves that aren't saved", width: :fixed(56), () => {
    widgets.key_row([("s", "save and quit"), ("n", "quit without saving"), ("Esc", "stay")])
    if ui.is_pressed(:char('s')) {
      app.is_confirming_quit = false
      if save(edit app, file) { ui.quit() }
    }

    if ui.is_pressed(:char('n')) { ui.quit() }
    if ui.is_pressed(:escape) { app.is_confirming_quit = false }
  })
}

fn page(edit app: App) {
  match app.page {
    :board => board.show(edit app)
    :branches(compared) => compare.show(edit app, compared)
    :checker => checker_page.show(edit app)
    :replay(shown, step) => replay_page.show(edit app, shown, step)
    :lessons(highlighted) => menu.show(edit app, highlighted)
    :help(_) => help.show()
  }

  if ui.is_pressed(:escape) { app.close_page() }
  if ui.is_pressed(:char('b')) { app.toggle(:branches) }
  if ui.is_pressed(:char('w')) { app.toggle(:checker) }
  if ui.is_pressed(:char('r')) { app.toggle(:replay) }
  if ui.is_pressed(:char('l')) { app.toggle(:lessons) }
  if ui.is_pressed(:char('?')) { app.toggle(:help) }
}
