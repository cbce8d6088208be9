// Small pieces of the screen that several pages share.
import extra/term_ui as ui
import extra/tui { Run }
import ./cluster { Event }
import ./styles { run }
import ./wording

// One row that says what some keys do.
pub fn key_row(keys: [(Str, Str)]) {
  var runs = List<Run>()
  for at, (key, action) in keys {
    gap = if at + 1 < keys.size { "  " } else { "" }
    runs.extend([run(key, styles.accent), run(" {action}{gap}", styles.muted)])
  }

  ui.styled_text(runs, wraps: false)
}

// A step's number, and what happened at it.
pub fn retell(step: Int, events: [Event]) {
  ui.styled_text([run("{step}. ", styles.strong), run(wording.narration(events[step - 1]))])
}
