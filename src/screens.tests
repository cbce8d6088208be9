// Picks out parts of a screen, from its text.

// A screen's words, without its borders, the breaks between its rows or the gaps in them.
pub fn prose_of(screen: Str) -> Text { screen.replace("│", " ").words().list().join(" ") }

// The sentences in the board's right-hand panel.
pub fn panel_of(board: Str) -> Text {
  prose_of(board.lines()[8..13].filter_map(row => row.cut_text("││").1).join(" "))
}
