// Picks out parts of a screen, from its text.

// A screen's words, without its borders, the breaks between its rows or the gaps in them.
pub fn prose_of(screen: Str) -> Text { screen.replace("│", " ").words().list().join(" ") }
