// Picks out parts of a screen, from its text.
import ./server { Name }

// A screen's words, without its borders, the breaks between its rows or the gaps in them.
pub fn prose_of(screen: Str) -> Text { screen.replace("│", " ").words().list().join(" ") }

// The sentences in the board's right-hand panel.
pub fn panel_of(board: Str) -> Text {
  prose_of(board.lines()[8..13].filter_map(row => row.cut_text("││").1).join(" "))
}

// The timeline's flags, as each one's lane and step.
pub fn flags_on(screen: Str) -> Set<(Name, Int)> {
  var flags = Set<(Name, Int)>()
  for name in Name.all {
    lane = screen.lines().first_where(row => row.starts_with(" {name.label}  ─"))
    for column, char in (lane else panic("it has no lane")).char_list() {
      if char == '!' { flags.add((name, (column - 4) / 3)) }
    }
  }

  flags
}

pub fn flagged_steps(screen: Str) -> List<Int> {
  flags_on(screen).keys().map(flag => flag.1).sorted()
}

// The steps that the checker's page names: those of its wins, those at which the votes that it
// blames were cast, and those that it retells.
pub data Trace { wins: List<Int>, blamed: List<Int>, retold: List<Int> }

pub fn trace_on(page: Str) -> Trace {
  rows = page.lines()
  blamed = numbers_after("cast at step ", rows.filter(row => row.contains("← responsible")))
  Trace {
    wins: numbers_after("at step ", rows.filter(row => row.contains(", with:"))),
    blamed: blamed.sorted(),
    retold: steps_retold(page),
  }
}

pub fn steps_retold(screen: Str) -> List<Int> {
  screen.lines().filter_map(row => row.trim_prefix("│ ").cut('.').0.to_int())
}

// The number that follows these words, in each row that has them.
fn numbers_after(words: Str, rows: [Str]) -> List<Int> {
  rows.filter_map(row => (try row.cut_text(words).1).cut(',').0.to_int())
}
