// The page that lists the keys and explains the timeline's marks.
import extra/term_ui as ui
import ./server { Role }
import ./styles { run }
import ./timeline
import ./widgets

const keys: List<(Text, Text)> = [
  ("↑ ↓", "pick a message"),
  ("Enter", "deliver it"),
  ("x", "drop it"),
  ("d", "duplicate it"),
  ("1-5", "pick a server"),
  ("t", "fire its timeout"),
  ("c", "crash or restart it"),
  ("g", "make it give up its term"),
  ("← →", "rewind, or go forward"),
  ("Home End", "to the start or the end"),
  ("[ ]", "previous or next branch"),
  ("b", "compare branches"),
  ("w", "why the checker says so"),
  ("r", "replay with the safeguard"),
  ("h", "a hint, and then another"),
  ("l", "choose a lesson"),
  ("s", "save all lessons"),
  ("q", "quit"),
]

const marks: List<(Text, Text)> = [
  ("T2", "timed out, and ran for term 2"),
  ("v1", "voted for S1"),
  ("no", "refused"),
  ("+3", "counted S3's vote"),
  ("★2", "won term 2"),
  ("♥", "sent heartbeats"),
  ("f1", "followed S1"),
  ("t2", "only moved up to term 2"),
  ("o", "got a message, and didn't act"),
  ("x d", "its message: dropped, duplicated"),
  ("▼ ▲", "crashed, restarted"),
  ("g", "gave up its term"),
  ("!", "a vote responsible for a failure"),
  ("◆", "another branch leaves here"),
]

pub fn show() {
  ui.row(height: :fill, () => {
    ui.panel("Keys", width: :fill, padding: (1, 0), () => {
      for (key, action) in keys { entry(key, 10, action) }
    })

    ui.panel("The timeline", width: :fill, padding: (1, 0), () => {
      for (mark, meaning) in marks { entry(mark, 4, meaning) }
      for role in Role.all { entry(timeline.stroke(role).repeat(3), 4, role.name) }
    })
  })

  ui.text(
    "t2 means term 2. A rewind erases nothing: make a different move from the past, and it starts a new branch. A server gets no messages while it's down."
  )
  widgets.key_row([("Esc", "back")])
}

fn entry(symbol: Str, width: Size, meaning: Str) {
  ui.styled_text([run(symbol.pad_end(width), styles.accent), run(meaning)], wraps: false)
}
