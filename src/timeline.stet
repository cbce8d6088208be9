// The timeline: a ruler of steps, and below it a lane for each server.
import extra/term_ui as ui
import extra/tui { Frame, Style }
import ./cluster { Event }
import ./history { History }
import ./server { Ballot, Name, Role }
import ./styles

const margin = 5      // Columns for the lanes' names.
const step_width = 3  // Two columns for a mark, and one for the gap before the next.

pub table stroke(role: Role) -> Str {
  :follower  => "─"
  :candidate => "═"
  :leader    => "━"
  :down      => "·"
}

// `events` covers the whole branch. The steps that have been rewound are dimmed, and the
// `blamed` votes are flagged where they were cast.
pub fn show(tried: History, events: [Event], blamed: [Ballot]) {
  ui.canvas(height: :fixed(6), (edit frame) => {
    (first, last) = visible_steps(tried.step, events.size, (frame.columns - margin) / step_width)
    draw_ruler(edit frame, tried, first, last)
    for name in Name.all { draw_lane(edit frame, name, events, tried.step, first, last) }
    for ballot in blamed {
      if first <= ballot.cast_at <= last {
        flagged = "!{mark(events[ballot.cast_at - 1])}"
        column = column_of(ballot.cast_at, first) - 1
        frame.put(column, lane_of(ballot.voter), flagged, Style { ..styles.bad, reverse: true })
      }
    }
  })
}

// Keeps the present in view, with a little of what comes after it.
fn visible_steps(now: Int, total: Int, room: Int) -> (Int, Int) {
  first = max(min(now + room / 4, total) - room + 1, 0)
  (first, min(first + room - 1, total))
}

fn column_of(step: Int, first: Int) -> Int { margin + (step - first) * step_width }

fn lane_of(name: Name) -> Int { Int(name) + 1 }

// A fork always gets its mark. Then the numbers take what room is left, starting with the present.
fn draw_ruler(edit frame: Frame, tried: History, first: Int, last: Int) {
  var taken = Set<Int>()
  frame.put(0, 0, "step", styles.muted)
  for column in 0..margin { taken.add(column) }
  for fork in tried.forks() {
    if first <= fork <= last {
      column = column_of(fork, first) + 2
      frame.put(column, 0, "◆", styles.accent)
      taken.add(column)
    }
  }

  draw_number(edit frame, edit taken, tried.step, first, Style { reverse: true })
  for step in first..=last {
    // There's no room for every number once they have three digits.
    if step != tried.step and (last < 100 or step % 5 == 0) {
      draw_number(edit frame, edit taken, step, first, styles.muted)
    }
  }
}

// A number starts where its step's mark does, or else ends where that ends, or else is left out.
fn draw_number(edit frame: Frame, edit taken: Set<Int>, step: Int, first: Int, style: Style) {
  label = "{step}"
  column = column_of(step, first)
  for start in [column, column + 2 - label.size] {
    end = start + label.size
    if end <= frame.columns and not taken.any(used => start <= used < end) {
      frame.put(start, 0, label, style)
      for used in start - 1..=end { taken.add(used) }
      return
    }
  }
}

fn draw_lane(edit frame: Frame, name: Name, events: [Event], now: Int, first: Int, last: Int) {
  row = lane_of(name)
  frame.put(1, row, name.label, styles.strong)

  var role = Role.follower
  for step in 0..=last {
    event = events.get(step - 1)
    if event is some(own) and own.subject == name { role = own.after.role }
    if step < first { continue }

    column = column_of(step, first)
    style = if step > now { styles.muted } else { styles.of_role(role) }
    frame.put(column, row, stroke(role).repeat(step_width), style)
    if event is some(own) and own.subject == name {
      frame.put(column, row, mark(own), Style { ..style, bold: step <= now })
    }

    if step == now { frame.put(column + 2, row, "│", styles.accent) }
  }
}

fn mark(event: Event) -> Text {
  // Only one digit fits.
  term = if event.after.term < 10 { "{event.after.term}" } else { "" }
  match event.what {
    :timed_out(:stood) => "T{term}"
    :timed_out(_) => "♥"
    :delivered(_, :won) => "★{term}"
    :delivered(message, :voted) => "v{Int(message.from) + 1}"
    :delivered(message, :counted) => "+{Int(message.from) + 1}"
    :delivered(message, :followed) => "f{Int(message.from) + 1}"
    :delivered(_, :already_voted | :refused_old_term) => "no"
    :delivered(_, _) if event.after.term != event.before.term => "t{term}"
    :delivered(_, _) => "o"
    :dropped(_) => "x"
    :duplicated(_) => "d"
    :crashed => "▼"
    :restarted => "▲"
    :gave_up => "g"
  }
}
