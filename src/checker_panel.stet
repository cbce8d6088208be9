// The board's panel, which gives the checker's verdict in a few rows.
import extra/term_ui as ui
import ./checker { Failure, Verdict }
import ./cluster { Cluster, Win }
import ./findings
import ./scares
import ./server { Ballot }
import ./styles { run }
import ./widgets

pub fn show(state: Cluster, verdict: Verdict) {
  border = if verdict is :calm { styles.plain } else { findings.headline(verdict).style }
  ui.panel("Checker", width: :fill, height: :fill, padding: (1, 0), border_style: border, () => {
    ui.styled_text([findings.headline(verdict)])
    match verdict {
      :calm => {
        if state.wins.is_empty() { ui.label("Nobody has won yet.", style: styles.muted) }
        for win in state.wins.last_items(4) { win_row(win, []) }
      }
      :scare(found) => {
        ui.text(scares.summary(state, found))
        widgets.key_row([("w", "says why")])
      }
      :failure(found) => ui.with_size((_, rows) => brief_trace(found, verdict.blamed(), rows))
    }
  })
}

fn brief_trace(found: Failure, blamed: [Ballot], rows: Size) {
  shown = wins_to_show(found.wins, room: max(rows - 2, 0))
  for win in shown { win_row(win, blamed) }
  ui.label(findings.fault_summary(found.faults()[0], found))

  left_out = found.wins.size - shown.size
  ui.row(() => {
    if left_out > 0 { ui.label("{left_out.with_noun("more win", "more wins")}: ") }
    widgets.key_row([("w", "traces the votes")])
  })
}

// Each winner's first win gets room before any repeat does, so that the rivals are in view.
fn wins_to_show(wins: [Win], room: Size) -> List<Win> {
  var firsts = List<Win>(), repeats = List<Win>()
  for win in wins {
    if not firsts.any(first => first.winner == win.winner) {
      firsts.push(win)
    } else if repeats.size < room {
      repeats.push(win)
    }
  }

  (firsts + repeats).first_items(room).sorted_by(win => win.step)
}

fn win_row(win: Win, blamed: [Ballot]) {
  voters = win.ballots.map(ballot => {
    if blamed.has(ballot) {
      run(" {ballot.voter.label}!", styles.bad)
    } else {
      run(" {ballot.voter.label}")
    }
  })

  ui.styled_text([run("{win.winner.label} won t{win.term} at {win.step}:")] + voters, wraps: false)
}
