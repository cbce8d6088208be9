// What the checker has to say: a panel on the board, and a page that explains it in full.
import extra/term_ui as ui
import extra/tui { Run }
import ./app { App }
import ./checker { Failure, Fault, Verdict }
import ./cluster { Cluster, Event, Win }
import ./history
import ./scares
import ./server { Ballot }
import ./styles { run }
import ./wording

pub fn headline(verdict: Verdict) -> Run {
  // Color is the first thing that a student sees, so only a failure is red.
  claim (result.style.color is :green) == (verdict is :calm)
  claim (result.style.color is :magenta) == (verdict is :scare(_))
  claim (result.style.color is :red) == (verdict is :failure(_))

  match verdict {
    :calm => run("OK: no term has two winners", styles.good)
    :scare(_) => run("Harmless: a stale leader", styles.stale)
    :failure(found) => {
      count = ["two", "three", "four", "five"][found.winner_count() - 2]
      run("FAILURE: {count} winners of term {found.term}", styles.bad)
    }
  }
}

pub fn panel(state: Cluster, verdict: Verdict) {
  border = if verdict is :calm { styles.plain } else { headline(verdict).style }
  ui.panel("Checker", width: :fill, height: :fill, padding: (1, 0), border_style: border, () => {
    ui.styled_text([headline(verdict)])
    match verdict {
      :calm => {
        if state.wins.is_empty() { ui.label("Nobody has won yet.", style: styles.muted) }
        for win in state.wins.last_items(4) { win_row(win, []) }
      }
      :scare(found) => {
        ui.text(scares.summary(state, found))
        styles.key_row([("w", "says why")])
      }
      :failure(found) => ui.with_size((_, rows) => brief_trace(found, verdict.blamed(), rows))
    }
  })
}

fn brief_trace(found: Failure, blamed: [Ballot], rows: Size) {
  shown = wins_to_show(found.wins, room: max(rows - 2, 0))
  for win in shown { win_row(win, blamed) }
  ui.label(fault_summary(found.faults()[0], found))

  left_out = found.wins.size - shown.size
  ui.row(() => {
    if left_out > 0 { ui.label("{left_out.with_noun("more win", "more wins")}: ") }
    styles.key_row([("w", "traces the votes")])
  })
}

// Each winner's first win gets room before any repeat does, so that the rivals are in view.
fn wins_to_show(wins: [Win], room: Size) -> List<Win> {
  var firsts = List<Win>(), repeats = List<Win>()
  for win in wins {
    if not firsts.any(first => first.winner == win.winner) {
      firsts.push(win)
    } else if repeats.size < room {
      repeats.push(win)
    }
  }

  (firsts + repeats).first_items(room).sorted_by(win => win.step)
}

fn win_row(win: Win, blamed: [Ballot]) {
  voters = win.ballots.map(ballot => {
    if blamed.has(ballot) {
      run(" {ballot.voter.label}!", styles.bad)
    } else {
      run(" {ballot.voter.label}")
    }
  })

  ui.styled_text([run("{win.winner.label} won t{win.term} at {win.step}:")] + voters, wraps: false)
}

fn fault_summary(fault: Fault, found: Failure) -> Text {
  match fault {
    :double_vote(voter) if found.winner_count() == 2 => "{voter.label} voted for both."
    :double_vote(voter) => "{voter.label} voted for {wording.listed(found.backed_by(voter))}."
    :wrong_term(winner, vote) => "{winner.label} counted a vote from term {vote.term}."
    :counted_twice(winner, vote, _) => "{winner.label} counted {vote.voter.label} twice."
    :too_few(win) => "{win.winner.label} had only {win.ballots.size} votes of 5."
  }
}

pub fn page(edit app: App) {
  replayed = history.replay(app.history().missing, app.history().past())
  verdict = checker.verdict(replayed.state)
  ui.panel("The checker at step {replayed.state.step}", height: :fill, padding: (1, 0), () => {
    match verdict {
      :calm => prose(
        verdict,
        () => ui.text(
          "The checker keeps a record of every win in this branch, which no crash erases. It reports a failure as soon as two servers have won the same term. A split vote, or a term that nobody wins, is fine."
        ),
      )
      :scare(found) => prose(verdict, () => {
        for paragraph in scares.paragraphs(replayed.state, found) { ui.text(paragraph) }
      })
      :failure(found) => explain_failure(found, verdict, replayed.events)
    }
  })

  if verdict.blamed().map(ballot => ballot.cast_at).max() is some(step) {
    styles.key_row([
      ("↑↓", "scroll"),
      ("Enter", "rewind to the last vote responsible"),
      ("Esc", "back"),
    ])
    if ui.is_pressed(:enter) {
      app.go_to_step(step)
      app.page = :board
    }
  } else {
    styles.key_row([("Esc", "back")])
  }
}

fn prose(verdict: Verdict, paragraphs: fn()) {
  ui.scroll("prose", () => ui.column(gap: 1, () => {
    ui.styled_text([headline(verdict)])
    paragraphs()
  }))
}

// A trace may run to thousands of rows, so only the pieces that are in view are put into words.
type Piece = headline | gap | votes(of_win: Size) | summary(Fault) | retold(step: Int)

fn explain_failure(found: Failure, verdict: Verdict, events: [Event]) {
  var pieces: List<Piece> = [:headline]
  for at in 0..found.wins.size { pieces.extend([Piece.gap, :votes(at)]) }
  for fault in found.faults() {
    pieces.extend([Piece.gap, :summary(fault)])
    for step in steps_of(fault, found, events) { pieces.push(:retold(step)) }
  }

  blamed = verdict.blamed()
  ui.scroll_list("trace", pieces.size, at => match pieces[at] {
    :headline => ui.styled_text([headline(verdict)])
    :gap => ui.label("")
    :votes(of_win) => list_votes(found.wins[of_win], blamed)
    :summary(fault) => ui.text(fault_summary(fault, found), style: styles.bad)
    :retold(step) => retell(step, events)
  })
}

fn list_votes(win: Win, blamed: [Ballot]) {
  ui.label("{win.winner.label} won term {win.term} at step {win.step}, with:", style: styles.strong)
  for ballot in win.ballots {
    vote = "  {ballot.voter.label}'s vote in term {ballot.term}, cast at step {ballot.cast_at}, counted at {ballot.counted_at}"
    if blamed.has(ballot) {
      ui.text("{vote}  ← responsible", style: styles.bad)
    } else {
      ui.text(vote)
    }
  }
}

// The steps that it took to make this fault.
fn steps_of(fault: Fault, found: Failure, events: [Event]) -> List<Int> {
  match fault {
    :double_vote(voter) => {
      cast = found.votes_of(voter).map(vote => vote.cast_at)
      (some(first), some(last)) = (cast.min(), cast.max()) else panic("it voted at least twice")
      var steps = List<Int>()
      for step in first..=last {
        event = events[step - 1]
        is_networks_doing = event.what is :dropped(_) | :duplicated(_)
        if event.subject == voter and not is_networks_doing { steps.push(step) }
      }

      steps
    }
    :wrong_term(_, vote) => [vote.cast_at, vote.counted_at]
    :counted_twice(_, vote, again) => [vote.counted_at, again.counted_at]
    :too_few(win) => [win.step]
  }
}

pub fn retell(step: Int, events: [Event]) {
  ui.styled_text([run("{step}. ", styles.strong), run(wording.narration(events[step - 1]))])
}
