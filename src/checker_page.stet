// The page that explains the checker's verdict in full, and traces a failure to its votes.
import extra/term_ui as ui
import ./app { App }
import ./checker { Failure, Fault, Verdict }
import ./cluster { Event, Win }
import ./findings
import ./history
import ./scares
import ./server { Ballot }
import ./styles
import ./widgets

pub fn show(edit app: App) {
  past = history.reconstruct(app.history().missing, app.history().past())
  verdict = checker.verdict(past.state)
  ui.panel("The checker at step {past.state.step}", height: :fill, padding: (1, 0), () => {
    match verdict {
      :calm => prose(
        verdict,
        () => ui.text(
          "The checker keeps a record of every win in this branch, which no crash erases. It reports a failure as soon as two servers have won the same term. A split vote, or a term that nobody wins, is fine."
        ),
      )
      :scare(found) => prose(verdict, () => {
        for paragraph in scares.paragraphs(past.state, found) { ui.text(paragraph) }
      })
      :failure(found) => explain_failure(found, verdict, past.events)
    }
  })

  if verdict.blamed().map(ballot => ballot.cast_at).max() is some(step) {
    widgets.key_row([
      ("↑↓", "scroll"),
      ("Enter", "rewind to the last vote responsible"),
      ("Esc", "back"),
    ])
    if ui.is_pressed(:enter) {
      app.go_to_step(step)
      app.page = :board
    }
  } else {
    widgets.key_row([("Esc", "back")])
  }
}

fn prose(verdict: Verdict, paragraphs: fn()) {
  ui.scroll("prose", () => ui.column(gap: 1, () => {
    ui.styled_text([findings.headline(verdict)])
    paragraphs()
  }))
}

// A trace may run to thousands of rows, so only the pieces that are in view are put into words.
type Piece = headline | gap | votes(of_win: Size) | summary(Fault) | retold(step: Int)

fn explain_failure(found: Failure, verdict: Verdict, events: [Event]) {
  var pieces: List<Piece> = [:headline]
  for at in 0..found.wins.size { pieces.extend([Piece.gap, :votes(at)]) }
  for fault in found.faults() {
    pieces.extend([Piece.gap, :summary(fault)])
    for step in steps_of(fault, found, events) { pieces.push(:retold(step)) }
  }

  blamed = verdict.blamed()
  ui.scroll_list("trace", pieces.size, at => match pieces[at] {
    :headline => ui.styled_text([findings.headline(verdict)])
    :gap => ui.label("")
    :votes(of_win) => list_votes(found.wins[of_win], blamed)
    :summary(fault) => ui.text(findings.fault_summary(fault, found), style: styles.bad)
    :retold(step) => widgets.retell(step, events)
  })
}

fn list_votes(win: Win, blamed: [Ballot]) {
  ui.label("{win.winner.label} won term {win.term} at step {win.step}, with:", style: styles.strong)
  for ballot in win.ballots {
    vote = "  {ballot.voter.label}'s vote in term {ballot.term}, cast at step {ballot.cast_at}, counted at {ballot.counted_at}"
    if blamed.has(ballot) {
      ui.text("{vote}  ← responsible", style: styles.bad)
    } else {
      ui.text(vote)
    }
  }
}

// The steps that it took to make this fault.
fn steps_of(fault: Fault, found: Failure, events: [Event]) -> List<Int> {
  match fault {
    :double_vote(voter) => {
      cast = found.votes_of(voter).map(vote => vote.cast_at)
      (some(first), some(last)) = (cast.min(), cast.max()) else panic("it voted at least twice")
      var steps = List<Int>()
      for step in first..=last {
        event = events[step - 1]
        is_networks_doing = event.what is :dropped(_) | :duplicated(_)
        if event.subject == voter and not is_networks_doing { steps.push(step) }
      }

      steps
    }
    :wrong_term(_, vote) => [vote.cast_at, vote.counted_at]
    :counted_twice(_, vote, again) => [vote.counted_at, again.counted_at]
    :too_few(win) => [win.step]
  }
}
