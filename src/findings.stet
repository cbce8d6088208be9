// Puts the checker's verdicts and faults into words, for every page that shows them.
import extra/tui { Run }
import ./checker { Failure, Fault, Verdict }
import ./styles { run }
import ./wording

pub fn headline(verdict: Verdict) -> Run {
  // Color is the first thing that a student sees, so only a failure is red.
  claim (result.style.color is :green) == (verdict is :calm)
  claim (result.style.color is :magenta) == (verdict is :scare(_))
  claim (result.style.color is :red) == (verdict is :failure(_))

  match verdict {
    :calm => run("OK: no term has two winners", styles.good)
    :scare(_) => run("Harmless: a stale leader", styles.stale)
    :failure(found) => {
      count = ["two", "three", "four", "five"][found.winner_count() - 2]
      run("FAILURE: {count} winners of term {found.term}", styles.bad)
    }
  }
}

pub fn brief_headline(verdict: Verdict) -> Run {
  text = match verdict {
    :calm => "OK"
    :scare(_) => "Harmless scare"
    :failure(found) => "FAILURE in term {found.term}"
  }

  run(text, headline(verdict).style)
}

pub fn fault_summary(fault: Fault, found: Failure) -> Text {
  match fault {
    :double_vote(voter) if found.winner_count() == 2 => "{voter.label} voted for both."
    :double_vote(voter) => "{voter.label} voted for {wording.listed(found.backed_by(voter))}."
    :wrong_term(winner, vote) => "{winner.label} counted a vote from term {vote.term}."
    :counted_twice(winner, vote, _) => "{winner.label} counted {vote.voter.label} twice."
    :too_few(win) => "{win.winner.label} had only {win.ballots.size} votes of 5."
  }
}
