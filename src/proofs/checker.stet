// Why the votes that the faults name are all of those that are responsible.
part of checker

spec fn involves(fault: Fault, ballot: Ballot) -> Bool {
  match fault {
    :double_vote(a, b) | :counted_twice(_, a, b) => ballot == a or ballot == b
    :wrong_term(_, counted) => ballot == counted
    :too_few(win) => win.ballots.has(ballot)
  }
}

spec fn is_explained(found: Failure, ballot: Ballot) -> Bool {
  any fault: Fault { is_true_of(found, fault) and involves(fault, ballot) }
}

proof fn explains(found: Failure, ballot: Ballot, fault: Fault) {
  claim if is_true_of(found, fault) and involves(fault, ballot) { is_explained(found, ballot) }
}

proof fn has_fault(found: Failure, win: Win, rival: Win, ballot: Ballot) {
  require (win, rival) == (found.first, found.second) or (win, rival) == (found.second, found.first)

  claim if is_responsible(ballot, win, rival) { is_explained(found, ballot) }

  explains(found, ballot, :too_few(win))
  explains(found, ballot, :wrong_term(win.winner, ballot))
  prove every other in rival.ballots {
    if win.ballots.has(ballot)
        and ballot.term == win.term
        and other.voter == ballot.voter
        and other.term == rival.term {
      is_explained(found, ballot)
    }
  } by {
    explains(found, ballot, :double_vote(ballot, other))
    explains(found, ballot, :double_vote(other, ballot))
  }

  prove every at, counted in win.ballots {
    every other_at, other in win.ballots {
      if counted == ballot and other_at != at and other.voter == ballot.voter {
        is_explained(found, ballot)
      }
    }
  } by {
    explains(found, ballot, :counted_twice(win.winner, ballot, other))
    explains(found, ballot, :counted_twice(win.winner, other, ballot))
  }
}
