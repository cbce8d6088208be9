// That the checker's verdict and blame are true of the whole history, and then why: the votes that
// the faults name are just those that are responsible, and there's always a fault.
part of checker

// The rule on `verdict`, with no trust in the record: it's a failure exactly when two servers
// have led one term, at any two moments up to now.
pub proof fn fails_just_for_two_leaders(tried: History) {
  claim (verdict(tried.now()) is :failure(_)) == any term: Int {
    any a: Name {
      any b: Name {
        a != b
          and history.has_led(tried.missing, tried.past(), a, term)
          and history.has_led(tried.missing, tried.past(), b, term)
      }
    }
  }

  prove every term: Int {
    every name: Name {
      cluster.has_won(tried.now().wins, name, term)
        == history.has_led(tried.missing, tried.past(), name, term)
    }
  } by {
    history.record_is_true(tried.missing, tried.past(), name, term)
  }

  prove every win in tried.now().wins {
    history.has_led(tried.missing, tried.past(), win.winner, win.term)
  }
}

// The blame is judged by the whole record of wins, and not by those that a failure picks from it.
pub proof fn blames_just_those_responsible(state: Cluster, ballot: Ballot) {
  claim if verdict(state) is :failure(found) {
    verdict(state).blamed().has(ballot) == is_responsible(ballot, state.wins, found.term)
  }
}

spec fn involves(found: Failure, fault: Fault, ballot: Ballot) -> Bool {
  match fault {
    :double_vote(voter) => is_vote_of(voter, ballot, found)
    :counted_twice(_, a, b) => ballot == a or ballot == b
    :wrong_term(_, counted) => ballot == counted
    :too_few(win) => win.ballots.has(ballot)
  }
}

spec fn is_explained(found: Failure, ballot: Ballot) -> Bool {
  any fault: Fault { is_true_of(found, fault) and involves(found, fault, ballot) }
}

proof fn explains(found: Failure, ballot: Ballot, fault: Fault) {
  claim if is_true_of(found, fault) and involves(found, fault, ballot) {
    is_explained(found, ballot)
  }
}

proof fn has_fault(found: Failure, ballot: Ballot) {
  claim is_responsible(ballot, found.wins, found.term) == is_explained(found, ballot)

  explains(found, ballot, :double_vote(ballot.voter))
  prove every win in found.wins {
    if win.ballots.has(ballot) and (win.ballots.size * 2 < 5 or ballot.term != win.term) {
      is_explained(found, ballot)
    }
  } by {
    explains(found, ballot, :too_few(win))
    explains(found, ballot, :wrong_term(win.winner, ballot))
  }

  prove every win in found.wins {
    every at, counted in win.ballots {
      every other_at, other in win.ballots {
        if counted == ballot and other_at != at and other.voter == ballot.voter {
          is_explained(found, ballot)
        }
      }
    }
  } by {
    explains(found, ballot, :counted_twice(win.winner, ballot, other))
    explains(found, ballot, :counted_twice(win.winner, other, ballot))
  }
}

proof fn honest_rivals_share_a_voter(wins: [Win], term: Int) {
  require has_rivals(wins), every win in wins { win.term == term }

  claim if every win in wins { is_honest(win) } {
    any voter: Name { has_backed_rivals(voter, wins) }
  }

  // An honest win is a majority, so the voter that two rivals share has backed them both.
  prove every a in wins {
    every b in wins {
      if a.winner != b.winner and is_honest(a) and is_honest(b) {
        any voter: Name { has_backed_rivals(voter, wins) }
      }
    }
  } by {
    if is_honest(a) and is_honest(b) { majority.share_a_voter(a.ballots, b.ballots) }
  }
}
