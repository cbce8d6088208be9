// Watches for two winners of one term, and traces such a failure to the votes responsible. It
// judges only by what happened, and never looks at which safeguard is missing.
import ./cluster { Cluster, Win }
import ./history { History }
import ./server { Ballot, Name }

part proofs/checker

// Two servers won the same term.
pub data Failure { first: Win, second: Win }

// The `stale` servers still lead terms from before the one that was won in `latest`.
pub data Scare { stale: List<Name>, latest: Win }

pub type Verdict = calm | scare(Scare) | failure(Failure)

pub type Fault =
  // One voter backed both winners in the term.
  | double_vote(for_first: Ballot, for_second: Ballot)
  | wrong_term(winner: Name, Ballot)
  | counted_twice(winner: Name, Ballot, again: Ballot)
  | too_few(Win)

pub fn verdict(state: Cluster) -> Verdict {
  claim (result is :failure(_)) == has_rivals(state.wins)
  claim if result is :failure(found) {
    state.wins.has(found.first)
      and state.wins.has(found.second)
      and found.first.term == found.second.term
      and found.first.winner != found.second.winner
  }

  // It's the failure that happened first.
  claim if result is :failure(found) {
    any at, win in state.wins {
      win == found.second and state.wins[..at].has(found.first) and not has_rivals(state.wins[..at])
    }
  }

  // Short of a failure, it's a scare exactly when some leader is stale.
  claim if result is not :failure(_) {
    (result is :scare(_)) == any name: Name { is_stale(state, name) }
  }

  claim if result is :scare(found) { describes(found, state) }

  // There's no false alarm while every safeguard is on.
  claim if state.missing is none { result is not :failure(_) }

  // Two leaders of one term never go unnoticed.
  claim every a: Name {
    every b: Name {
      if a != b and lead_one_term(state, a, b) { result is :failure(_) }
    }
  }

  if first_failure(state.wins) is some(found) { return :failure(found) }
  if scare_in(state) is some(found) { :scare(found) } else { :calm }
}

// Two different servers won the same term.
pub spec fn has_rivals(wins: [Win]) -> Bool {
  any a in wins {
    any b in wins { a.term == b.term and a.winner != b.winner }
  }
}

// The server still leads a term, although a later one has been won.
pub spec fn is_stale(state: Cluster, name: Name) -> Bool {
  state.servers[Int(name)].role is :leader
    and any win in state.wins { win.term > state.servers[Int(name)].term }
}

// The scare lists just the stale leaders, and a win of the highest term that has been won.
pub spec fn describes(found: Scare, state: Cluster) -> Bool {
  (every name: Name { found.stale.has(name) == is_stale(state, name) })
    and state.wins.has(found.latest)
    and every win in state.wins { win.term <= found.latest.term }
}

spec fn lead_one_term(state: Cluster, a: Name, b: Name) -> Bool {
  state.servers[Int(a)].role is :leader
    and state.servers[Int(b)].role is :leader
    and state.servers[Int(a)].term == state.servers[Int(b)].term
}

// The same rule with no trust in the record: it's a failure exactly when two servers have led one
// term, at any two moments up to now.
pub proof fn fails_just_for_two_leaders(tried: History) {
  claim (verdict(tried.now()) is :failure(_)) == any term: Int {
    any a: Name {
      any b: Name {
        a != b
          and history.has_led(tried.missing, tried.past(), a, term)
          and history.has_led(tried.missing, tried.past(), b, term)
      }
    }
  }

  prove every term: Int {
    every name: Name {
      cluster.has_won(tried.now().wins, name, term)
        == history.has_led(tried.missing, tried.past(), name, term)
    }
  } by {
    history.record_is_true(tried.missing, tried.past(), name, term)
  }

  if verdict(tried.now()) is :failure(found) {
    prove history.has_led(tried.missing, tried.past(), found.first.winner, found.first.term)
    prove history.has_led(tried.missing, tried.past(), found.second.winner, found.first.term)
  }
}

// The blame is judged by the whole record of wins, and not by those that a failure picks from it.
pub proof fn blames_just_those_responsible(state: Cluster, ballot: Ballot) {
  claim if verdict(state) is :failure(found) {
    verdict(state).blamed().has(ballot) == is_to_blame(ballot, state.wins, found.first.term)
  }
}

// A vote is responsible if it helped a win of the broken term, and either shouldn't have counted or
// wasn't enough. This doesn't mention faults, so that a slip in those can't hide here.
pub spec fn is_to_blame(ballot: Ballot, wins: [Win], term: Int) -> Bool {
  any win in wins {
    win.term == term and any at, counted in win.ballots {
      counted == ballot
        and (win.ballots.size * 2 < 5
          or ballot.term != term
          or (any other_at, other in win.ballots { other_at != at and other.voter == ballot.voter })
          or any rival in wins {
            rival.term == term and rival.winner != win.winner and has_backed(ballot.voter, rival)
          })
    }
  }
}

// The win counted a vote that this voter cast in its term.
pub spec fn has_backed(voter: Name, win: Win) -> Bool {
  any ballot in win.ballots { ballot.voter == voter and ballot.term == win.term }
}

// Returns the failure that happened first.
fn first_failure(wins: [Win]) -> Failure? {
  for at, second in wins {
    rival = wins[..at].first_where(win => win.term == second.term and win.winner != second.winner)
    if rival is some(first) { return Failure { first, second } }
  }

  none
}

pub fn scare_in(state: Cluster) -> Scare? {
  claim (result is not none) == any name: Name { is_stale(state, name) }
  claim if result is some(found) { describes(found, state) }

  latest = try state.wins.max_by(win => win.term)
  stale = Name.all.filter(name => {
    state.server(name).role is :leader and state.server(name).term < latest.term
  })

  if stale.is_empty() { none } else { Scare { stale, latest } }
}

// Two honest majorities of five can't be for different winners, so there's always something to
// find.
pub fn Failure.faults(self) -> List<Fault> {
  claim not result.is_empty()
  claim every fault: Fault { result.has(fault) == is_true_of(self, fault) }

  double_votes(@first, @second) + miscounts(@first) + miscounts(@second)
}

pub spec fn is_true_of(found: Failure, fault: Fault) -> Bool {
  match fault {
    :double_vote(a, b) => is_double_vote(found.first, found.second, a, b)
    else => is_miscount(found.first, fault) or is_miscount(found.second, fault)
  }
}

spec fn is_double_vote(first: Win, second: Win, a: Ballot, b: Ballot) -> Bool {
  first.ballots.has(a)
    and second.ballots.has(b)
    and a.voter == b.voter
    and a.term == first.term
    and b.term == second.term
}

spec fn is_miscount(win: Win, fault: Fault) -> Bool {
  match fault {
    :double_vote(_, _) => false
    :wrong_term(winner, ballot) =>
      winner == win.winner and win.ballots.has(ballot) and ballot.term != win.term
    :counted_twice(winner, a, b) => winner == win.winner
      and a.voter == b.voter
      and any at, ballot in win.ballots { ballot == b and win.ballots[..at].has(a) }
    :too_few(short) => short == win and win.ballots.size * 2 < 5
  }
}

fn double_votes(first: Win, second: Win) -> List<Fault> {
  claim every fault in result {
    fault is :double_vote(a, b) and is_double_vote(first, second, a, b)
  }

  claim every a in first.ballots {
    every b in second.ballots {
      if is_double_vote(first, second, a, b) { result.has(:double_vote(a, b)) }
    }
  }

  var faults = List<Fault>()
  for a in first.ballots {
    for b in second.ballots {
      if a.voter == b.voter and a.term == first.term and b.term == second.term {
        faults.push(:double_vote(a, b))
      }
    }
  }

  faults
}

spec fn is_honest(win: Win) -> Bool {
  win.ballots.size >= 3
    and (every ballot in win.ballots { ballot.term == win.term })
    and every i, a in win.ballots {
      every b in win.ballots[..i] { a.voter != b.voter }
    }
}

fn miscounts(win: Win) -> List<Fault> {
  claim every fault in result { is_miscount(win, fault) }
  claim every fault: Fault {
    if is_miscount(win, fault) { result.has(fault) }
  }

  claim if result.is_empty() { is_honest(win) }

  var faults = List<Fault>()
  if win.ballots.size < 3 { faults.push(:too_few(win)) }
  for at, ballot in win.ballots {
    if ballot.term != win.term { faults.push(:wrong_term(win.winner, ballot)) }
    for earlier in win.ballots[..at] {
      if earlier.voter == ballot.voter { faults.push(:counted_twice(win.winner, earlier, ballot)) }
    }
  }

  faults
}

// The votes responsible, if this is a failure.
pub fn Verdict.blamed(self) -> List<Ballot> {
  claim if self is :failure(found) {
    every ballot: Ballot {
      result.has(ballot)
        == (is_responsible(ballot, found.first, found.second)
          or is_responsible(ballot, found.second, found.first))
    }
  }

  claim if self is not :failure(_) { result.is_empty() }

  :failure(found) = self else return []
  faults = found.faults()
  blamed = faults.flat_map(fault => fault.ballots())
  prove every ballot: Ballot {
    if is_responsible(ballot, found.first, found.second)
        or is_responsible(ballot, found.second, found.first) {
      is_explained(found, ballot)
    }
  } by {
    // The reason is the same for either winner's votes.
    has_fault(found, found.first, found.second, ballot)
    has_fault(found, found.second, found.first, ballot)
  }

  blamed
}

// A vote is responsible if it helped `win`, and either shouldn't have counted or wasn't enough.
// This doesn't mention faults, so that a slip in those can't hide here.
pub spec fn is_responsible(ballot: Ballot, win: Win, rival: Win) -> Bool {
  any at, counted in win.ballots {
    counted == ballot
      and (win.ballots.size * 2 < 5
        or ballot.term != win.term
        or (any other_at, other in win.ballots { other_at != at and other.voter == ballot.voter })
        or (any other in rival.ballots {
          other.voter == ballot.voter and other.term == rival.term
        }))
  }
}

fn Fault.ballots(self) -> List<Ballot> {
  claim every ballot: Ballot { result.has(ballot) == involves(self, ballot) }

  match self {
    :double_vote(a, b) | :counted_twice(_, a, b) => [a, b]
    :wrong_term(_, ballot) => [ballot]
    :too_few(win) => win.ballots
  }
}
