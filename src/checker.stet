// Watches for two winners of one term, and traces such a failure to the votes responsible. It
// judges only by what happened, and never looks at which safeguard is missing.
import ./cluster { Cluster, Win }
import ./history { History }
import ./proofs/majority
import ./server { Ballot, Name }

part proofs/checker

// Every win, in order, of a term that different servers have won.
pub type Failure { pub readonly term: Int, pub readonly wins: List<Win> }
  claim has_rivals(@wins) and every win in @wins { win.term == @term }

// The `stale` servers still lead terms from before the one that was won in `latest`.
pub data Scare { stale: List<Name>, latest: Win }

pub type Verdict = calm | scare(Scare) | failure(Failure)

pub type Fault =
  | double_vote(voter: Name)  // It backed different winners in the term.
  | wrong_term(winner: Name, Ballot)
  | counted_twice(winner: Name, Ballot, again: Ballot)
  | too_few(Win)

pub fn verdict(state: Cluster) -> Verdict {
  claim (result is :failure(_)) == has_rivals(state.wins)

  // It's the term that broke first, with all of its wins so far.
  claim if result is :failure(found) {
    broke_first(found.term, state.wins)
      and found.wins == state.wins.filter(win => win.term == found.term)
  }

  // Short of a failure, it's a scare exactly when some leader is stale.
  claim if result is not :failure(_) {
    (result is :scare(_)) == any name: Name { is_stale(state, name) }
  }

  claim if result is :scare(found) { describes(found, state) }

  // There's no false alarm while every safeguard is on.
  claim if state.missing is none { result is not :failure(_) }

  if first_broken_term(state.wins) is some(term) {
    return :failure(Failure { term, wins: state.wins.filter(win => win.term == term) })
  }

  if scare_in(state) is some(found) { :scare(found) } else { :calm }
}

// Two different servers won the same term.
pub spec fn has_rivals(wins: [Win]) -> Bool {
  any a in wins {
    any b in wins { a.term == b.term and a.winner != b.winner }
  }
}

// A second server won this term before that had happened to any other.
pub spec fn broke_first(term: Int, wins: [Win]) -> Bool {
  any at, win in wins {
    win.term == term
      and (any earlier in wins[..at] { earlier.term == term and earlier.winner != win.winner })
      and not has_rivals(wins[..at])
  }
}

// The server still leads a term, although a later one has been won.
pub spec fn is_stale(state: Cluster, name: Name) -> Bool {
  state.servers[Int(name)].role is :leader
    and any win in state.wins { win.term > state.servers[Int(name)].term }
}

// The scare lists just the stale leaders, and a win of the highest term that has been won.
pub spec fn describes(found: Scare, state: Cluster) -> Bool {
  (every name: Name { found.stale.has(name) == is_stale(state, name) })
    and state.wins.has(found.latest)
    and every win in state.wins { win.term <= found.latest.term }
}

// A vote is responsible if it helped a win of the broken term, and either shouldn't have counted or
// wasn't enough. This doesn't mention faults, so that a slip in those can't hide here.
pub spec fn is_responsible(ballot: Ballot, wins: [Win], term: Int) -> Bool {
  any win in wins {
    win.term == term and any at, counted in win.ballots {
      counted == ballot
        and (win.ballots.size * 2 < 5
          or ballot.term != term
          or (any other_at, other in win.ballots { other_at != at and other.voter == ballot.voter })
          or any rival in wins {
            rival.term == term and rival.winner != win.winner and has_backed(ballot.voter, rival)
          })
    }
  }
}

// The win counted a vote that this voter cast in its term.
pub spec fn has_backed(voter: Name, win: Win) -> Bool {
  any ballot in win.ballots { ballot.voter == voter and ballot.term == win.term }
}

fn first_broken_term(wins: [Win]) -> Int? {
  claim match result {
    some(term) => broke_first(term, wins)
    none => not has_rivals(wins)
  }

  var winners = Map<Int, Name>()
  for at, win in wins {
    invariant every earlier in wins[..at] { winners.get(earlier.term) == earlier.winner }
    invariant every term, winner in winners { cluster.has_won(wins[..at], winner, term) }

    if winners.get_or_insert(win.term, win.winner) != win.winner { return win.term }
  }

  none
}

pub fn scare_in(state: Cluster) -> Scare? {
  claim (result is not none) == any name: Name { is_stale(state, name) }
  claim if result is some(found) { describes(found, state) }

  latest = try state.wins.max_by(win => win.term)
  stale = Name.all.filter(name => {
    state.server(name).role is :leader and state.server(name).term < latest.term
  })

  if stale.is_empty() { none } else { Scare { stale, latest } }
}

pub fn Failure.winner_count(self) -> Int {
  claim result == Name.all.count(name => cluster.has_won(@wins, name, @term))
  claim 2 <= result <= 5

  Name.all.count(name => @wins.any(win => win.winner == name))
}

// The different winners that counted a vote that this voter cast in the term.
pub fn Failure.backed_by(self, voter: Name) -> List<Name> {
  claim every name: Name {
    result.has(name) == any win in @wins { win.winner == name and has_backed(voter, win) }
  }

  claim (result.size > 1) == has_backed_rivals(voter, @wins)

  var winners = List<Name>()
  for win in @wins {
    if win.ballots.any(ballot => ballot.voter == voter and ballot.term == @term) {
      winners.push_unique(win.winner)
    }
  }

  winners
}

// The votes that this voter cast in the term, and that were counted in its wins.
pub fn Failure.votes_of(self, voter: Name) -> List<Ballot> {
  claim every ballot: Ballot { result.has(ballot) == is_vote_of(voter, ballot, self) }

  var votes = List<Ballot>()
  for win in @wins {
    for ballot in win.ballots {
      if ballot.voter == voter and ballot.term == @term { votes.push(ballot) }
    }
  }

  votes
}

spec fn is_vote_of(voter: Name, ballot: Ballot, found: Failure) -> Bool {
  ballot.voter == voter
    and ballot.term == found.term
    and any win in found.wins { win.ballots.has(ballot) }
}

// Two honest majorities of five can't be for different winners, so there's always something to
// find.
pub fn Failure.faults(self) -> List<Fault> {
  claim not result.is_empty()
  claim every fault: Fault { result.has(fault) == is_true_of(self, fault) }

  proof honest_rivals_share_a_voter(@wins, @term)
  @double_votes() + @wins.flat_map(win => miscounts(win))
}

fn Failure.double_votes(self) -> List<Fault> {
  claim every fault in result {
    fault is :double_vote(voter) and has_backed_rivals(voter, @wins)
  }

  claim every voter: Name {
    if has_backed_rivals(voter, @wins) { result.has(:double_vote(voter)) }
  }

  voters_in(@wins)
    .filter(voter => @backed_by(voter).size > 1)
    .map(voter => Fault.double_vote(voter))
}

pub spec fn is_true_of(found: Failure, fault: Fault) -> Bool {
  match fault {
    :double_vote(voter) => has_backed_rivals(voter, found.wins)
    else => any win in found.wins { is_miscount(win, fault) }
  }
}

pub spec fn has_backed_rivals(voter: Name, wins: [Win]) -> Bool {
  any a in wins {
    any b in wins {
      a.winner != b.winner and has_backed(voter, a) and has_backed(voter, b)
    }
  }
}

spec fn is_miscount(win: Win, fault: Fault) -> Bool {
  match fault {
    :double_vote(_) => false
    :wrong_term(winner, ballot) =>
      winner == win.winner and win.ballots.has(ballot) and ballot.term != win.term
    :counted_twice(winner, a, b) => winner == win.winner
      and a.voter == b.voter
      and any at, ballot in win.ballots { ballot == b and win.ballots[..at].has(a) }
    :too_few(short) => short == win and win.ballots.size * 2 < 5
  }
}

// Each voter once, in the order that these wins list them.
fn voters_in(wins: [Win]) -> List<Name> {
  claim every win in wins {
    every ballot in win.ballots { result.has(ballot.voter) }
  }

  var voters = List<Name>()
  for win in wins {
    for ballot in win.ballots { voters.push_unique(ballot.voter) }
  }

  voters
}

spec fn is_honest(win: Win) -> Bool {
  win.ballots.size >= 3
    and (every ballot in win.ballots { ballot.term == win.term })
    and every i, a in win.ballots {
      every b in win.ballots[..i] { a.voter != b.voter }
    }
}

fn miscounts(win: Win) -> List<Fault> {
  claim every fault in result { is_miscount(win, fault) }
  claim every fault: Fault {
    if is_miscount(win, fault) { result.has(fault) }
  }

  claim if result.is_empty() { is_honest(win) }

  var faults = List<Fault>()
  if win.ballots.size < 3 { faults.push(:too_few(win)) }
  for at, ballot in win.ballots {
    if ballot.term != win.term { faults.push(:wrong_term(win.winner, ballot)) }
    for earlier in win.ballots[..at] {
      if earlier.voter == ballot.voter { faults.push(:counted_twice(win.winner, earlier, ballot)) }
    }
  }

  faults
}

// The votes responsible, if this is a failure.
pub fn Verdict.blamed(self) -> List<Ballot> {
  claim if self is :failure(found) {
    every ballot: Ballot {
      result.has(ballot) == is_responsible(ballot, found.wins, found.term)
    }
  }

  claim if self is not :failure(_) { result.is_empty() }

  :failure(found) = self else return []
  faults = found.faults()
  blamed = faults.flat_map(fault => found.ballots_in(fault))
  prove every ballot: Ballot {
    is_responsible(ballot, found.wins, found.term) == is_explained(found, ballot)
  } by {
    has_fault(found, ballot)
  }

  blamed
}

fn Failure.ballots_in(self, fault: Fault) -> List<Ballot> {
  claim every ballot: Ballot { result.has(ballot) == involves(self, fault, ballot) }

  match fault {
    :double_vote(voter) => @votes_of(voter)
    :counted_twice(_, a, b) => [a, b]
    :wrong_term(_, ballot) => [ballot]
    :too_few(win) => win.ballots
  }
}
