// Two majorities of five servers share a voter. That's why a sound election has one winner, and why
// a broken one always has a fault to trace.
import ../server { Ballot }

// Three or more ballots, each from a different voter.
pub spec fn is_majority(ballots: [Ballot]) -> Bool {
  ballots.size >= 3 and every i, a in ballots {
    every j, b in ballots { i == j or a.voter != b.voter }
  }
}

pub proof fn share_a_voter(a: [Ballot], b: [Ballot]) {
  require is_majority(a), is_majority(b)

  claim any mine in a {
    any theirs in b { mine.voter == theirs.voter }
  }

  // The first three of each make six ballots, and there are only five servers. The prover doesn't
  // count like that, but once the six are named it can try each way of casting them.
  prove [a[0].voter, a[1].voter, a[2].voter].any(voter => {
    voter == b[0].voter or voter == b[1].voter or voter == b[2].voter
  })
}
