// Why no term has two winners while every safeguard is on: nobody votes for two candidates in one
// term, each winner has three different voters, and two groups of three out of five overlap.
// A candidate may take back its vote for itself, so that isn't among those `cast` until it wins.
// At the end is the proof that a cluster's servers lack the safeguard that it does.
part of cluster

data Vote { voter: Name, candidate: Name, term: Int }

spec fn is_sound(servers: [Server; 5], in_flight: [Message], wins: [Win], cast: [Vote]) -> Bool {
  are_remembered(cast, servers)
    and are_consistent(cast)
    and carry_real_votes(in_flight, cast)
    and (every message in in_flight { message.from != message.to })
    and (every name: Name { counts_honestly(servers[Int(name)], name, cast) })
    and are_earned(wins, cast)
}

// Each voter still holds its vote, or has left that term for good. It isn't a candidate in that
// term, so it can't take the vote back.
spec fn are_remembered(cast: [Vote], servers: [Server; 5]) -> Bool {
  every vote in cast { remembers(servers[Int(vote.voter)], vote) }
}

spec fn remembers(voter: Server, vote: Vote) -> Bool {
  voter.term > vote.term
    or (voter.term == vote.term
      and voter.voted_for == vote.candidate
      and voter.role is not :candidate)
}

spec fn are_consistent(cast: [Vote]) -> Bool {
  every a in cast {
    every b in cast {
      if a.voter == b.voter and a.term == b.term { a.candidate == b.candidate }
    }
  }
}

spec fn carry_real_votes(in_flight: [Message], cast: [Vote]) -> Bool {
  every message in in_flight {
    if message.kind is :vote {
      cast.has(Vote { voter: message.from, candidate: message.to, term: message.term })
    }
  }
}

// A candidate's tally will be real once its vote for itself is cast.
spec fn counts_honestly(one: Server, name: Name, cast: [Vote]) -> Bool {
  if one.role is :candidate {
    one.voted_for == name
      and are_real(
        one.tally,
        name,
        one.term,
        cast + [Vote { voter: name, candidate: name, term: one.term }],
      )
  }
}

// The ballots are from different voters, who each voted for this candidate in this term.
spec fn are_real(ballots: [Ballot], candidate: Name, term: Int, cast: [Vote]) -> Bool {
  (every ballot in ballots { cast.has(Vote { voter: ballot.voter, candidate, term }) })
    and every i, a in ballots {
      every j, b in ballots { i == j or a.voter != b.voter }
    }
}

spec fn are_earned(wins: [Win], cast: [Vote]) -> Bool {
  every win in wins {
    win.ballots.size >= 3 and are_real(win.ballots, win.winner, win.term, cast)
  }
}

proof fn majorities_overlap(wins: [Win], cast: [Vote]) {
  require are_consistent(cast), are_earned(wins, cast)

  claim every a in wins {
    every b in wins {
      if a.term == b.term { a.winner == b.winner }
    }
  }

  prove every a in wins {
    every b in wins {
      if a.term == b.term { a.winner == b.winner }
    }
  } by {
    majority.share_a_voter(a.ballots, b.ballots)
  }
}

// A move reaches the server that it names, which acts as a lone server would if it lacked the
// safeguard that the cluster lacks.
pub fn moves_by_its_own_rules(state: Cluster, move: Move) -> Bool {
  claim result

  next = state.after(move) else return true
  name = match move {
    :deliver(at) | :drop(at) | :duplicate(at) => state.in_flight.message(at).to
    :time_out(named) | :crash(named) | :restart(named) | :give_up(named) => named
  }

  var alone = copy state.server(name)
  match move {
    :deliver(at) => _ = alone.receive(state.in_flight.message(at), next.step, state.missing)
    :time_out(_) => _ = alone.time_out(name, next.step, state.missing)
    :crash(_) => alone.crash(state.missing)
    :restart(_) => alone.restart()
    :give_up(_) => alone.give_up(name)
    :drop(_) | :duplicate(_) => {}
  }

  next.server(name) == alone
}
