// What it means for the votes in a trace to be real: each ballot of each win names a step at which
// its voter gave the winner that vote, and a step at which the winner counted it.
part of cluster

// `events` has one event for each step that led to this cluster.
pub spec fn are_votes_real(state: Cluster, events: [Event]) -> Bool {
  events.size == state.step
    and (every message in state.in_flight.items() {
      if message.kind is :vote { was_sent(message, events) }
    })
    and (every name: Name { are_witnessed(state.servers[Int(name)].tally, name, events) })
    and every win in state.wins { are_witnessed(win.ballots, win.winner, events) }
}

pub spec fn are_witnessed(ballots: [Ballot], candidate: Name, events: [Event]) -> Bool {
  every ballot in ballots {
    1 <= ballot.cast_at <= ballot.counted_at <= events.size
      and gives_vote(events[ballot.cast_at - 1], ballot.voter, candidate, ballot.term)
      and counts_vote(events[ballot.counted_at - 1], ballot, candidate)
  }
}

spec fn was_sent(vote: Message, events: [Event]) -> Bool {
  1 <= vote.sent_at <= events.size
    and gives_vote(events[vote.sent_at - 1], vote.from, vote.to, vote.term)
}

spec fn gives_vote(event: Event, voter: Name, candidate: Name, term: Int) -> Bool {
  event.subject == voter and event.after.term == term and match event.what {
    :timed_out(:stood) => candidate == voter
    :delivered(request, :voted) => request.kind is :request
      and request.from == candidate
      and request.term == term
      and event.after.voted_for == candidate
    else => false
  }
}

spec fn counts_vote(event: Event, ballot: Ballot, candidate: Name) -> Bool {
  event.subject == candidate and match event.what {
    :timed_out(:stood) => ballot.voter == candidate and ballot.cast_at == ballot.counted_at
    :delivered(vote, :counted | :won) => carries(vote, ballot, candidate)
    else => false
  }
}

spec fn carries(vote: Message, ballot: Ballot, candidate: Name) -> Bool {
  vote.kind is :vote
    and vote.from == ballot.voter
    and vote.to == candidate
    and vote.term == ballot.term
    and vote.sent_at == ballot.cast_at
}

spec fn explains_votes_sent(event: Event, before: Cluster, after: Cluster) -> Bool {
  every message in after.in_flight.items() {
    if message.kind is :vote and not before.in_flight.items().has(message) {
      message.sent_at == after.step and gives_vote(event, message.from, message.to, message.term)
    }
  }
}

spec fn explains_votes_counted(event: Event, before: Cluster, after: Cluster) -> Bool {
  every ballot in event.after.tally {
    event.before.tally.has(ballot)
      or (ballot.counted_at == after.step
        and counts_vote(event, ballot, event.subject)
        and if event.what is :delivered(vote, _) {
          before.in_flight.items().has(vote)
        } else {
          gives_vote(event, ballot.voter, ballot.voter, ballot.term)
        })
  }
}
