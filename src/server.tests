// The server under test is S1.
import ./scripts { each_lesson }

fn Server.hear(
  edit self,
  kind: Kind,
  from: Name,
  term: Int,
  missing: Safeguard? = none,
) -> Reaction {
  @receive(Message { kind, from, to: :s1, term, sent_at: 7 }, 9, missing)
}

fn candidate(term: Int, missing: Safeguard? = none) -> Server {
  var server = Server { term: term - 1 }
  _ = server.time_out(:s1, 1, missing)
  server
}

fn leader(term: Int) -> Server {
  var server = candidate(term)
  _ = server.hear(:vote, :s2, term)
  _ = server.hear(:vote, :s3, term)
  server
}

test "a timeout starts the next term, with the server's own vote" {
  own = Ballot { voter: :s1, term: 3, cast_at: 1, counted_at: 1 }
  expect candidate(3) == Server { role: :candidate, term: 3, voted_for: :s1, tally: [own] }
}

test "a leader's timeout only sends heartbeats" {
  var server = leader(1)
  expect server.time_out(:s1, 5, none) == :sent_heartbeats and server == leader(1)
}

test "a server has one vote in each term, which it will repeat" {
  missing = each_lesson()
  var server = Server {}
  expect server.hear(:request, :s2, 1, missing) == :voted
  expect server.hear(:request, :s2, 1, missing) == :voted
  expect (server.hear(:request, :s3, 1, missing) == :voted) == (missing == :one_vote)
  expect server.hear(:request, :s4, 2, missing) == :voted and server.voted_for == :s4
}

test "a candidate has spent its vote on itself" {
  missing = each_lesson()
  var server = candidate(1, missing)
  expect (server.hear(:request, :s2, 1, missing) == :voted)
    == (missing is some(:own_vote | :one_vote))
}

test "the third vote wins" {
  missing = each_lesson()
  var server = candidate(1, missing)
  if missing != :majority { expect server.hear(:vote, :s2, 1, missing) == :counted }
  expect server.hear(:vote, :s3, 1, missing) == :won and server.role is :leader
  expect server.tally.last() == Ballot { voter: :s3, term: 1, cast_at: 7, counted_at: 9 }
  expect server.hear(:vote, :s4, 1, missing) == :ignored_late_vote
}

test "a voter is counted once" {
  missing = each_lesson()
  var server = candidate(1, missing)
  _ = server.hear(:vote, :s2, 1, missing)
  _ = server.hear(:vote, :s2, 1, missing)
  expect server.tally.size == if missing == :distinct_voters { 3 } else { 2 }
}

test "a vote from an earlier term isn't counted" {
  missing = each_lesson()
  var server = candidate(2, missing)
  expect (server.hear(:vote, :s2, 1, missing) == :ignored_old_vote) == (missing != :current_votes)
}

test "a crash keeps the term and the vote, and nothing else" {
  missing = each_lesson()
  var server = leader(2)
  server.crash(missing)
  expect server.role is :down
  server.restart()
  expect server.role is :follower and server.tally.is_empty()
  expect server.term == if missing == :saved_term { 0 } else { 2 }
  expect (server.voted_for == :s1) == (missing != :saved_vote)
}

test "any message from a later term deposes a leader" {
  var server = leader(1)
  _ = server.hear(each(Kind.all), :s2, 2)
  expect server.role is :follower and server.term == 2 and server.tally.is_empty()
}

test "a request or a heartbeat from an earlier term is refused" {
  var server = candidate(2)
  expect server.hear(each(:request, :heartbeat), :s2, 1) == :refused_old_term
  expect server == candidate(2)
}

test "a candidate follows its term's leader, and keeps its vote" {
  missing = each_lesson()
  var server = candidate(1)
  expect server.hear(:heartbeat, :s2, 1, missing) == :followed
  expect server == Server { term: 1, voted_for: if missing == :kept_vote { none } else { :s1 } }
}

test "a leader doesn't give way to another of its own term" {
  var server = leader(1)
  expect server.hear(:heartbeat, :s2, 1) == :met_rival and server == leader(1)
}

test "a candidate that gives up is free to back a rival, and counts no more votes" {
  var server = candidate(2, each_lesson())
  _ = server.hear(:vote, :s2, 2)
  server.give_up(:s1)
  expect server == Server { term: 2 }
  expect server.hear(:vote, :s3, 2) == :ignored_late_vote
  expect server.hear(:request, :s5, 2) == :voted
}

test "a leader that gives up keeps the vote that elected it" {
  var server = leader(2)
  server.give_up(:s1)
  expect server == Server { term: 2, voted_for: :s1 }
  expect server.hear(:request, :s5, 2) == :already_voted
}

test "a vote for another server outlasts giving up" {
  var server = each(candidate(2), leader(2))
  _ = server.hear(:request, :s5, 2, :one_vote)
  server.give_up(:s1)
  expect server == Server { term: 2, voted_for: :s5 }
}
