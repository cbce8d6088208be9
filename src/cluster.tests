import random
import ./scripts { chosen_move, each_lesson, played, random_move }

fn Cluster.traffic(self) -> Text {
  @in_flight.list().map(it => "{it.kind.name} {it.from.label}>{it.to.label} {it.term}").join(", ")
}

test "a timeout asks each of the others for a vote" {
  expect played("t2").traffic()
    == "request S2>S1 1, request S2>S3 1, request S2>S4 1, request S2>S5 1"
}

test "a win is recorded with its votes, and announced" {
  state = played("t1 r12 r13 xr14 xr15 v31 v21")
  ballots = [
    Ballot { voter: :s1, term: 1, cast_at: 1, counted_at: 1 },
    Ballot { voter: :s3, term: 1, cast_at: 3, counted_at: 6 },
    Ballot { voter: :s2, term: 1, cast_at: 2, counted_at: 7 },
  ]
  expect state.wins == [Win { winner: :s1, term: 1, step: 7, ballots }]
  expect state.traffic()
    == "heartbeat S1>S2 1, heartbeat S1>S3 1, heartbeat S1>S4 1, heartbeat S1>S5 1"
}

test "a win stays on record after the winner crashes" {
  expect played("t1 r12 r13 v21 v31 c1").wins.size == 1
}

test "a leader's timeout sends more heartbeats" {
  expect played("t1 r12 r13 v21 v31 t1").in_flight.list().count(it => it.kind is :heartbeat) == 8
}

test "a refusal tells a stale leader of the later term" {
  state = played("t1 r12 r13 v21 v31 t2 h12 n21")
  expect state.server(:s1) == Server { term: 2 }
}

test "a refusal tells a stale candidate of the later term" {
  expect played("t1 t2 t2 r12 n21").server(:s1) == Server { term: 2 }
}

test "dropping and duplicating change only that message" {
  state = played("t1 xr12 dr14")
  expect state.servers == played("t1").servers
  expect state.traffic() == "request S1>S3 1, request S1>S4 1, request S1>S4 1, request S1>S5 1"
}

test "messages outlast a crash of their sender or their receiver" {
  expect played("t1 c1 c2 u2 r12").server(:s2).voted_for == :s1
}

test "giving up changes no other server, no message and no win" {
  script = each("t1 t5 r12 v21 r54", "t1 t5 r12 r13 v21 v31")
  (before, after) = (played(script), played("{script} g1"))
  expect after.server(:s1).role is :follower and after.servers[1..] == before.servers[1..]
  expect after.in_flight == before.in_flight and after.wins == before.wins
}

test "a follower, or a server that's down, can't give up" {
  var state = played("t1 g1 t2 c2")
  expect state.apply(:give_up(:s1)) fails :is_follower(:s1)
  expect state.apply(:give_up(:s2)) fails :is_down(:s2)
  expect state == played("t1 g1 t2 c2")
}

test "a leader that has given up doesn't help a rival to win the same term" {
  state = played("t1 t5 r12 r13 v21 v31 g1 r51 r54 v45 n15")
  expect state.wins.map(win => win.winner) == [:s1] and state.server(:s5).role is :candidate
}

test "an event has its subject before and after" {
  var state = played("t1")
  expect state.apply(:deliver(1)) == Event {
    what: :delivered(Message { kind: :request, from: :s1, to: :s3, term: 1, sent_at: 1 }, :voted),
    subject: :s3,
    before: Server {},
    after: Server { term: 1, voted_for: :s1 },
  }
}

test "a move that can't be made changes nothing" {
  var state = played("t1 c2")
  expect state.apply(each(:deliver(0), :time_out(:s2), :crash(:s2))) fails :is_down(:s2)
  expect state.apply(:restart(:s1)) fails :is_up(:s1)
  expect state.apply(each(:deliver(4), :drop(4), :duplicate(4))) fails :no_such_message
  expect state == played("t1 c2")
}

test "with every safeguard on, no two servers ever lead the same term" (choices: List<u16>) {
  var state = Cluster.new(none), leaders = Map<Int, Size>()
  for choice in choices {
    _ = state.apply(chosen_move(state, choice))
    for position, one in state.servers {
      if one.role is :leader { expect leaders.get_or_insert(one.term, position) == position }
    }
  }
}

test "in every lesson, the record has just the times that a server became leader" {
  missing = each_lesson()
  var rng = random.new(1), total = 0
  for _ in 0..100 {
    var state = Cluster.new(missing), seen = List<Win>()
    for step in 1..=60 {
      before = copy state
      _ = state.apply(random_move(state, edit rng))
      for winner in Name.all {
        one = state.server(winner)
        if one.role is :leader and before.server(winner).role is not :leader {
          seen.push(Win { winner, term: one.term, step, ballots: one.tally })
        }
      }
    }

    expect state.wins == seen
    total += seen.size
  }

  expect total > 0
}

test "a message and its first copy are found where a walk along the list finds them" (
  missing: Safeguard?,
  choices: List<u16>,
) {
  var state = Cluster.new(missing)
  for choice in choices.first_items(60) { _ = state.apply(chosen_move(state, choice)) }

  all = state.in_flight.list()
  for at, message in all {
    expect state.on_first_copy(:drop(at)) == :drop(all.find(message) else panic("it's there"))
  }

  for step in 0..=state.step + 1 {
    for from in Name.all {
      for to in Name.all {
        expect state.find_message(from, to, step)
          == all.find_where(it => it.from == from and it.to == to and it.sent_at == step)
      }
    }
  }
}
