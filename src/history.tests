import random
import ./scripts { chosen_move, parse_move, played, recorded }

fn History.run(edit self, script: Str) -> List<Landing> {
  var landings = List<Landing>()
  for word in script.words() { landings.push(@play(parse_move(@now(), word))) }
  landings
}

test "rewinding brings back dropped messages, crashed leaders and an empty record of wins" {
  var history = recorded("t1 r12 r13 v21 v31 xr14 c1")
  history.go_to(0, 5)
  expect history.now() == played("t1 r12 r13 v21 v31")
  history.go_to(0, 0)
  expect history.now() == Cluster.new(none)
}

test "a different move after a rewind starts a branch" {
  var history = recorded("t1 r12 r13")
  history.go_to(0, 1)
  expect history.run("xr12 t2") == [:branched, :extended]
  expect history.branch == 1 and history.now() == played("t1 xr12 t2")
  expect history.branches[0] == recorded("t1 r12 r13").moves()
}

test "a move that some branch already has follows that branch" {
  var history = recorded("t1 r12 r13")
  history.go_to(0, 1)
  _ = history.run("t2")
  history.go_to(1, 0)
  expect history.run("t1") == [:retraced] and history.branch == 1
  expect history.run("r12") == [:retraced] and history.branch == 0
  expect history.branches.size == 2
}

test "a refused move isn't recorded, and starts no branch" {
  var history = recorded("c1 t2")
  history.go_to(0, 1)
  expect history.play(:time_out(:s1)) fails :is_down(:s1)
  expect history.branches == recorded("c1 t2").branches
}

type Action = move(u16) | revisit(u8)

// The model keeps a whole copy of the cluster for every moment that it has been at.
test "each moment is just as it was left" (missing: Safeguard?, actions: List<Action>) {
  var history = History.new(missing), state = Cluster.new(missing)
  var visited: List<(Size, Size, Cluster)> = [(0, 0, state)]
  for action in actions {
    match action {
      :move(choice) => {
        move = chosen_move(state, choice)
        _ = state.apply(move)
        _ = history.play(move)
        visited.push((history.branch, history.step, state))
      }
      :revisit(choice) => {
        (branch, step, snapshot) = visited[choice % visited.size]
        history.go_to(branch, step)
        state = snapshot
      }
    }

    expect history.now() == state
  }

  for (branch, step, snapshot) in visited {
    history.go_to(branch, step)
    expect history.now() == snapshot
  }
}

fn moves_on(at: Size) -> List<Move> { [:deliver(at), :drop(at), :duplicate(at)] }

// Branches that take any copy of a message, as those in an older file may. Many look alike.
fn with_look_alikes(edit rng: random.Rng) -> History {
  var branches = List<List<Move>>()
  for _ in 0..8 {
    var moves = copy recorded("t1 dr12 dr12").moves()
    for _ in 0..rng.below(4) { moves.push(moves_on(rng.below(4))[rng.below(3)]) }
    branches.push(moves)
  }

  History.restore(none, branches, 0, 0) else panic("there were messages for all of those moves")
}

// An event has the message that was taken and not its position, so it's what the student can see.
fn events_of(moves: [Move]) -> List<Event> { reconstruct(none, moves).events }

test "from the past, a move starts a branch just when no branch has the same events" {
  var rng = random.new(each(0..10)), before = with_look_alikes(edit rng)
  seen = before.branches.map(moves => events_of(moves))
  for branch, events in seen {
    for step in 0..events.size {
      before.go_to(branch, step)
      for move in List.filled_by(before.now().in_flight.size, at => moves_on(at)).join([]) {
        var after = copy before, expected = before.now()
        path = events[..step] + [expected.apply(move)]
        landing = after.play(move)
        expect after.now() == expected and events_of(after.past()) == path

        is_known = seen.any(other => other.first_items(path.size) == path)
        expect landing == if is_known { Landing.retraced } else { :branched }
        expect (after.branches == before.branches) == is_known
        expect (after.branch == branch) == (events[..=step] == path)
      }
    }
  }
}

test "of two look-alike branches that have a move, it follows the one with my very past" {
  opening = copy recorded("t1 dr12").moves()
  branches = [(0, Name.s3), (1, :s3), (1, :s4)].map(
    ((at, name)) => opening + [Move.deliver(at), :crash(name)]
  )
  var history = History.restore(none, branches, 2, 3) else panic("those moves are allowed")
  expect history.run("c3") == [:retraced] and history.branch == 1
}

fn played_by_hand(before: History, moves: [Move]) -> History {
  var after = copy before
  after.go_to(after.branch, 0)
  for move in moves { _ = after.play(move) }
  after
}

test "playing moves from the start follows, lengthens or starts a branch" {
  (script, branch, count, has_added) = each(
    ("", 1, 2, false),
    ("t1", 1, 2, false),
    ("t1 r12", 0, 2, false),
    ("t1 r12 r13 r14", 0, 2, true),
    ("t1 r12 c1 c2", 2, 3, true),
    ("t2", 2, 3, true),
  )
  var history = recorded("t1 r12 r13")
  history.go_to(0, 1)
  _ = history.run("t2 t3")
  expect history.play_from_start(recorded(script).moves()) == has_added
  expect (history.branch, history.branches.size) == (branch, count)
  expect history.now() == played(script)
}

test "playing moves from the start is just like making them by hand, even among look-alikes" {
  var rng = random.new(each(0..30)), before = with_look_alikes(edit rng)
  for moves in before.branches + with_look_alikes(edit rng).branches {
    for branch in 0..before.branches.size {
      before.go_to(branch, rng.below(before.branches[branch].size + 1))
      var after = copy before
      has_added = after.play_from_start(moves)
      expect after == played_by_hand(before, moves)
      expect has_added == (after.branches != before.branches)
    }
  }
}

test "a branch's origin is the earliest branch that it shares the most with" {
  var history = recorded("t1 t2 t3 t4")
  for (branch, step, script) in [(0, 1, "c1 c2 c3"), (1, 3, "c4"), (2, 1, "c5")] {
    history.go_to(branch, step)
    _ = history.run(script)
  }

  expect history.origin(0) is none and history.origin(1) == (0, 1)
  expect history.origin(2) == (1, 3) and history.origin(3) == (0, 1)
}

test "a merge lengthens a branch, adds a new one and skips one that's already there" {
  var history = recorded("t1 t2")
  history.merge(recorded("t1 t2 t3"))
  history.merge(recorded("t1 c1"))
  history.merge(recorded(each("", "t1", "t1 c1")))
  expect history.branches == recorded("t1 t2 t3").branches + recorded("t1 c1").branches
  expect history.now() == played("t1 t2")
}

test "a restored history is checked to the end of every branch, by its own lesson's rules" {
  // Only if two votes win are there heartbeats, and so a seventh message to drop.
  moves = copy recorded("t1 r12 v21 xh15", :majority).moves()
  branches: List<List<Move>> = if each(true, false) { [moves, []] } else { [[], moves] }
  place: Size = each(0, 1)
  expect History.restore(:majority, branches, place, 0) is some(restored)
    and (restored.missing, restored.branches, restored.branch) == (:majority, branches, place)
  expect History.restore(each(none, :one_vote), branches, place, 0) is none
}
