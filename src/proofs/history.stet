// What's proved of a history beyond the claims on its operations. The program calls none of this:
// each function here exists for its claim.
part of history

// Plays any moves from any moment, goes back to it, and returns whether all is as it was.
pub fn rewinding_restores(original: History, moves: [Move]) -> Bool {
  claim result

  var history = copy original
  for move in moves {
    // The original branch only ever grows, so the moves up to that moment are still there.
    invariant original.branch < history.branches.size
      and begins_with(history.branches[original.branch], original.past())

    _ = history.play(move) catch _ { continue }
  }

  history.go_to(original.branch, original.step)
  history.now() == original.now()
}

// Takes each of two copies of a message from the same moment, and returns whether the histories
// come out the same.
pub fn either_copy_will_do(original: History, a: Move, b: Move) -> Bool {
  claim if original.now().is_same_move(a, b) { result }

  var one = copy original, other = copy original
  _ = one.play(a) catch _ {}
  _ = other.play(b) catch _ {}
  one == other
}

// Plays a move, and returns whether the student gets just the cluster that it gives, whichever
// copies were recorded or followed.
pub fn playing_makes_the_move(original: History, move: Move) -> Bool {
  claim result

  expected = original.now().after(move) else return true
  var history = copy original
  _ = history.play(move) catch _ { return false }
  proof same_moves_same_cluster(original.missing, history.past(), original.past() + [move])
  history.now() == expected
}

// At some moment of these moves, this server was the leader of this term.
pub spec fn has_led(missing: Safeguard?, moves: [Move], name: Name, term: Int) -> Bool {
  any step in 0..=moves.size {
    outcome(missing, moves[..step]) is some(state)
      and state.servers[Int(name)].role is :leader
      and state.servers[Int(name)].term == term
  }
}

// The record of wins has everyone who has ever led a term, and nobody else.
pub proof fn record_is_true(missing: Safeguard?, moves: [Move], name: Name, term: Int) {
  claim if outcome(missing, moves) is some(state) {
    cluster.has_won(state.wins, name, term) == has_led(missing, moves, name, term)
  }

  prove moves[..moves.size] == moves

  if moves.size > 0 {
    record_is_true(missing, moves[..moves.size - 1], name, term)
    prove every step in 0..moves.size { moves[..moves.size - 1][..step] == moves[..step] }
  }
}

pub proof fn start_is_playable(missing: Safeguard?, moves: [Move], count: Int) {
  require is_playable(missing, moves), 0 <= count <= moves.size

  claim is_playable(missing, moves[..count])

  if count < moves.size { start_is_playable(missing, moves[..moves.size - 1], count) }
}

// Why it doesn't matter which copy of a message a branch takes. Messages stay in flight in the
// order that they were sent, so copies are side by side, and taking any one leaves the same list.
proof fn same_move_same_cluster(one: Cluster, other: Cluster, a: Move, b: Move) {
  require one == other, one.is_same_move(a, b)

  claim one.after(a) == other.after(b)

  if a is :deliver(i) | :drop(i) | :duplicate(i)
      and b is :deliver(k) | :drop(k) | :duplicate(k)
      and i != k {
    either_copy_leaves_the_same(one, min(i, k), max(i, k))
  }
}

proof fn either_copy_leaves_the_same(state: Cluster, i: Int, k: Int) {
  require 0 <= i < k < state.in_flight.size
  require state.in_flight.items()[i] == state.in_flight.items()[k]

  spec all = state.in_flight.items()
  claim all.without(i) == all.without(k)
  claim all[..=i] + [all[i]] + all[i + 1..] == all[..=k] + [all[k]] + all[k + 1..]

  // Anything between two copies was sent neither before them nor after, so it's a copy too.
  prove every between in i..=k { all[between] == all[i] }
}

proof fn same_moves_same_cluster(missing: Safeguard?, moves: [Move], path: [Move]) {
  require is_playable(missing, moves), is_playable(missing, path)
  require moves.size == path.size, goes_through(missing, moves, path)

  claim outcome(missing, moves) == outcome(missing, path)

  if path.size > 0 {
    last = path.size - 1
    same_moves_same_cluster(missing, moves[..last], path[..last])
    if outcome(missing, path[..last]) is some(one)
        and outcome(missing, moves[..last]) is some(other) {
      same_move_same_cluster(one, other, path[last], moves[last])
    }
  }
}
