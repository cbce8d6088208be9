// Why it doesn't matter which copy of a message a branch takes. Messages stay in flight in the
// order that they were sent, so copies are side by side, and taking any one leaves the same list.
part of history

// Plays a move, and returns whether the student gets just the cluster that it gives, whichever
// copies were recorded or followed.
pub fn playing_makes_the_move(original: History, move: Move) -> Bool {
  claim result

  expected = original.now().after(move) else return true
  var history = copy original
  _ = history.play(move) catch _ { return false }
  proof same_moves_same_cluster(original.missing, history.past(), original.past() + [move])
  history.now() == expected
}

proof fn same_move_same_cluster(one: Cluster, other: Cluster, a: Move, b: Move) {
  require one == other, one.is_same_move(a, b)

  claim one.after(a) == other.after(b)

  if a is :deliver(i) | :drop(i) | :duplicate(i)
      and b is :deliver(k) | :drop(k) | :duplicate(k)
      and i != k {
    either_copy_leaves_the_same(one, min(i, k), max(i, k))
  }
}

proof fn either_copy_leaves_the_same(state: Cluster, i: Int, k: Int) {
  require 0 <= i < k < state.in_flight.size
  require state.in_flight.items()[i] == state.in_flight.items()[k]

  spec all = state.in_flight.items()
  claim all.without(i) == all.without(k)
  claim all[..=i] + [all[i]] + all[i + 1..] == all[..=k] + [all[k]] + all[k + 1..]

  // Anything between two copies was sent neither before them nor after, so it's a copy too.
  prove every between in i..=k { all[between] == all[i] }
}

proof fn same_moves_same_cluster(missing: Safeguard?, moves: [Move], path: [Move]) {
  require is_playable(missing, moves), is_playable(missing, path)
  require moves.size == path.size, goes_through(missing, moves, path)

  claim outcome(missing, moves) == outcome(missing, path)

  if path.size > 0 {
    last = path.size - 1
    same_moves_same_cluster(missing, moves[..last], path[..last])
    if outcome(missing, path[..last]) is some(one)
        and outcome(missing, moves[..last]) is some(other) {
      same_move_same_cluster(one, other, path[last], moves[last])
    }
  }
}
