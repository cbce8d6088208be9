// Why it's enough to look for a failure at the end of a branch, and for a scare at each win.
part of lessons

proof fn last_step(lesson: Lesson, missing: Safeguard?, moves: [Move]) {
  require moves.size > 0

  claim reaches_goal(lesson, missing, moves)
    == (reaches_goal(lesson, missing, moves[..moves.size - 1])
      or (history.outcome(missing, moves) is some(state) and is_goal(lesson, state)))

  prove moves[..moves.size] == moves
  prove every step in 0..moves.size { moves[..moves.size - 1][..step] == moves[..step] }
}

proof fn failure_lasts(lesson: Lesson, missing: Safeguard?, moves: [Move]) {
  require lesson is not :warm_up

  claim if history.outcome(missing, moves) is some(state) {
    reaches_goal(lesson, missing, moves) == checker.has_rivals(state.wins)
  }

  if moves.size > 0 {
    last_step(lesson, missing, moves)
    failure_lasts(lesson, missing, moves[..moves.size - 1])
  }
}
