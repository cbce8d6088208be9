import random
import ./failures {
  after_many_elections, broken_at_random, steps_of_double_votes, wins_of_broken_term,
}
import ./lessons { Lesson }
import ./screens { Trace, flagged_steps, flags_on, prose_of, steps_retold }
import ./scripts { elect, forgotten_vote }
import ./student { Student, down, end, home, left }

test "the trace shows the votes and the crash between them, and Enter goes there" {
  var student = Student.new(:forgotten_vote)
  _ = student.play(forgotten_vote)
  screen = student.press("w")
  expect screen.count("← responsible") == 2
  expect screen.contains("S3's vote in term 1, cast at step 4, counted at 6  ← responsible")
  expect screen.contains("S3's vote in term 1, cast at step 9, counted at 11  ← responsible")
  expect screen.contains("7. S3 crashes. It forgets that it voted for S1!")
  expect student.press("\r").contains("step 9 of 12")
}

test "the panel, the timeline and the trace all mark just the votes that the checker blames" {
  lesson = each(Lesson.all[1..])
  var rng = random.new(1)
  for _ in 0..3 {
    var student = broken_at_random(lesson, edit rng)
    verdict = checker.verdict(student.app.history().now())
    :failure(found) = verdict else panic("the election didn't break")
    blamed = verdict.blamed()
    (board, trace) = (student.press(""), student.press("w"))

    expect flags_on(board) == Set.of(blamed.map(it => (it.voter, it.cast_at)))
    for win in found.wins {
      voters = win.ballots.map(it => "{it.voter.label}{if blamed.has(it) { "!" } else { "" }}")
      expect board.contains(
        "{win.winner.label} won t{win.term} at {win.step}: {voters.join(" ")}  "
      )
      for it in win.ballots {
        mark = if blamed.has(it) { "← responsible" } else { "  " }
        expect trace.contains(
          "{it.voter.label}'s vote in term {it.term}, cast at step {it.cast_at}, counted at {it.counted_at}  {mark}"
        )
      }
    }

    expect found.faults().all(fault => trace.contains(findings.fault_summary(fault, found)))
    _ = student.press("\r")
    expect blamed.map(it => it.cast_at).max() == Int(student.app.history().step)
  }
}

test "each fault is retold by the steps that it took, and no others" {
  (lesson, script, steps) = each(
    (Lesson.two_is_enough, "t1 t5 r12 v21 r54 v45", "4 6"),
    (Lesson.echo, "t1 t5 r12 dv21 v21 v21 r54 dv45 v45 v45", "5 6 9 10"),
    (Lesson.late_mail, "t1 r12 r13 t1 v21 v31 t5 t5 xr53 xr54 r53 r54 v35 v45", "2 5 3 6"),
    (Lesson.forgotten_vote, forgotten_vote, "4 7 8 9"),
    // S3 votes for the second winner before it votes for the first.
    (Lesson.generous_voter, "t1 t5 r53 dr13 r13 r12 v21 v31 r54 v35 v45", "3 5"),
  )
  var student = Student.new(lesson)
  student.session.resize((200, 100))
  _ = student.play(script)
  expect steps_retold(student.press("w")).map(step => "{step}").join(" ") == steps
}

test "every win of the broken term is traced, with each voter that backed both winners" {
  var student = Student.new(:forgotten_term)
  _ = student.play("t1 {elect(1, 2, 3)} c1 u1 t1 {elect(1, 4, 5)}")
  board = student.play("c2 u2 c4 u4 c5 u5 t2 {elect(2, 4, 5)}")
  expect board.contains("step 23 of 23") and board.contains("FAILURE: two winners of term 1")
  expect flagged_steps(board) == [2, 9, 10, 19, 20, 21]
  expect student.read_trace() == Trace {
    wins: [5, 12, 23],
    blamed: [2, 9, 10, 19, 20, 21],
    retold: [2, 13, 14, 19, 9, 15, 16, 20, 10, 17, 18, 21],
  }

  expect student.press("w\r").contains("step 21 of 23")
}

test "however often a term is won, each win is listed and just its double votes are blamed" {
  lesson = each(Lesson.generous_voter, Lesson.forgotten_term)
  var rng = random.new(1), most_wins = 0
  for _ in 0..40 {
    var student = after_many_elections(lesson, edit rng)
    wins = wins_of_broken_term(student.app.history().now().wins)
    if wins.is_empty() { continue }

    blamed = steps_of_double_votes(wins)
    shown = student.read_trace()
    expect shown.wins == wins.map(win => win.step) and shown.blamed == blamed
    expect blamed.all(step => shown.retold.has(step))

    student.session.resize((400, 24 + rng.below(4)))
    board = student.press("")
    expect flagged_steps(board) == blamed

    left_out = wins.count(win => not board.contains("won t{win.term} at {win.step}:"))
    expect board.contains(" {left_out} more win") == (left_out > 0)
    _ = student.press("w\r")
    expect blamed.last() == Int(student.app.history().step)
    most_wins = max(most_wins, wins.size)
  }

  expect most_wins >= 5
}

test "a trace that's longer than the screen scrolls, a row at a time, to its end" {
  var student = Student.new(:forgotten_term)
  _ = student.play("t1 {elect(1, 2, 3)} c1 u1 t1 {elect(1, 4, 5)}")
  _ = student.play("c2 u2 c4 u4 c5 u5 t2 {elect(2, 4, 5)}")
  top = student.press("w")
  expect prose_of(student.press(down.repeat(3)).lines()[1]).starts_with("S1's vote in term 1")
  expect student.press(end).contains("21. S5 gets S2's request") and student.press(home) == top
}

test "backing one server twice is innocent" {
  var student = Student.new(:forgotten_term)
  expect student.play("t1 {elect(1, 2, 3)} c1 u1 t1 {elect(1, 2, 3)}").contains("OK: no term")
  expect flagged_steps(student.play("c3 u3 t3 {elect(3, 4, 5)}")) == [3, 10, 15]
  expect student.read_trace()
    == Trace { wins: [5, 12, 19], blamed: [3, 10, 15], retold: [3, 10, 13, 14, 15] }
}

test "after a rewind, the trace is of that moment and not of the branch's end" {
  var student = Student.new(:forgotten_vote)
  _ = student.play(forgotten_vote)
  screen = student.press("{left}w")
  expect screen.contains("The checker at step 11")
    and screen.contains("OK: no term has two winners")
}
