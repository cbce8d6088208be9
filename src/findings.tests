import ./lessons { Lesson }
import ./student { Student, escape, left }

const forgotten_vote = "t1 t5 r12 r13 v21 v31 c3 u3 r53 r54 v35 v45"

test "the panel follows the election from calm to a scare, which isn't called a failure" {
  var student = Student.new()
  expect student.press("").contains("Nobody has won yet.")
  expect student.play("t1 r12 r13 v21 v31").contains("S1 won t1 at step 5: S1 S2 S3")
  for screen in [student.play("t2 r23 r24 v32 v42"), student.press("w")] {
    expect screen.contains("Harmless: a stale leader") and not screen.contains("FAILURE")
    expect screen.contains("S1 still leads term 1, but S2")
  }

  _ = student.press(escape)
  expect student.play("h21").contains("OK: no term has two winners")
}

test "a failure names the voter, and a rewind undoes it" {
  var student = Student.new(:forgotten_vote)
  screen = student.play(forgotten_vote)
  expect screen.contains("FAILURE: two winners of term 1") and screen.contains("S3 voted for both.")
  expect screen.contains("S1 won t1 at step 6: S1 S2 S3!")
  expect screen.contains("S5 won t1 at step 12: S5 S3! S4")
  expect screen.contains("!v1") and screen.contains("!v5") and screen.count("!v") == 2
  expect student.press(left).contains("OK: no term has two winners")
}

test "the trace shows the votes and the crash between them, and Enter goes there" {
  var student = Student.new(:forgotten_vote)
  _ = student.play(forgotten_vote)
  screen = student.press("w")
  expect screen.count("← responsible") == 2
  expect screen.contains("S3's vote in term 1, cast at step 4, counted at 6  ← responsible")
  expect screen.contains("S3's vote in term 1, cast at step 9, counted at 11  ← responsible")
  expect screen.contains("7. S3 crashes. It forgets that it voted for S1!")
  expect student.press("\r").contains("step 9 of 12")
}

test "each other kind of fault has its own explanation" {
  (lesson, script, expected) = each(
    (Lesson.two_is_enough, "t1 t5 r12 v21 r54 v45", "S1 had only 2 votes of 5."),
    (Lesson.echo, "t1 t5 r12 dv21 v21 v21 r54 r53 v45 v35", "S1 counted S2 twice."),
    (
      Lesson.late_mail,
      "t1 r12 r13 t1 v21 v31 t5 t5 xr53 xr54 r53 r54 v35 v45",
      "S1 counted a vote from term 1.",
    ),
  )
  var student = Student.new(lesson)
  expect student.play(script).contains(expected) and student.press("w").contains(expected)
}
