import ./lessons { Lesson }
import ./screens { flags_on, panel_of }
import ./scripts { elect, forgotten_vote }
import ./server { Name }
import ./student { Student, left }

test "while all is calm, the panel lists just the last four wins" {
  var student = Student.new(:two_is_enough)
  board = student.play("t1 R12 v21 t2 R23 v32 t3 R34 v43 t4 R45 v54 t5 R51 v15 h52 h53 h54")
  expect board.contains("step 18 of 18")
  expect panel_of(board)
    == [
      "OK: no term has two winners",
      "S2 won t2 at 6: S2 S3",
      "S3 won t3 at 9: S3 S4",
      "S4 won t4 at 12: S4 S5",
      "S5 won t5 at 15: S5 S1",
    ].join(" ")
}

test "a failure names the voter, and a rewind undoes it" {
  var student = Student.new(:forgotten_vote)
  screen = student.play(forgotten_vote)
  expect screen.contains("FAILURE: two winners of term 1") and screen.contains("S3 voted for both.")
  expect screen.contains("S1 won t1 at 6: S1 S2 S3!")
  expect screen.contains("S5 won t1 at 12: S5 S3! S4")
  expect screen.contains("!v1") and screen.contains("!v5") and screen.count("!v") == 2
  expect student.press(left).contains("OK: no term has two winners")
}

test "every vote responsible is marked, for both winners" {
  (lesson, script, first_row, second_row) = each(
    (Lesson.generous_voter, "t1 t5 r12 r13 v21 v31 r52 r53 v25 v35", "S1 S2! S3!", "S5 S2! S3!"),
    (Lesson.echo, "t1 t5 r12 dv21 v21 v21 r54 dv45 v45 v45", "S1 S2! S2!", "S5 S4! S4!"),
    (Lesson.two_is_enough, "t1 t5 r12 v21 r54 v45", "S1! S2!", "S5! S4!"),
  )
  var student = Student.new(lesson)
  screen = student.play(script)
  expect screen.contains(": {first_row} ") and screen.contains(": {second_row} ")
  expect student.press("w").count("← responsible") == 4
}

test "a failure names its own term, and flags a vote at either end of the timeline" {
  var student = Student.new(:two_is_enough)
  screen = student.play("t1 t5 t1 t5 xr12 xr54 r12 v21 r54 v45")
  expect screen.contains("FAILURE: two winners of term 2")
  expect flags_on(screen) == Set.of([(Name.s1, 3), (:s5, 4), (:s2, 7), (:s4, 9)])

  // The timeline has room for 25 steps, so it now starts at step 3.
  expect student.press("3{"c".repeat(17)}").contains(" S1 !T2")
}

test "the panel lists the wins that it has room for, rivals first, and counts the rest" {
  var student = Student.new(:forgotten_term)
  _ = student.play("t1 {elect(1, 2, 3)} c1 u1 t1 {elect(1, 4, 5)}")
  small = student.play("c2 u2 c4 u4 c5 u5 t2 {elect(2, 4, 5)}")
  expect small.contains("S1 won t1 at 5: S1 S2! S3 ") and small.contains("at 23: S2! S4! S5!")
  expect small.contains("1 more win: w traces the votes") and not small.contains("…")

  student.session.resize((80, 25))
  tall = student.press("")
  expect tall.lines()[10].contains("S1 won t1 at 12: S1 S4! S5!") and not tall.contains("more win")
}

test "when all five servers win one term, every vote is responsible" {
  var student = Student.new(:generous_voter)
  _ = student.play("t1 t2 t3 t4 t5 {elect(1, 2, 3)} {elect(2, 3, 4)} {elect(3, 4, 5)}")
  board = student.play("{elect(4, 5, 1)} {elect(5, 1, 2)}")
  expect board.contains("step 25 of 25")
  expect panel_of(board)
    == [
      "FAILURE: five winners of term 1",
      "S1 won t1 at 9: S1! S2! S3!",
      "S2 won t1 at 13: S2! S3! S4!",
      "S1 voted for S1, S4 and S5.",
      "3 more wins: w traces the votes",
    ].join(" ")
  expect student.read_trace().blamed == [1, 2, 3, 4, 5, 6, 7, 10, 11, 14, 15, 18, 19, 22, 23]

  rewound = student.press("w\r")
  expect rewound.contains("step 23 of 25") and rewound.contains("four winners")
}
