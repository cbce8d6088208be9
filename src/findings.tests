import random
import ./failures { after_many_elections, wins_of_broken_term }
import ./lessons { Lesson }
import ./screens { flagged_steps }
import ./scripts { elect }
import ./server { Name }
import ./student { Student, end }

test "each other kind of fault has its own explanation" {
  (lesson, script, expected) = each(
    (Lesson.two_is_enough, "t1 t5 r12 v21 r54 v45", "S1 had only 2 votes of 5."),
    (Lesson.echo, "t1 t5 r12 dv21 v21 v21 r54 r53 v45 v35", "S1 counted S2 twice."),
    (
      Lesson.late_mail,
      "t1 r12 r13 t1 v21 v31 t5 t5 xr53 xr54 r53 r54 v35 v45",
      "S1 counted a vote from term 1.",
    ),
  )
  var student = Student.new(lesson)
  expect student.play(script).contains(expected) and student.press("w").contains(expected)
}

test "a third winner is counted wherever the headline is, and traced" {
  var student = Student.new(:generous_voter)
  board = student.play("t1 t4 t5 {elect(1, 2, 3)} {elect(4, 2, 3)} {elect(5, 2, 3)}")
  three = "FAILURE: three winners of term 1"
  expect board.contains("step 15 of 15") and board.contains(three) and board.contains("1 more win")
  expect board.contains("S2 voted for S1, S4 and S5.")
  expect flagged_steps(board) == [4, 5, 8, 9, 12, 13]
  for keys in ["w", "r{end}"] { expect student.press(keys).contains(three) }

  whole = student.read_trace()
  expect whole.wins == [7, 11, 15] and whole.blamed == [4, 5, 8, 9, 12, 13]

  rewound = student.press("w\r")
  expect rewound.contains("step 13 of 15") and rewound.contains("FAILURE: two winners of term 1")
  earlier = student.read_trace()
  expect earlier.wins == [7, 11] and earlier.blamed == [4, 5, 8, 9]

  _ = student.press(end)
  later = student.play("t2 {elect(2, 3, 4)}")
  expect later.contains("so it wins term 2") and later.contains(three)
  expect student.read_trace() == whole
}

test "on every page, a failure's words count its different winners" {
  lesson = each(Lesson.generous_voter, Lesson.forgotten_term)
  var rng = random.new(2), counts = Set<Int>()
  for _ in 0..100 {
    var student = after_many_elections(lesson, edit rng)
    wins = wins_of_broken_term(student.app.history().now().wins)
    if wins.is_empty() { continue }

    // A second branch gives the comparison something to show.
    student.app.go_to(0, 0)
    student.app.play(:crash(:s1))
    student.app.go_to(0, student.app.history().branches[0].size)

    count = Name.all.count(name => wins.any(win => win.winner == name))
    expected =
      "FAILURE: {["two", "three", "four", "five"][count - 2]} winners of term {wins[0].term}"
    for keys in ["", "w", "b", "r{end}"] {
      screen = student.press(keys)
      expect screen.contains(expected) and not screen.contains("…")
      expect count == 2 or not screen.contains("both")
    }

    counts.add(count)
  }

  expect counts == Set.of([2, 3, 4, 5])
}
