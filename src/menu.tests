import ./student { Student, down, escape, home, up }

test "each lesson is listed, and its whole story fits" {
  lesson = each(Lesson.all)
  var student = Student.new()
  screen = student.press("l{down.repeat(Int(lesson))}")
  expect screen.contains(lessons.story(lesson).last_bytes(5)) and not screen.contains("…")
  expect screen.contains(lessons.challenge(lesson))
  expect student.press("\r").contains("Lesson {Int(lesson) + 1}: {lesson.title}")
  expect student.app.history().missing == lesson.missing
}

test "each lesson keeps its own history and progress" {
  var student = Student.new(:two_is_enough)
  expect student.play("t1 t5 r12 v21 r54 v45").contains("✓ Lesson won!")
  expect student.press("l{down}\r").contains("step 0 of 0")
  rows = student.press("tl").lines().map(row => "{row}")
  expect rows[3].contains("✓ won") and rows[4].contains("begun") and not rows[5].contains("begun")
  expect student.press("{up}{escape}").contains("step 6 of 6")
}

test "a lesson is still listed as won after a rewind" {
  var student = Student.new(:two_is_enough)
  _ = student.play("t1 t5 r12 v21 r54 v45")
  expect not student.press(home).contains("✓ Lesson won!")
  expect student.press("l").count("✓ won") == 1
}

test "hints come one at a time and whole, and start again in another lesson" {
  lesson = each(Lesson.all)
  var student = Student.new(lesson)
  for number in [1, 2, 3, 1] {
    screen = student.press("h")
    expect screen.contains("Hint {number} of 3") and not screen.contains("…")
  }

  expect student.press("l{if lesson is :warm_up { down } else { up }}\rh").contains("Hint 1 of 3")
}

test "the first lesson asks for a stale leader, which wins it even if its successor is down" {
  var student = Student.new()
  challenge = copy student.press("").lines()[1]
  expect challenge.contains("Every safeguard is on.") and challenge.contains("a stale leader")
  expect not challenge.contains("at once") and not challenge.contains("…")

  screen = student.play("t1 r12 r13 t2 r23 r24 v32 v42 c2 v21 v31")
  expect screen.contains("step 11 of 11") and screen.contains("✓ Lesson won!")
  expect screen.lines().any(row => row.starts_with("│stale ★     t1││down "))
  expect not screen.contains("leader ★")
}
