import extra/tui { Color }
import ./lessons { Lesson }
import ./scripts { forgotten_vote }
import ./student { Student, down, home, up }

// A way to reach each verdict in the lesson on the forgotten vote, and how the student should see
// it.
table Example | script: Str                                | headline: Str                    | brief: Str          | color: Color {
  calm        | "c5"                                       | "OK: no term has two winners"    | "OK"                | :green
  scare       | "t1 r12 r13 t2 r23 r24 v32 v42 c2 v21 v31" | "Harmless: a stale leader"       | "Harmless scare"    | :magenta
  failure     | forgotten_vote                             | "FAILURE: two winners of term 1" | "FAILURE in term 1" | :red
}

test "a verdict has its own color on the board and on the checker's page" {
  (lesson, example) = each(
    (Lesson.forgotten_vote, Example.calm),
    (Lesson.warm_up, Example.scare),
    (Lesson.forgotten_vote, Example.scare),
    (Lesson.forgotten_vote, Example.failure),
  )
  var student = Student.new(lesson)
  expect student.colors_of(Example.calm.headline) == [Color.green]

  _ = student.play(example.script)
  expect student.colors_of(example.headline) == [example.color]
  expect student.colors_of("Checker")
    == [if example is :calm { Color.usual } else { example.color }]

  _ = student.press("w")
  expect student.colors_of(example.headline) == [example.color]
}

test "a verdict has its own color on either side of a comparison, and in the list of branches" {
  var student = Student.new(:forgotten_vote)
  for example in Example.all {
    _ = student.press(home)
    _ = student.play(example.script)
  }

  (mine, other) = (each(Example.all), each(Example.all))
  student.app.go_to(Int(mine), 0)
  _ = student.press("b{up.repeat(2)}{down.repeat(Int(other))}")
  for example in Example.all {
    sides = [mine, other].count(side => side == example)
    expect student.colors_of(example.headline) == List.filled(sides, example.color)
    expect student.colors_of(example.brief)[0] == example.color
  }
}

test "a stale leader is magenta, and the votes responsible for a failure are red" {
  var scared = Student.new(), broken = Student.new(:forgotten_vote)
  _ = scared.play(Example.scare.script)
  expect scared.colors_of("stale ★") == [Color.magenta]

  _ = broken.play(forgotten_vote)
  expect broken.colors_of("S3!") + broken.colors_of("!v") == List.filled(4, Color.red)
  _ = broken.press("w")
  expect broken.colors_of("← responsible") + broken.colors_of("voted for both")
    == List.filled(3, Color.red)
}
