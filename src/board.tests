import ./screens { prose_of }
import ./scripts { played }
import ./student { Student, down, end, home, left, right, up }

test "each kind of move has its keys" {
  script = "t2 r21 xr25 dr24 c3 v12 u3 r23 v32"
  var student = Student.new()
  screen = student.play(script)
  expect student.app.history().now() == played(script)
  expect screen.contains("leader ★") and screen.contains("has S2 S1 S3")
  expect screen.contains("In flight: 6") and screen.contains("S2 → S1  heartbeat t1  sent at 9")
  expect screen.contains("9. S2 gets S3's vote for term 1.")
}

test "after the last message in the list is taken, the one above it is selected" {
  var student = Student.new()
  _ = student.play("t1 xr15")
  _ = student.press("xx")
  expect student.app.history().now() == played("t1 xr15 xr14 xr13")
}

test "a move that can't be made is explained until the next key" {
  var student = Student.new()
  expect student.press(each("\r", "x", "d")).contains("Nothing is in flight.")
  expect not student.press("2").contains("Nothing is in flight.")
  expect student.play("t1 c2 r12").contains("S2 is down. To restart it, press 2 and then c.")
  expect student.app.history().step == 2
}

test "a leader of an earlier term is marked as stale" {
  var student = Student.new()
  expect not student.play("t1 r12 r13 v21 v31 t2 r23 r24 v32").contains("stale ★")
  expect student.play("v42").contains("stale ★")
}

test "the arrows, Home and End move through time, and stop at its ends" {
  var student = Student.new()
  _ = student.play("t1 r12 c1")
  expect student.press(right).contains("step 3 of 3")
  expect student.press(left).contains("step 2 of 3")
  expect student.app.history().now() == played("t1 r12")
  expect student.press("{home}{left}").contains("step 0 of 3")
  expect student.press(right).contains("step 1 of 3")
  expect student.press(end).contains("step 3 of 3")
}

test "a rewind selects the message that was taken next, and a different move branches" {
  var student = Student.new()
  _ = student.play("t1 r14 r12")
  screen = student.press("{left}{left}x")
  expect screen.contains("That starts branch 2. Branch 1 is kept as it was.")
  expect student.app.history().now() == played("t1 xr14")

  expect student.press("]").contains("branch 1 of 2 · step 2 of 3")
  expect student.press("{end}[").contains("branch 2 of 2 · step 2 of 2")
  expect student.press("{left}\r").contains("You tried that in branch 1")
}

// The servers, the messages in flight and the checker's panel. The row above has the selection.
fn election_on(screen: Str) -> Text { screen.lines()[3..14].join("\n") }

test "after a rewind, the board shows each moment as it first did" {
  script = "t1 t5 r12 dr13 r13 v21 v31 c3 u3 xr14 r53 r54 v35 v45 t2 h12 c1"
  var student = Student.new(:forgotten_vote)
  var shown: List<Text> = [election_on(student.press(""))]
  for word in script.words() {
    _ = student.play(word)
    shown.push(election_on(student.press(up.repeat(30))))
  }

  for expected in reverse shown {
    expect election_on(student.press(up.repeat(30))) == expected
    _ = student.press(left)
  }
}

test "a message's term stays apart from what follows it" {
  var student = Student.new()
  expect student.press("{"t".repeat(100)}{down.repeat(399)}").contains("t100 sent at 100")
}

// The rows of a server's card, without its borders.
fn card(screen: Str, number: Size) -> Text {
  rows = screen.lines()[3..6].map(row => copy row.split_text("││").list()[number - 1])
  prose_of(rows.join(" "))
}

const split_vote = "t1 t5 r12 v21 r54 v45 c3"

test "a candidate that gives up can settle a split vote" {
  var student = Student.new()
  _ = student.play(split_vote)
  var screen = student.press("5g")
  expect screen.contains("8. S5 gives up term 1. It takes back its vote for itself")
  expect screen.contains(" S5  ──────T1══════════+4════g─│")
  expect card(screen, 5) == "follower t1 no vote" and card(screen, 4) == "follower t1 voted for S5"
  expect screen.contains("In flight: 6")

  screen = student.play("r15 v51")
  expect screen.contains("S1 won t1 at 10: S1 S2 S5") and screen.contains("OK: no term")
}

test "giving up is rewound, retraced and branched from" {
  var student = Student.new()
  _ = student.play("{split_vote} g5 r15 v51")
  screen = student.press("2{left.repeat(3)}")
  expect card(screen, 5) == "candidate t1 voted for S5 has S5 S4" and screen.contains("▶ S5")
  expect student.press("5g").contains("branch 1 of 1 · step 8 of 10")
  expect student.press("{left}1g").contains("branch 2 of 2 · step 8 of 8")

  comparison = student.press("b")
  expect comparison.contains("8. S1 gives up") and comparison.contains("8. S5 gives up")
}

test "votes that arrive after giving up elect nobody" {
  var student = Student.new()
  screen = student.play("t1 r12 r13 g1 v21 v31")
  expect card(screen, 1) == "follower t1 no vote" and screen.contains("Nobody has won yet.")
  expect student.press("1t").contains("S1 times out, runs for term 2")
}

test "g on a follower, or a server that's down, only says why not" {
  var student = Student.new()
  var screen = student.press("g")
  expect screen.contains("S1 is a follower, so it has nothing to give up.")
  expect screen.contains("step 0 of 0")
  _ = student.press("q")
  expect student.session.has_quit()

  student = Student.new()
  screen = student.press("tcg")
  expect screen.contains("S1 is down.") and screen.contains("step 2 of 2")
}

test "a server that gives up keeps a vote that it gave to another" {
  var student = Student.new(:generous_voter)
  screen = student.play("t1 t5 r51 g1")
  expect card(screen, 1) == "follower t1 voted for S5" and screen.contains("Its vote for S5 stays.")
}

test "a stale leader that gives up ends the scare, and keeps its vote" {
  var student = Student.new()
  screen = student.play("t1 r12 r13 v21 v31 t2 r23 r24 v32 v42 g1")
  expect card(screen, 1) == "follower t1 voted for S1" and screen.contains("OK: no term")
  expect screen.contains("11. S1 gives up term 1. It keeps its vote for itself")
  expect student.press("l").count("✓ won") == 1
}

test "g leaves the selected message alone" {
  var student = Student.new()
  _ = student.press("t{down}{down}g\r")
  expect student.app.history().now() == played("t1 g1 r14")
}

test "a leader that hears from a rival of its own term says so, and still leads" {
  var student = Student.new(:two_is_enough)
  screen = student.play("t1 t5 r12 v21 r54 v45 h15")
  expect screen.contains("7. S5 gets S1's heartbeat for term 1. It leads that term too!")
  expect screen.contains("★1━o━│") and screen.count("leader ★") == 2
}

test "far down a long list, a move takes the selected message, and is retraced" {
  var student = Student.new()
  var screen = student.press("t".repeat(130))
  expect screen.contains(" S1  {"T══".repeat(24)}T═│")  // These terms are too long to mark.

  screen = student.press("{down.repeat(511)}d")
  expect screen.contains("You duplicate S1's request for term 128, on its way to S5.")
  expect screen.contains("In flight: 521")
  expect student.press("{down}{down}x")
    .contains("You drop S1's request for term 129, on its way to S2.")
  expect student.press("{left}{left}").contains("In flight: 520")
  expect student.press("d").contains("branch 1 of 1 · step 131 of 132")
  expect student.press("{home}{right.repeat(10)}").contains("T8═T9═T═│T══")
}
