import random
import ./lessons { Lesson }
import ./screens { panel_of, prose_of }
import ./scripts { elect }
import ./server { Message }
import ./student { Student, escape }

// In the lesson on the forgotten term, any three servers crash, and then one of them wins this
// term.
fn Student.elect_anyone(edit self, term: Int, edit rng: random.Rng) {
  var numbers = [1, 2, 3, 4, 5]
  rng.shuffle(edit numbers)
  restarts = numbers[..3].map(number => "c{number} u{number}").join(" ")
  timeouts = "t{numbers[0]} ".repeat(term)
  @set_up("{restarts} {timeouts}{elect(numbers[0], numbers[1], numbers[2])}")
}

test "the panel follows the election from calm to a scare, which isn't called a failure" {
  var student = Student.new()
  expect student.press("").contains("Nobody has won yet.")
  expect student.play("t1 r12 r13 v21 v31").contains("S1 won t1 at 5: S1 S2 S3")
  for screen in [student.play("t2 r23 r24 v32 v42"), student.press("w")] {
    expect screen.contains("Harmless: a stale leader") and not screen.contains("FAILURE")
    expect screen.contains("S1 still leads term 1, but S2")
  }

  _ = student.press(escape)
  expect student.play("h21").contains("OK: no term has two winners")
}

test "a leader that wins its term after a later one was won is shown as stale" {
  var student = Student.new()
  screen = student.play("t1 r12 r13 t2 r23 r24 v32 v42 v21 v31")
  expect screen.contains("Harmless: a stale leader") and screen.contains("✓ Lesson won!")
  expect screen.lines().any(row => row.starts_with("│stale ★") and row.count("leader ★") == 1)
  expect student.press("w").contains("S1 still leads term 1, but S2 has won term 2.")
}

test "every stale leader is shown" {
  var student = Student.new()
  screen = student.play("t1 r12 r13 v21 v31 t2 r23 r24 v32 v42 t3 r34 r35 v43 v53")
  expect screen.count("stale ★") == 2 and screen.count("leader ★") == 1
  expect student.press("w")
    .contains("S1 still leads term 1, S2 still leads term 2, but S3 has won term 3.")
}

test "a stale leader is still marked once there's a failure" {
  var student = Student.new(:two_is_enough)
  screen = student.play("t1 t5 r12 v21 r54 v45 t2 r23 v32")
  expect screen.contains("FAILURE") and screen.count("stale ★") == 2
}

test "the panel says that a scare is allowed, however many leaders are stale" {
  var student = Student.new(:two_is_enough)
  screen = student.play("t1 r12 v21 t2 r23 v32 t3 r34 v43 t4 r45 v54")
  expect screen.count("stale ★") == 3 and screen.contains("allowed.")
}

test "a scare isn't explained by a safeguard that has just failed" {
  var student = Student.new(:forgotten_term)
  expect student.play("t1 r12 r13 v21 v31 t2 r23 r24 v32 v42 c3 u3 h13").contains("It follows S1.")
  expect not prose_of(student.press("w")).contains("refuse anything from an earlier term")
}

test "in every lesson, a scare's page says that the voters refuse old terms just when they do" {
  lesson = each(Lesson.all)
  var rng = random.new(1), scares = 0
  for _ in 0..30 {
    // S1 leads term 1. S2 has its votes for term 2 in flight, and may run again before they come.
    var student = Student.new(lesson)
    student.set_up("t1 r12 r13 v21 v31 t2 r23 r24 {["", "t2"][rng.below(2)]} v32 v42")

    student.set_up_at_random(rng.below(12), edit rng)

    state = student.app.history().now()
    :scare(found) = checker.verdict(state) else continue
    do_all_refuse = found.latest.ballots.all(ballot => {
      term = found.latest.term - 1
      heartbeat = Message { kind: :heartbeat, from: :s1, to: ballot.voter, term, sent_at: 0 }
      var voter = copy state.server(ballot.voter)
      voter.receive(heartbeat, 0, lesson.missing) is :refused_old_term
    })

    page = prose_of(student.press("w"))
    expect page.contains("refuse anything from an earlier term") == do_all_refuse
    expect page.contains("a missing safeguard has left") == not do_all_refuse
    scares += 1
  }

  expect scares > 0
}

test "a leader that made itself stale has forgotten its win, and wasn't replaced" {
  var student = Student.new(:forgotten_term)
  board = student.play("t1 t1 {elect(1, 2, 3)} c1 u1 t1 {elect(1, 4, 5)}")
  expect board.contains("step 13 of 13") and board.contains("│stale ★     t1│")
  expect board.contains("allowed.") and board.contains("w says why")
  for screen in [board, student.press("w")] {
    expect screen.contains("Harmless: a stale leader")
    expect screen.contains("S1 has forgotten winning term 2")
    expect not ["successor", "replaced", "but S1 has won", "…"].any(words => screen.contains(words))
  }
}

test "the page tells of a replaced leader before one that has forgotten its win" {
  var student = Student.new(:forgotten_term)
  _ = student.play("t1 t1 t1 {elect(1, 2, 3)} c1 u1 t1 {elect(1, 4, 5)}")
  board = student.play("t4 c2 u2 {elect(4, 2, 5)}")
  expect board.contains("step 21 of 21") and board.count("stale ★") == 2
  expect panel_of(board).contains("S1, S4 still lead earlier terms, but S1 has won term 3.")

  page = prose_of(student.press("w"))
  places = [
    "S4 still leads term 2, but S1 has won term 3.",
    "a missing safeguard has left S1 S2 in an earlier term",
    "S1 has forgotten winning term 3, and now leads term 1.",
  ].map(words => page.find_bytes(words) else panic("it doesn't say {words}"))
  expect places.is_sorted()
}

test "a stale leader is said to be replaced just if another server won the latest term" {
  var rng = random.new(1), mixes = Set<(Bool, Bool)>()
  for _ in 0..60 {
    var student = Student.new(:forgotten_term), terms = [1, 2, 3, 4]
    rng.shuffle(edit terms)
    for term in terms { student.elect_anyone(term, edit rng) }

    state = student.app.history().now()
    :scare(found) = checker.verdict(state) else continue
    winner = found.latest.winner
    (brief, page) = (panel_of(student.press("")), prose_of(student.press("w")))
    has_forgotten = found.stale.has(winner)
    has_replaced = found.stale.any(name => name != winner)
    forgetting = "{winner.label} has forgotten winning term 4"
    expect page.contains(forgetting) == has_forgotten
    expect brief.contains(forgetting) == not has_replaced
    for words in ["replaced", "successor", "but {winner.label} has won term 4"] {
      expect page.contains(words) == has_replaced
    }

    for name in found.stale {
      expect page.contains("{name.label} still leads term {state.server(name).term},")
        == (name != winner)
    }

    // Neither is cut short.
    expect brief.ends_with("allowed. w says why") and page.contains("It will step down.")
    mixes.add((has_forgotten, has_replaced))
  }

  expect mixes == Set.of([(true, false), (false, true), (true, true)])
}
