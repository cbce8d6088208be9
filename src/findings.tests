import random
import extra/tui { Color }
import ./cluster { Cluster, Win }
import ./lessons { Lesson }
import ./screens { panel_of, prose_of }
import ./scripts { elect, find_message, forgotten_vote, random_move }
import ./server { Name }
import ./student { Student, down, end, escape, home, left, up }

test "a failure names the voter, and a rewind undoes it" {
  var student = Student.new(:forgotten_vote)
  screen = student.play(forgotten_vote)
  expect screen.contains("FAILURE: two winners of term 1") and screen.contains("S3 voted for both.")
  expect screen.contains("S1 won t1 at 6: S1 S2 S3!")
  expect screen.contains("S5 won t1 at 12: S5 S3! S4")
  expect screen.contains("!v1") and screen.contains("!v5") and screen.count("!v") == 2
  expect student.press(left).contains("OK: no term has two winners")
}

test "the trace shows the votes and the crash between them, and Enter goes there" {
  var student = Student.new(:forgotten_vote)
  _ = student.play(forgotten_vote)
  screen = student.press("w")
  expect screen.count("← responsible") == 2
  expect screen.contains("S3's vote in term 1, cast at step 4, counted at 6  ← responsible")
  expect screen.contains("S3's vote in term 1, cast at step 9, counted at 11  ← responsible")
  expect screen.contains("7. S3 crashes. It forgets that it voted for S1!")
  expect student.press("\r").contains("step 9 of 12")
}

test "each other kind of fault has its own explanation" {
  (lesson, script, expected) = each(
    (Lesson.two_is_enough, "t1 t5 r12 v21 r54 v45", "S1 had only 2 votes of 5."),
    (Lesson.echo, "t1 t5 r12 dv21 v21 v21 r54 r53 v45 v35", "S1 counted S2 twice."),
    (
      Lesson.late_mail,
      "t1 r12 r13 t1 v21 v31 t5 t5 xr53 xr54 r53 r54 v35 v45",
      "S1 counted a vote from term 1.",
    ),
  )
  var student = Student.new(lesson)
  expect student.play(script).contains(expected) and student.press("w").contains(expected)
}

test "every vote responsible is marked, for both winners" {
  (lesson, script, first_row, second_row) = each(
    (Lesson.generous_voter, "t1 t5 r12 r13 v21 v31 r52 r53 v25 v35", "S1 S2! S3!", "S5 S2! S3!"),
    (Lesson.echo, "t1 t5 r12 dv21 v21 v21 r54 dv45 v45 v45", "S1 S2! S2!", "S5 S4! S4!"),
    (Lesson.two_is_enough, "t1 t5 r12 v21 r54 v45", "S1! S2!", "S5! S4!"),
  )
  var student = Student.new(lesson)
  screen = student.play(script)
  expect screen.contains(": {first_row} ") and screen.contains(": {second_row} ")
  expect student.press("w").count("← responsible") == 4
}

// Plays at random until a term has two winners, on a screen that has room for every step.
fn broken_at_random(lesson: Lesson, edit rng: random.Rng) -> Student {
  loop {
    var state = Cluster.new(lesson.missing), moves = List<cluster.Move>()
    for _ in 0..60 {
      move = random_move(state, edit rng)
      _ = state.apply(move)
      moves.push(move)
    }

    if checker.verdict(state) is :failure(_) {
      var student = Student.new(lesson)
      student.session.resize((200, 100))
      for move in moves { student.app.play(move) }
      return student
    }
  }
}

// The timeline's flags, as each one's lane and step.
fn flags_on(screen: Str) -> Set<(Name, Int)> {
  var flags = Set<(Name, Int)>()
  for name in Name.all {
    lane = screen.lines().first_where(row => row.starts_with(" {name.label}  ─"))
    for column, char in (lane else panic("it has no lane")).char_list() {
      if char == '!' { flags.add((name, (column - 4) / 3)) }
    }
  }

  flags
}

test "the panel, the timeline and the trace all mark just the votes that the checker blames" {
  lesson = each(Lesson.all[1..])
  var rng = random.new(1)
  for _ in 0..3 {
    var student = broken_at_random(lesson, edit rng)
    verdict = checker.verdict(student.app.history().now())
    :failure(found) = verdict else panic("the election didn't break")
    blamed = verdict.blamed()
    (board, trace) = (student.press(""), student.press("w"))

    expect flags_on(board) == Set.of(blamed.map(it => (it.voter, it.cast_at)))
    for win in found.wins {
      voters = win.ballots.map(it => "{it.voter.label}{if blamed.has(it) { "!" } else { "" }}")
      expect board.contains(
        "{win.winner.label} won t{win.term} at {win.step}: {voters.join(" ")}  "
      )
      for it in win.ballots {
        mark = if blamed.has(it) { "← responsible" } else { "  " }
        expect trace.contains(
          "{it.voter.label}'s vote in term {it.term}, cast at step {it.cast_at}, counted at {it.counted_at}  {mark}"
        )
      }
    }

    expect found.faults().all(fault => trace.contains(fault_summary(fault, found)))
    _ = student.press("\r")
    expect blamed.map(it => it.cast_at).max() == Int(student.app.history().step)
  }
}

test "each fault is retold by the steps that it took, and no others" {
  (lesson, script, steps) = each(
    (Lesson.two_is_enough, "t1 t5 r12 v21 r54 v45", "4 6"),
    (Lesson.echo, "t1 t5 r12 dv21 v21 v21 r54 dv45 v45 v45", "5 6 9 10"),
    (Lesson.late_mail, "t1 r12 r13 t1 v21 v31 t5 t5 xr53 xr54 r53 r54 v35 v45", "2 5 3 6"),
    (Lesson.forgotten_vote, forgotten_vote, "4 7 8 9"),
    // S3 votes for the second winner before it votes for the first.
    (Lesson.generous_voter, "t1 t5 r53 dr13 r13 r12 v21 v31 r54 v35 v45", "3 5"),
  )
  var student = Student.new(lesson)
  student.session.resize((200, 100))
  _ = student.play(script)
  expect steps_retold(student.press("w")).map(step => "{step}").join(" ") == steps
}

fn steps_retold(screen: Str) -> List<Int> {
  screen.lines().filter_map(row => row.trim_prefix("│ ").cut('.').0.to_int())
}

// The number that follows these words, in each row that has them.
fn numbers_after(words: Str, rows: [Str]) -> List<Int> {
  rows.filter_map(row => (try row.cut_text(words).1).cut(',').0.to_int())
}

// The steps that the checker's page names: those of its wins, those at which the votes that it
// blames were cast, and those that it retells.
data Trace { wins: List<Int>, blamed: List<Int>, retold: List<Int> }

// Reads the whole of the checker's page, on a tall screen, and goes back to the board.
fn Student.read_trace(edit self) -> Trace {
  @session.resize((80, 400))
  screen = @press("w")
  _ = @press(escape)
  @session.resize((80, 24))

  rows = screen.lines()
  blamed = numbers_after("cast at step ", rows.filter(row => row.contains("← responsible")))
  Trace {
    wins: numbers_after("at step ", rows.filter(row => row.contains(", with:"))),
    blamed: blamed.sorted(),
    retold: steps_retold(screen),
  }
}

fn flagged_steps(screen: Str) -> List<Int> { flags_on(screen).keys().map(flag => flag.1).sorted() }

test "every win of the broken term is traced, with each voter that backed both winners" {
  var student = Student.new(:forgotten_term)
  _ = student.play("t1 {elect(1, 2, 3)} c1 u1 t1 {elect(1, 4, 5)}")
  board = student.play("c2 u2 c4 u4 c5 u5 t2 {elect(2, 4, 5)}")
  expect board.contains("step 23 of 23") and board.contains("FAILURE: two winners of term 1")
  expect flagged_steps(board) == [2, 9, 10, 19, 20, 21]
  expect student.read_trace() == Trace {
    wins: [5, 12, 23],
    blamed: [2, 9, 10, 19, 20, 21],
    retold: [2, 13, 14, 19, 9, 15, 16, 20, 10, 17, 18, 21],
  }

  expect student.press("w\r").contains("step 21 of 23")
}

// Holds one election after another, each among three servers that may crash and restart first.
// Random moves seldom get a term more than two wins, and these often do.
fn after_many_elections(lesson: Lesson, edit rng: random.Rng) -> Student {
  var student = Student.new(lesson)
  edit app = student.app
  for name in Name.all { app.play(:time_out(name)) }
  for _ in 0..2 + rng.below(7) {
    var names = copy Name.all[..]
    rng.shuffle(edit names)
    for name in names[..3] {
      if lesson is not :generous_voter and rng.below(8) > 0 {
        app.play(:crash(name))
        app.play(:restart(name))
      }
    }

    candidate = names[0]
    if app.history().now().server(candidate).role is :follower { app.play(:time_out(candidate)) }
    for voter in names[1..3] {
      request = find_message(app.history().now(), "R{Int(candidate) + 1}{Int(voter) + 1}")
      app.play(:deliver(request else continue))
      app.play(:deliver(app.history().now().in_flight.size - 1))
    }
  }

  student
}

// The wins of the term that was the first to have two winners.
fn wins_of_broken_term(wins: [Win]) -> List<Win> {
  for at, win in wins {
    if wins[..at].any(other => other.term == win.term and other.winner != win.winner) {
      return wins.filter(other => other.term == win.term)
    }
  }

  []
}

// The steps at which the votes in these wins were cast, if their voters backed different winners.
fn steps_of_double_votes(wins: [Win]) -> List<Int> {
  votes = wins.flat_map(win => win.ballots.map(it => (it.voter, win.winner, it.cast_at)))
  votes
    .filter(vote => votes.any(other => other.0 == vote.0 and other.1 != vote.1))
    .map(vote => vote.2)
    .sorted()
}

test "however often a term is won, each win is listed and just its double votes are blamed" {
  lesson = each(Lesson.generous_voter, Lesson.forgotten_term)
  var rng = random.new(1), most_wins = 0
  for _ in 0..40 {
    var student = after_many_elections(lesson, edit rng)
    wins = wins_of_broken_term(student.app.history().now().wins)
    if wins.is_empty() { continue }

    blamed = steps_of_double_votes(wins)
    shown = student.read_trace()
    expect shown.wins == wins.map(win => win.step) and shown.blamed == blamed
    expect blamed.all(step => shown.retold.has(step))

    student.session.resize((400, 24 + rng.below(4)))
    board = student.press("")
    expect flagged_steps(board) == blamed

    left_out = wins.count(win => not board.contains("won t{win.term} at {win.step}:"))
    expect board.contains(" {left_out} more win") == (left_out > 0)
    _ = student.press("w\r")
    expect blamed.last() == Int(student.app.history().step)
    most_wins = max(most_wins, wins.size)
  }

  expect most_wins >= 5
}

test "the panel lists the wins that it has room for, rivals first, and counts the rest" {
  var student = Student.new(:forgotten_term)
  _ = student.play("t1 {elect(1, 2, 3)} c1 u1 t1 {elect(1, 4, 5)}")
  small = student.play("c2 u2 c4 u4 c5 u5 t2 {elect(2, 4, 5)}")
  expect small.contains("S1 won t1 at 5: S1 S2! S3 ") and small.contains("at 23: S2! S4! S5!")
  expect small.contains("1 more win: w traces the votes") and not small.contains("…")

  student.session.resize((80, 25))
  tall = student.press("")
  expect tall.lines()[10].contains("S1 won t1 at 12: S1 S4! S5!") and not tall.contains("more win")
}

test "a trace that's longer than the screen scrolls, a row at a time, to its end" {
  var student = Student.new(:forgotten_term)
  _ = student.play("t1 {elect(1, 2, 3)} c1 u1 t1 {elect(1, 4, 5)}")
  _ = student.play("c2 u2 c4 u4 c5 u5 t2 {elect(2, 4, 5)}")
  top = student.press("w")
  expect prose_of(student.press(down.repeat(3)).lines()[1]).starts_with("S1's vote in term 1")
  expect student.press(end).contains("21. S5 gets S2's request") and student.press(home) == top
}

test "backing one server twice is innocent" {
  var student = Student.new(:forgotten_term)
  expect student.play("t1 {elect(1, 2, 3)} c1 u1 t1 {elect(1, 2, 3)}").contains("OK: no term")
  expect flagged_steps(student.play("c3 u3 t3 {elect(3, 4, 5)}")) == [3, 10, 15]
  expect student.read_trace()
    == Trace { wins: [5, 12, 19], blamed: [3, 10, 15], retold: [3, 10, 13, 14, 15] }
}

test "a third winner is counted wherever the headline is, and traced" {
  var student = Student.new(:generous_voter)
  board = student.play("t1 t4 t5 {elect(1, 2, 3)} {elect(4, 2, 3)} {elect(5, 2, 3)}")
  three = "FAILURE: three winners of term 1"
  expect board.contains("step 15 of 15") and board.contains(three) and board.contains("1 more win")
  expect board.contains("S2 voted for S1, S4 and S5.")
  expect flagged_steps(board) == [4, 5, 8, 9, 12, 13]
  for keys in ["w", "r{end}"] { expect student.press(keys).contains(three) }

  whole = student.read_trace()
  expect whole.wins == [7, 11, 15] and whole.blamed == [4, 5, 8, 9, 12, 13]

  rewound = student.press("w\r")
  expect rewound.contains("step 13 of 15") and rewound.contains("FAILURE: two winners of term 1")
  earlier = student.read_trace()
  expect earlier.wins == [7, 11] and earlier.blamed == [4, 5, 8, 9]

  _ = student.press(end)
  later = student.play("t2 {elect(2, 3, 4)}")
  expect later.contains("so it wins term 2") and later.contains(three)
  expect student.read_trace() == whole
}

test "on every page, a failure's words count its different winners" {
  lesson = each(Lesson.generous_voter, Lesson.forgotten_term)
  var rng = random.new(2), counts = Set<Int>()
  for _ in 0..100 {
    var student = after_many_elections(lesson, edit rng)
    wins = wins_of_broken_term(student.app.history().now().wins)
    if wins.is_empty() { continue }

    // A second branch gives the comparison something to show.
    student.app.go_to(0, 0)
    student.app.play(:crash(:s1))
    student.app.go_to(0, student.app.history().branches[0].size)

    count = Name.all.count(name => wins.any(win => win.winner == name))
    expected =
      "FAILURE: {["two", "three", "four", "five"][count - 2]} winners of term {wins[0].term}"
    for keys in ["", "w", "b", "r{end}"] {
      screen = student.press(keys)
      expect screen.contains(expected) and not screen.contains("…")
      expect count == 2 or not screen.contains("both")
    }

    counts.add(count)
  }

  expect counts == Set.of([2, 3, 4, 5])
}

test "after a rewind, the trace is of that moment and not of the branch's end" {
  var student = Student.new(:forgotten_vote)
  _ = student.play(forgotten_vote)
  screen = student.press("{left}w")
  expect screen.contains("The checker at step 11")
    and screen.contains("OK: no term has two winners")
}

test "a failure names its own term, and flags a vote at either end of the timeline" {
  var student = Student.new(:two_is_enough)
  screen = student.play("t1 t5 t1 t5 xr12 xr54 r12 v21 r54 v45")
  expect screen.contains("FAILURE: two winners of term 2")
  expect flags_on(screen) == Set.of([(Name.s1, 3), (:s5, 4), (:s2, 7), (:s4, 9)])

  // The timeline has room for 25 steps, so it now starts at step 3.
  expect student.press("3{"c".repeat(17)}").contains(" S1 !T2")
}

// A way to reach each verdict in the lesson on the forgotten vote, and how the student should see
// it.
table Example | script: Str                                | headline: Str                    | brief: Str          | color: Color {
  calm        | "c5"                                       | "OK: no term has two winners"    | "OK"                | :green
  scare       | "t1 r12 r13 t2 r23 r24 v32 v42 c2 v21 v31" | "Harmless: a stale leader"       | "Harmless scare"    | :magenta
  failure     | forgotten_vote                             | "FAILURE: two winners of term 1" | "FAILURE in term 1" | :red
}

test "a verdict has its own color on the board and on the checker's page" {
  (lesson, example) = each(
    (Lesson.forgotten_vote, Example.calm),
    (Lesson.warm_up, Example.scare),
    (Lesson.forgotten_vote, Example.scare),
    (Lesson.forgotten_vote, Example.failure),
  )
  var student = Student.new(lesson)
  expect student.colors_of(Example.calm.headline) == [Color.green]

  _ = student.play(example.script)
  expect student.colors_of(example.headline) == [example.color]
  expect student.colors_of("Checker")
    == [if example is :calm { Color.usual } else { example.color }]

  _ = student.press("w")
  expect student.colors_of(example.headline) == [example.color]
}

test "a verdict has its own color on either side of a comparison, and in the list of branches" {
  var student = Student.new(:forgotten_vote)
  for example in Example.all {
    _ = student.press(home)
    _ = student.play(example.script)
  }

  (mine, other) = (each(Example.all), each(Example.all))
  student.app.go_to(Int(mine), 0)
  _ = student.press("b{up.repeat(2)}{down.repeat(Int(other))}")
  for example in Example.all {
    sides = [mine, other].count(side => side == example)
    expect student.colors_of(example.headline) == List.filled(sides, example.color)
    expect student.colors_of(example.brief)[0] == example.color
  }
}

test "a stale leader is magenta, and the votes responsible for a failure are red" {
  var scared = Student.new(), broken = Student.new(:forgotten_vote)
  _ = scared.play(Example.scare.script)
  expect scared.colors_of("stale ★") == [Color.magenta]

  _ = broken.play(forgotten_vote)
  expect broken.colors_of("S3!") + broken.colors_of("!v") == List.filled(4, Color.red)
  _ = broken.press("w")
  expect broken.colors_of("← responsible") + broken.colors_of("voted for both")
    == List.filled(3, Color.red)
}

test "when all five servers win one term, every vote is responsible" {
  var student = Student.new(:generous_voter)
  _ = student.play("t1 t2 t3 t4 t5 {elect(1, 2, 3)} {elect(2, 3, 4)} {elect(3, 4, 5)}")
  board = student.play("{elect(4, 5, 1)} {elect(5, 1, 2)}")
  expect board.contains("step 25 of 25")
  expect panel_of(board)
    == [
      "FAILURE: five winners of term 1",
      "S1 won t1 at 9: S1! S2! S3!",
      "S2 won t1 at 13: S2! S3! S4!",
      "S1 voted for S1, S4 and S5.",
      "3 more wins: w traces the votes",
    ].join(" ")
  expect student.read_trace().blamed == [1, 2, 3, 4, 5, 6, 7, 10, 11, 14, 15, 18, 19, 22, 23]

  rewound = student.press("w\r")
  expect rewound.contains("step 23 of 25") and rewound.contains("four winners")
}

test "while all is calm, the panel lists just the last four wins" {
  var student = Student.new(:two_is_enough)
  board = student.play("t1 R12 v21 t2 R23 v32 t3 R34 v43 t4 R45 v54 t5 R51 v15 h52 h53 h54")
  expect board.contains("step 18 of 18")
  expect panel_of(board)
    == [
      "OK: no term has two winners",
      "S2 won t2 at 6: S2 S3",
      "S3 won t3 at 9: S3 S4",
      "S4 won t4 at 12: S4 S5",
      "S5 won t5 at 15: S5 S1",
    ].join(" ")
}
