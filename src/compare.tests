import random
import ./lessons { Lesson }
import ./scripts { five_long_rows, random_move }
import ./server { Ballot, Role }
import ./student { Student, down, end, escape, home, left, right }

// The same election twice. In branch 2, S3 crashes before the second request reaches it.
fn with_two_branches() -> Student {
  var student = Student.new(:forgotten_vote)
  _ = student.play("t1 t5 r12 r13 v21 v31 r53 r54 v45")
  _ = student.press(left.repeat(3))
  _ = student.play("c3 u3 r53 r54 v35 v45")
  student
}

fn has_row(screen: Str, parts: [Str]) -> Bool {
  screen.lines().any(row => parts.all(part => row.contains(part)))
}

test "a branch is compared with the one that it left" {
  var student = with_two_branches()
  screen = student.press("b")
  expect has_row(screen, ["1  the original", "9 steps", "OK"])
  expect has_row(screen, ["▶ 2  leaves 1 after step 6", "12 steps", "FAILURE"])
  expect has_row(screen, ["Branch 2 (yours)", "Branch 1"])
  expect has_row(screen, ["S2 follower t1, for S1", "= S2 follower t1, for S1"])
  expect has_row(screen, ["S3 follower t1, for S5", "≠ S3 follower t1, for S1"])
  expect has_row(screen, ["12 in flight, 4 only here", "≠ 9 in flight, 1 only here"])
  expect not screen.contains("…") and screen.contains("the same up to step 6")
  expect has_row(screen, ["7. S3 crashes", "7. request S5→S3 t1: refused"])
  expect screen.contains("12. vote S4→S5 t1: S5 wins")
}

test "the same moves in another order end the same way" {
  var student = Student.new()
  _ = student.play("t1 r12 r13")
  _ = student.press("{home}{right}")
  _ = student.play("r13 r12")
  expect not student.press("b").contains("≠")
}

// A slow model, which pairs the messages off one at a time.
fn count_only_in(own: Cluster, other: Cluster) -> Int {
  var unpaired = own.in_flight.list()
  for theirs in other.in_flight.list() {
    if unpaired.find_where(mine => Message { ..mine, sent_at: theirs.sent_at } == theirs)
        is some(at) {
      _ = unpaired.remove(at)
    }
  }

  unpaired.size
}

test "each side counts the messages that only it has, copy for copy, whenever they were sent" {
  var rng = random.new(each(0..200)), left_end = Cluster.new(none)
  for _ in 0..rng.below(30) { _ = left_end.apply(random_move(left_end, edit rng)) }
  var right_end = copy left_end
  for _ in 0..rng.below(20) { _ = left_end.apply(random_move(left_end, edit rng)) }
  for _ in 0..rng.below(20) { _ = right_end.apply(random_move(right_end, edit rng)) }

  shared = shared_messages(left_end, right_end)
  expect left_end.in_flight.size - shared == count_only_in(left_end, right_end)
  expect right_end.in_flight.size - shared == count_only_in(right_end, left_end)
}

test "Enter goes to the other branch, f to the fork, and Esc nowhere" {
  (key, place) = each(
    ("\r", "branch 1 of 2 · step 9 of 9"),
    ("f", "branch 2 of 2 · step 6 of 12"),
    (escape, "branch 2 of 2 · step 12 of 12"),
  )
  var student = with_two_branches()
  expect student.press("b{key}").contains(place)
}

test "a long difference scrolls" {
  var student = with_two_branches()
  expect not student.press("{end}{"1t".repeat(20)}b").contains("32. ")
  expect student.press(right.repeat(6)).contains("32. S1 sends heartbeats")
  expect student.press(left.repeat(6)).contains("7. S3 crashes")
}

test "it says when there's nothing to compare" {
  var first = Student.new(), second = with_two_branches()
  expect first.press("b").contains("nothing to compare yet")
  expect second.press("b{down}").contains("That's the branch you're on.")
}

test "any branch can be compared, and each side has its own verdict" {
  var student = with_two_branches()
  _ = student.press(home)
  _ = student.play("c4")
  screen = student.press("b{down}")
  expect has_row(screen, ["Branch 3 (yours)", "Branch 2"])
  expect screen.lines()
    .any(row => row.cut_text("FAILURE") is (yours, some(_)) and yours.contains("OK:"))
  expect has_row(screen, ["S3 follower t0, no vote", "≠ S3 follower t1, for S5"])
}

// S1 counts S2's vote for term 1 in branch 1, and its vote for term 2 in branch 2.
test "an old vote isn't called equal to a current one" {
  var student = Student.new(:late_mail)
  _ = student.play("t1 r12 t1 r12 v21 xv21")
  _ = student.press("{left}{left}{down.repeat(4)}\r")
  _ = student.play("xv21")
  screen = student.press("b")
  expect has_row(screen, ["Branch 2 (yours)", "Branch 1"])
  expect has_row(screen, ["has S1 S2 ", "≠ S1 candidate t2, for S1, has S1 S2(t1)"])
  expect screen.count("≠") == 1 and screen.count(" = ") == 5 and not screen.contains("…")
}

test "the order in which votes were counted makes no difference" {
  var student = Student.new()
  _ = student.play("t1 r12 r13 v21 v31")
  _ = student.press("{left}{left}")
  _ = student.play("v31 v21")
  screen = student.press("b")
  expect screen.count(" = ") == 6 and not screen.contains("≠")
  expect screen.count("S1 leader t1, for S1, has S1 S2 S3") == 2
}

// Two branches that start with votes for S1 from two terms in flight, and go on at random. Most of
// their few moves deliver those votes, so they often end nearly alike.
fn with_close_branches(lesson: Lesson, edit rng: random.Rng) -> Student {
  var student = Student.new(lesson)
  student.set_up("t1 r12 r13 t1 r12 r13 dv21")

  (fork, length) = (student.app.history().step, 1 + rng.below(3))
  while student.app.history().branches.size == 1 {
    student.app.go_to_step(fork)
    for _ in 0..length {
      state = student.app.history().now()
      votes = List
        .filled_by(state.in_flight.size, at => at)
        .filter(at => state.in_flight.message(at).kind is :vote)
      student.app.play(
        if rng.below(4) > 0 and rng.choice(votes) is some(at) {
          :deliver(at)
        } else {
          random_move(state, edit rng)
        }
      )
    }
  }

  student
}

fn times_counted(one: Server, voter: Name, term: Int) -> Int {
  one.tally.count(ballot => ballot.voter == voter and ballot.term == term)
}

fn stand_alike(a: Server, b: Server) -> Bool {
  (a.role, a.term, a.voted_for) == (b.role, b.term, b.voted_for) and (a.tally + b.tally).all(it => {
    times_counted(a, it.voter, it.term) == times_counted(b, it.voter, it.term)
  })
}

test "a server's row says = just when its role, term, vote and counted votes are the same" {
  lesson = each(Lesson.all)
  var rng = random.new(1)
  for _ in 0..100 {
    var student = with_close_branches(lesson, edit rng)
    screen = student.press("b")
    tried = student.app.history()
    (mine, other) = (tried.now(), history.reconstruct(tried.missing, tried.branches[0]).state)
    for name in Name.all {
      is_alike = stand_alike(mine.server(name), other.server(name))
      expect screen.contains("= {name.label} ") == is_alike
      expect screen.contains("≠ {name.label} ") == not is_alike
    }
  }
}

// One of a few hundred servers, so that two are often alike or nearly so.
fn small_server(edit rng: random.Rng) -> Server {
  var tally = List<Ballot>()
  for _ in 0..rng.below(4) {
    voter = Name.all[rng.below(2)]
    tally.push(Ballot { voter, term: 1 + rng.below(2), cast_at: rng.below(9), counted_at: 9 })
  }

  voted_for = Name.all[..2].get(rng.below(3))
  Server { role: Role.all[rng.below(4)], term: 1 + rng.below(2), voted_for, tally }
}

test "two servers are alike just when their rows have the same words" {
  var rng = random.new(1)
  servers = List.filled_by(300, _ => small_server(edit rng))
  rows = servers.map(one => wording.standing(:s1, one))
  for i, a in servers {
    for k, b in servers {
      expect a.is_alike(b) == (rows[i] == rows[k]) and a.is_alike(b) == stand_alike(a, b)
    }
  }
}

test "one voter's old and current votes are both shown, whichever was counted first" {
  a = Ballot { voter: :s2, term: 1, cast_at: 2, counted_at: 5 }
  b = Ballot { voter: :s2, term: 2, cast_at: 4, counted_at: 6 }
  one = Server { role: :candidate, term: 2, voted_for: :s1, tally: each([a, b], [b, a]) }
  expect wording.standing(:s1, one) == "S1 candidate t2, for S1, has S2(t1) S2"
}

// The last two of five branches end with five long rows, and differ from the start.
fn with_five_long_rows() -> Student {
  var student = Student.new(:late_mail)
  for script in ["c1", "c2", "c3", "c4 u4 {five_long_rows()}", five_long_rows()] {
    student.app.go_to_step(0)
    student.set_up(script)
  }

  student
}

test "when every server's row is long, its votes are whole and scrolling shows every step" {
  var student = with_five_long_rows()
  var screen = student.press("b{down.repeat(3)}")
  for votes in ["S1 S2(t1)", "S2 S3(t2)", "S3 S4(t3)", "S4 S5(t4)", "S1(t5) S5"] {
    expect screen.count("has {votes}") == 2
  }

  var seen = Set<Int>()
  for _ in 0..50 {
    expect not screen.contains("…")
    seen.extend(screen.lines().filter_map(row => row.cut('.').0.to_int()))
    screen = student.press(right)
  }

  expect seen.size == student.app.history().moves().size
}
