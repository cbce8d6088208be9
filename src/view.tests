import json
import random
import system { FakeDisk }
import ./cluster { Cluster, Move }
import ./scripts { parse_move }
import ./lessons { Lesson }
import ./student { Student, down, end, escape, home, left, right, up }

with Fs, Disk, FileInfo, FileControl = FakeDisk.new()

test "help fits on the screen, and closes by Esc or its own key" {
  var student = Student.new()
  screen = student.press("?")
  expect screen.contains("crash or restart it") and not screen.contains("…")
  expect screen.contains("r         replay with the safeguard")
    and screen.contains("q         quit")
  expect screen.contains("g         make it give up its term")
    and screen.contains("g   gave up its term")
  expect screen.contains("··· down") and screen.contains("Esc back")
  expect student.press(each(escape, "?")).contains("In flight")
}

test "a terminal that's too small says so, and takes no moves" {
  var student = Student.new()
  student.session.resize(each((79, 24), (80, 23)))
  expect student.press("t").contains("80 by 24")
  student.session.resize((80, 24))
  expect student.press("").contains("step 0 of 0")
}

test "no keys at any size make it panic" (
  lesson: Lesson,
  columns: u8,
  rows: u8,
  choices: List<u8>,
) {
  var student = Student.new(lesson)
  for choice in choices.first_items(60) {
    _ = student.frame()
    events = student.session.active_events().filter(event => event is not :key(:char('q' | 's'), _))
    student.session.send_event(events[choice % events.size])
  }

  student.session.resize((columns, rows))
  _ = student.frame()
}

// Keys that play, rewind, or change the branch, the page or the lesson.
const working_keys: List<Text> = [
  "t",
  "t",
  "\r",
  "\r",
  "\r",
  "x",
  "d",
  "c",
  "g",
  "1",
  "2",
  "3",
  left,
  left,
  left,
  right,
  home,
  end,
  "[",
  "]",
  up,
  down,
  "b",
  "f",
  "w",
  "r",
  "l",
  "h",
  "?",
  escape,
]

fn all_branches(student: Student) -> List<List<List<Move>>> {
  Lesson.all.map(lesson => student.app.notebook.history_of(lesson).branches)
}

test "no key disturbs a branch of any lesson, or adds a move that isn't counted as unsaved" {
  var rng = random.new(each(0..4)), student = Student.new(:echo), forks = 0
  for _ in 0..400 {
    before = all_branches(student)
    student.app.has_unsaved_moves = false
    _ = student.press(working_keys[rng.below(working_keys.size)])
    after = all_branches(student)
    expect student.app.has_unsaved_moves == (after != before)
    for lesson, branches in before {
      expect after[lesson] == branches or lesson == Int(student.app.notebook.lesson)
      for at, moves in branches { expect after[lesson][at].first_items(moves.size) == moves }
      forks += after[lesson].size - branches.size
    }
  }

  expect forks > 0
}

test "only a save stops q from asking about unsaved moves" {
  var student = Student.new()
  _ = student.press("t")
  _ = student.press(each(left, "{left}t", "l{down}\r", "b\r", "bf", "w", "h", "]", "2c\r"))
  expect student.press("q").contains("aren't saved") and not student.session.has_quit()
}

test "the question before quitting takes every key" {
  var student = Student.new()
  expect student.press("tq").contains("aren't saved")
  _ = student.press("tq\rxl{left}{home}")
  expect student.press(escape).contains("step 1 of 1") and not student.session.has_quit()
}

test "g makes no move from any page but the board" {
  var student = Student.new(:echo)
  _ = student.press("t{each("b", "w", "r", "l", "?", "q")}g")
  expect student.app.history().moves() == [:time_out(:s1)]
}

test "branches in which a server gives up are saved, and so is my place" {
  var student = Student.new()
  _ = student.play("t1 t5 r12 v21 r54 v45 c3 g5 r15 v51")
  expect student.press("{left.repeat(3)}1gq").contains("aren't saved")
  _ = student.press("s")
  expect student.session.has_quit()

  var later = Student.load("unused.json")
  expect later.app.notebook == student.app.notebook
  screen = later.press("")
  expect screen.contains("branch 2 of 2 · step 8 of 8") and screen.contains("8. S1 gives up")
  expect later.press("[").contains("8. S5 gives up")
    and later.press(end).contains("S1 won t1 at 10")
}

test "a save that fails says so in a terminal that's too small" {
  var student = Student.new()
  _ = student.press("t")
  student.session.resize((70, 20))
  Fs.free_bytes = 0
  expect student.press("qs").contains("Not saved") and not student.session.has_quit()
}

test "on any page and at any size, a save either happens or says why it didn't" {
  var student = Student.new()
  _ = student.press("t{each("", "b", "w", "l", "?", "l{down}\rtr")}")
  student.session.resize(each((80, 24), (200, 60), (79, 24), (80, 23), (40, 3)))
  is_full = each(true, false)
  if is_full { Fs.free_bytes = 0 }

  screen = student.press(each("s", "qs"))
  expect Fs.files.has("unused.json") == not is_full
  expect screen.contains("Not saved") == is_full
  expect student.session.has_quit() or screen.contains("Saved every") == not is_full
}

test "taking the other copy of a message starts no branch, and leaves nothing to save" {
  key = each("\r", "x", "d")
  (one, other) = each(("", down), (down, ""))
  var student = Student.new(:echo)
  _ = student.press("td{one}{key}s")
  expect student.press("{left}{up}{other}{key}").contains("branch 1 of 1 · step 3 of 3")
  _ = student.press("q")
  expect student.session.has_quit()
}

test "delivering one copy and dropping the other are different moves" {
  var student = Student.new(:echo)
  expect student.press("td\r{left}{down}x").contains("branch 2 of 2 · step 3 of 3")
}

test "messages that were sent at different steps aren't copies" {
  var student = Student.new()
  _ = student.play("t1 r12 r13 v21 v31 t1 h12")
  screen = student.press("{left}{down.repeat(4)}\r")
  expect screen.contains("branch 2 of 2 · step 7 of 7")
  expect screen.contains("S1 → S2  heartbeat t1  sent at 5")
}

test "a file with look-alike branches opens as it was, and either copy stays on my branch" {
  // An earlier version saved these moves, after each copy had been delivered in turn.
  text = `{"lesson":"echo","histories":[{"lesson":"echo","branch":1,"step":3,"branches":[[{"time_out":"s1"},{"duplicate":0},{"deliver":0}],[{"time_out":"s1"},{"duplicate":0},{"deliver":1}]]}]}`
  Fs.files["old.json"] = copy text.bytes
  var student = Student.load("old.json")
  expect student.press("").contains("branch 2 of 2 · step 3 of 3")
  expect student.press("b").contains("2  leaves 1 after step 2")
  expect student.press("b{left}{each("", up)}\r").contains("branch 2 of 2 · step 3 of 3")
  _ = student.press("q")
  expect student.session.has_quit()
}

// Opens a file in which the script is played once every server is in `term`. It's the last of 302
// branches, and the one before it differs by its last move.
fn late_in_a_session(lesson: Lesson, term: Size, script: Str) -> Student {
  opening = "t1 xr12 xr13 xr14 xr15 ".repeat(term - 1) + "t1 r12 r13 r14 r15 xv21 xv31 xv41 xv51"
  var state = Cluster.new(lesson.missing), moves = List<Move>()
  for word in "{opening} {script}".words() {
    move = parse_move(state, word)
    _ = state.apply(move)
    moves.push(move)
  }

  others = List.filled(300, List.filled(1, Move.crash(:s5)))
  branches = others + [moves[..moves.size - 1] + [Move.crash(:s5)], moves]
  Fs.files["late.json"] = concat([
    "\{\"lesson\":\"{lesson.name}\",\"histories\":[\{\"lesson\":\"{lesson.name}\",",
    "\"branch\":301,\"step\":{moves.size},\"branches\":{json.encode(branches)}}]}",
  ])
  Student.load("late.json")
}

// A word, a number that's no larger than `limit`, or one letter and such a number, as in "t12".
fn is_one_word(word: Str, limit: Int) -> Bool {
  if word.bytes.all(byte => byte.is_letter()) {
    return word[1..] == word[1..].lower_ascii() or word == word.upper_ascii()
  }

  digits = if word[0].is_letter() { word[1..] } else { word }
  digits.to_int() is some(number) and number <= limit
}

const separators = ascii_set_where(byte => not byte.is_letter() and not byte.is_digit())

test "however long the numbers are, nothing on a page is cut short or runs together" {
  set_time_limit(120s)
  (lesson, script) = each(
    (Lesson.warm_up, "t1 r12 r13 v21 v31 t2 r23 r24 v32 v42"),
    (Lesson.warm_up, "t1 xr14 xr15 r12 r13 v21 v31 c2 dh13"),
    (Lesson.two_is_enough, "t1 r12 v21 t2 r23 v32 t3 r34 v43 t4 r45 v54 t5 r51 v15"),
    (Lesson.generous_voter, "t1 t5 r12 r13 v21 v31 r52 r53 v25 v35"),
    (Lesson.own_vote, "t1 t5 r12 r13 v21 v31 r54 v45"),
    (Lesson.own_vote, "t1 r12 r13 v21 v31 g1"),
    (Lesson.two_is_enough, "t1 t5 r12 v21 t1 r51 n15 g5"),
    (Lesson.late_mail, "t1 r12 r13 t1 v21 v31 t5 t5 xr53 xr54 r53 r54 v35 v45"),
  )
  var student = late_in_a_session(lesson, each(1, 99, 999, 9999), script)
  limit = max(student.app.history().step, 302)
  for keys in ["", "w", "b", down, "r", end, up] {
    screen = student.press(keys)
    expect not screen.contains("…")
    for word in screen.char_list()
        .map(char => if Int(char) < 128 { "{char}" } else { " " })
        .join("")
        .split_in(separators) {
      expect word.is_empty() or is_one_word(word, limit)
    }
  }
}

test "the example in README.md runs as it's shown" {
  var student = Student.load("example.json")
  steps: List<(Text, List<Text>)> = [
    ("{down.repeat(3)}\r", ["Lesson 4:", "A crash makes a server forget its vote."]),
    ("t5t", ["2. S5 times out, runs for term 1 and asks for votes."]),
    ("\r\r", ["4. S3 gets S1's request for term 1."]),
    ("{down.repeat(6)}\r\r", ["S1 won t1 at 6: S1 S2 S3"]),
    ("3c", ["7. S3 crashes. It forgets that it voted for S1!"]),
    ("c", ["8. S3 restarts as a follower in term 1."]),
    ("{up}{up}\r\r", ["10. S4 gets S5's request for term 1."]),
    (
      "{down.repeat(4)}\r\r",
      [
        "✓ Lesson won!",
        "FAILURE: two winners of term 1",
        "S1 won t1 at 6: S1 S2 S3!",
        "S5 won t1 at 12: S5 S3! S4",
        "S3 voted for both.",
      ],
    ),
    (
      "w",
      [
        "S3 voted for both.",
        "4. S3 gets S1's request for term 1. It enters that term. It votes for S1.",
        "7. S3 crashes. It forgets that it voted for S1!",
        "8. S3 restarts as a follower in term 1.",
        "9. S3 gets S5's request for term 1. It votes for S5.",
      ],
    ),
    (
      "r",
      [
        "The safeguard first acts at step 7.",
        "  6. vote S3→S1 t1: S1 wins            = 6. vote S3→S1 t1: S1 wins",
        "▶ 7. S3 crashes                        ≠ 7. S3 crashes",
        "  8. S3 restarts                       ≠ 8. S3 restarts",
        "  9. request S5→S3 t1                  ≠ 9. request S5→S3 t1: refused",
      ],
    ),
    (end, ["FAILURE: two winners of term 1           OK: no term has two winners"]),
  ]
  for (keys, shown) in steps {
    screen = student.press(keys)
    for words in shown { expect screen.contains(words) }
  }

  _ = student.press("qn")
  expect student.session.has_quit() and Fs.files.is_empty()
}
