import random
import system { FakeDisk }
import extra/tui { Color }
import ./checker
import ./cluster { Cluster }
import ./findings
import ./lessons { Lesson }
import ./screens { prose_of }
import ./scripts { five_long_rows, forgotten_vote, played, recorded }
import ./server { Name }
import ./student { Student, down, end, escape, home, left, right, up }

with Fs, Disk, FileInfo, FileControl = FakeDisk.new()

fn after_playing(lesson: Lesson, script: Str) -> Student {
  var student = Student.new(lesson)
  _ = student.play(script)
  student
}

fn with_a_forgotten_vote() -> Student { after_playing(:forgotten_vote, forgotten_vote) }

fn selected_row(screen: Str) -> Text {
  screen.lines().first_where(row => row.starts_with("▶ ")) else panic("no step is selected")
}

fn selected_step(screen: Str) -> Int {
  selected_row(screen).trim_prefix("▶ ").cut('.').0.to_int() else panic("it has no number")
}

// Goes down the whole list, and returns the steps whose rows have this text.
fn Student.steps_with(edit self, text: Str) -> List<Int> {
  var steps = List<Int>(), screen = @press(home)
  for step in 1..=@app.history().moves().size {
    if selected_step(screen) != step { panic("step {step} isn't selected") }
    if selected_row(screen).contains(text) { steps.push(step) }
    screen = @press(down)
  }

  steps
}

test "the page opens where the safeguard first acts, and shows how it stops the attack" {
  var student = with_a_forgotten_vote()
  var page = prose_of(student.press("r"))
  expect page.contains("saving the vote") and page.contains("The safeguard first acts at step 7")
  expect page.contains("▶ 7. S3 crashes ≠ 7. S3 crashes")
  expect page.contains("S3 down t1, no vote ≠ S3 down t1, for S1")

  expect selected_step(student.press(right)) == 8
  page = prose_of(student.press(right))
  expect page.contains("▶ 9. ")
    and page.contains("refuses, since it has already voted in this term")
  page = prose_of(student.press(right))
  expect page.contains("▶ 11. vote S3→S5 t1 ≠ 11. refusal S3→S5 t1")
  expect page.contains("S5 gets S3's refusal for term 1.")

  page = prose_of(student.press(down))
  expect page.contains("▶ 12. ") and page.contains("The safeguard first acts at step 7")
  expect page.contains("FAILURE: two winners of term 1 OK: no term has two winners")
  expect student.colors_of("FAILURE") + student.colors_of("OK:") == [Color.red, :green]
  expect page.contains("12 in flight, 4 only here ≠ 8 in flight")
  expect page.contains("≠ S5 candidate t1, for S5, has S4 S5")

  expect student.steps_with("≠") == [7, 8, 9, 11, 12]
  expect student.steps_with("=") == [1, 2, 3, 4, 5, 6, 10]
}

test "the keys stop at the ends, and the arrows stay if there's no difference that way" {
  (keys, step) = each(
    (left, 7),
    (up, 6),
    ("{up}{left}", 6),
    ("{home}{up}", 1),
    ("{home}{right}", 7),
    ("{end}{down}{right}", 12),
    ("{end}{left}{left}", 9),
    ("{down.repeat(3)}{left}", 9),
    ("{end}rr", 7),
  )
  var student = with_a_forgotten_vote()
  expect selected_step(student.press("r{keys}")) == step
}

test "rewound steps are replayed too, and looking at them changes nothing" {
  var student = with_a_forgotten_vote()
  board = student.press("r{escape}s{left.repeat(9)}{down}2")
  screen = student.press("r")
  expect selected_step(screen) == 7 and selected_step(student.press(left)) == 7
  expect selected_step(student.press("{end}txdc[]h")) == 12

  expect student.press(each(escape, "r")) == board
    and board.contains("branch 1 of 1 · step 3 of 12")
  _ = student.press("q")
  expect student.session.has_quit()
}

test "a skipped step says so, and that its message was never sent" {
  var student = after_playing(:two_is_enough, "t1 t5 r12 v21 h13 r54 v45")
  page = prose_of(student.press("r{right}"))
  expect page.contains("▶ 5. heartbeat S1→S3 t1 ≠ 5. skipped") and page.contains("never sent")
  expect student.steps_with("≠") == [4, 5, 7] and student.steps_with("skipped") == [5]
  expect prose_of(student.press(end)).contains("Step 7, with the safeguard: S5 gets S4's vote")
}

test "a leader's heartbeat becomes a candidate's request" {
  var student = after_playing(:two_is_enough, "t1 r12 v21 xh12 t1 h12")
  _ = student.press("r")
  expect student.steps_with("≠") == [3, 4, 5, 6] and student.steps_with("skipped") == [4]
  expect prose_of(student.press(end))
    .contains("S2 gets S1's request for term 2. It enters that term. It votes for S1.")
  expect student.press(up).contains("S1 times out, runs for term 2")
}

test "after a skipped step, a server is the same although its votes have other steps" {
  var student = after_playing(:two_is_enough, "t1 r12 v21 xh12 t3 r34")
  page = prose_of(student.press("r{end}"))
  expect page.contains("S3 candidate t1, for S3, has S3 = S3 candidate t1, for S3, has S3")
  expect page.contains("10 in flight, 3 only here ≠ 7 in flight")
  expect student.steps_with("≠") == [3, 4] and student.steps_with("skipped") == [4]
}

test "the same server gives up in the replay, and playing on makes that move too" {
  var student = after_playing(:forgotten_vote, "t1 t5 g1 r51")
  page = prose_of(student.press("r{up}"))
  expect page.contains("The safeguard changes nothing here")
  expect page.contains("▶ 3. S1 gives up = 3. S1 gives up")
  expect page.contains("Step 3, with the safeguard: S1 gives up term 1.")

  board = student.press("{down}\r")
  expect board.contains("Lesson 1:") and board.contains("branch 1 of 1 · step 4 of 4")
  expect student.app.history().now().server(:s1).voted_for == :s5
}

test "a server that's a follower in the replay has nothing to give up" {
  var student = after_playing(:two_is_enough, "t1 t5 r12 v21 t1 r51 n15 g5")
  _ = student.press("r")
  expect student.steps_with("≠") == [4, 5, 6, 7, 8] and student.steps_with("skipped") == [8]
  page = prose_of(student.press(end))
  expect page.contains("▶ 8. S5 gives up ≠ 8. skipped") and not page.contains("never sent")
  expect page.contains(
    "with the safeguard: S5 has nothing to give up, since it's a follower in term 2, so the step is skipped."
  )

  board = student.press("\r")
  expect board.contains("Lesson 1:") and board.contains("branch 1 of 1 · step 7 of 7")
  expect board.contains("with 1 step skipped.")
}

test "an attack may become a harmless scare" {
  var student = after_playing(:forgotten_term, "t1 r12 r13 v21 v31 c3 u3 t3 r34 r35 v43 v53")
  _ = student.press("r")
  expect student.steps_with("≠") == [6, 7, 8, 9, 10, 11, 12]
  page = prose_of(student.press(end))
  expect page.contains("FAILURE: two winners of term 1 Harmless: a stale leader")
  expect page.contains("so it wins term 2.") and student.colors_of("Harmless") == [Color.magenta]

  board = student.press("\r")
  expect board.contains("Lesson 1:") and board.contains("step 12 of 12")
  expect board.contains("✓ Lesson won!") and student.press("l").count("✓ won") == 2
}

test "it says when the safeguard changes nothing, until a later move makes it act" {
  var student = after_playing(:echo, "t1 r12 dv21 v21")
  screen = student.press("r")
  expect screen.contains("The safeguard changes nothing here") and selected_step(screen) == 4
  expect not screen.contains("≠") and selected_step(student.press("{left}{right}")) == 4

  _ = student.press(escape)
  _ = student.play("v21")
  page = prose_of(student.press("r"))
  expect page.contains("The safeguard first acts at step 5") and page.contains("▶ 5. ")
  expect page.contains("ignores it, since it has already counted S2")
}

test "from any page, the board says why there's nothing to replay" {
  (lesson, script, why) = each(
    (Lesson.echo, "", "this branch has no moves"),
    (Lesson.warm_up, "", "already has every safeguard"),
    (Lesson.warm_up, "t1 r12", "already has every safeguard"),
  )
  var student = after_playing(lesson, script)
  screen = student.press("{each("", "b", "w", "l", "?")}r")
  expect screen.contains("In flight") and screen.contains("nothing to replay")
  expect screen.contains(why)
}

test "the other pages lead to the replay and from it, and saving and quitting work there" {
  var student = with_a_forgotten_vote(), other = with_a_forgotten_vote()
  key = each("b", "w", "l", "?")
  expect student.press("r{key}") == other.press(key)
  expect selected_step(student.press("r")) == 7

  expect student.press("q").contains("aren't saved")
  expect selected_step(student.press("{end}{right}\rr{escape}")) == 7
  expect student.press("s").contains("Saved every")
  _ = student.press("rq")
  expect student.session.has_quit()
}

test "another lesson or branch has its own replay" {
  var student = with_a_forgotten_vote()
  _ = student.press("r{end}r{home}")
  _ = student.play("c4")
  screen = student.press("r")
  expect screen.contains("Lesson 4, branch 2") and selected_row(screen).contains("1. S4 crashes")
  expect student.press("l{down}\rtr").contains("recording its own vote")
}

const moving_keys: List<Text> = ["t", "c", "x", "d", "\r", "[", "]", left, right, up, down, home]
const page_keys: List<Text> = ["r", "r", "r", "b", "l", "s", escape]

test "whatever keys I press, an open replay is that of the branch as it is now" {
  lesson = each(Lesson.all[1..])
  var rng = random.new(Int(lesson)), student = Student.new(lesson), looks = 0
  for _ in 0..200 {
    keys = if rng.below(3) == 0 { page_keys } else { moving_keys }
    _ = student.press(keys[rng.below(keys.size)])
    if student.app.page is :replay(shown, _) {
      expect shown.value == SafeReplay.of(student.app.history())
      looks += 1
    }

    // The first lesson has no replay, and playing on leads there.
    if student.app.notebook.lesson is :warm_up { student.app.open_lesson(lesson) }
  }

  expect looks > 0
}

// Whether the page has these two clusters, each on its own side.
fn shows_clusters(screen: Str, mine: Cluster, safe: Cluster) -> Bool {
  page = prose_of(screen)
  headlines = [mine, safe].map(state => findings.headline(checker.verdict(state)).text)
  page.contains(headlines.join(" "))
    and Name.all.all(name => {
      (a, b) =
        (wording.standing(name, mine.server(name)), wording.standing(name, safe.server(name)))
      page.contains("{a} {if a == b { "=" } else { "≠" }} {b} ")
    })
    and screen.lines().any(row => {
      row.starts_with("{mine.in_flight.size} in flight")
        and ["=", "≠"].any(mark => row.contains("{mark} {safe.in_flight.size} in flight"))
    })
}

test "in every lesson, each step shows that moment of my branch beside that of the replay" {
  lesson = each(Lesson.all[1..])
  var rng = random.new(1)
  for _ in 0..3 {
    var student = Student.new(lesson), moments = List<Cluster>()
    student.session.resize((120, 24))
    for _ in 0..40 {
      student.set_up_at_random(1, edit rng)
      moments.push(student.app.history().now())
    }

    replay = SafeReplay.of(student.app.history())
    var screen = student.press("r{home}")
    for at, mine in moments {
      expect shows_clusters(screen, mine, replay.state_after(at + 1))
      expect selected_row(screen).contains("≠") == replay.steps[at].differs()
      screen = student.press(down)
    }
  }
}

test "the selected step stays in view while the servers' rows grow and shrink" {
  var student = Student.new(:late_mail)
  student.set_up(five_long_rows())

  last = student.app.history().step
  _ = student.press("r")
  expect student.steps_with("≠").size == 5
  for (keys, step) in [(home, 1), (end, last), (left, last - 1), (home, 1), (right, last - 4)] {
    screen = student.press(keys)
    expect selected_step(screen) == step and not screen.contains("…")
    expect screen.contains("Esc back") and screen.contains("in flight")
  }
}

const with_a_skip = "t1 t5 r12 v21 h13 r54 v45"

test "Enter plays on in the first lesson, without the skipped step" {
  var student = after_playing(:two_is_enough, with_a_skip)
  board = student.press("r{end}\r")
  expect board.contains("Lesson 1:") and board.contains("branch 1 of 1 · step 6 of 6")
  expect board.contains("from lesson 3, branch 1, with 1 step skipped.")
  expect board.count("│candidate") == 2 and board.contains("In flight: 6")
  expect board.contains("has S1 S2 ") and board.contains("has S5 S4 ")
  expect student.app.history().now() == played("t1 t5 r12 v21 r54 v45")
  expect student.app.history().now().server(:s3).term == 0

  before = student.press("l{down}{down}\r")
  expect before.contains("step 7 of 7") and before.contains("✓ Lesson won!")
}

test "playing on starts a branch beside my own, and follows it the next time" {
  var student = after_playing(:warm_up, "t2")
  _ = student.press("l{down}{down}\r")
  _ = student.play(with_a_skip)
  expect student.press("sr{end}\r").contains("branch 2 of 2 · step 6 of 6")
  expect student.app.history().branches[0] == recorded("t2").moves()
  expect student.press("q").contains("aren't saved")

  board = student.press("{escape}sl{down}{down}\rr\r")
  expect board.contains("branch 2 of 2 · step 4 of 6") and board.contains("0 steps skipped")
  _ = student.press("q")
  expect student.session.has_quit()
}

test "playing on from a skipped step counts it, and names the branch that was replayed" {
  var student = after_playing(:two_is_enough, "c4")
  _ = student.press(home)
  _ = student.play(with_a_skip)
  board = student.press("r{right}\r")
  expect board.contains("step 4 of 4") and board.contains("lesson 3, branch 2, with 1 step skipped")
}

test "playing on with nothing new still leaves earlier moves to be saved" {
  var student = after_playing(:echo, "t1")
  _ = student.press("r\rsl{down.repeat(5)}\rt")
  expect student.press("r{home}\r").contains("branch 1 of 1 · step 1 of 1")
  expect student.press("q").contains("aren't saved")
}

test "in every lesson, playing on is just like making the replay's moves by hand in the first" {
  lesson = each(Lesson.all[1..])
  var rng = random.new(1), student = Student.new()
  for _ in 0..12 {
    // A rewind makes replays that share their start, so the first lesson gets forks to follow.
    student.app.open_lesson(lesson)
    student.app.go_to_step(rng.below(student.app.history().moves().size + 1))
    student.set_up_at_random(1 + rng.below(20), edit rng)

    student.app.has_unsaved_moves = false
    replay = SafeReplay.of(student.app.history())
    step = 1 + rng.below(replay.steps.size)
    var by_hand = Student.of(student.app)
    _ = by_hand.press("l{home}\r{home}")
    for move in replay.moves_through(step) { _ = by_hand.make(move) }

    board = student.press("r{home}{down.repeat(step - 1)}\r")
    skipped = replay.steps[..step].count(it => it.safe is none)
    expect board.contains("with {skipped} step")
    expect student.app.notebook == by_hand.app.notebook
    expect student.app.has_unsaved_moves == by_hand.app.has_unsaved_moves
    expect student.app.history().now() == replay.state_after(step)
    expect board.lines()[..7] == by_hand.press("").lines()[..7]
  }
}
