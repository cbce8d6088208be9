import ./findings
import ./scripts { forgotten_vote, played, recorded }
import ./student { Student, end }

// Each of these does what the lesson's last hint says.
table solution(lesson: Lesson) -> Str {
  :warm_up        => "t1 r12 r13 v21 v31 t2 r23 r24 v32 v42"
  :generous_voter => "t1 t5 r12 r13 v21 v31 r53 r54 v35 v45"
  :two_is_enough  => "t1 t5 r12 v21 r54 v45"
  :forgotten_vote => forgotten_vote
  :own_vote       => "t1 t5 r12 r13 v21 v31 r54 r51 v45 v15"
  :echo           => "t1 t5 r12 dv21 v21 v21 r54 dv45 v45 v45"
  :clean_slate    => "t1 t5 r12 r13 v21 v31 h13 r53 r54 v35 v45"
  :forgotten_term => "t1 r12 r13 v21 v31 c3 u3 t3 r34 r35 v43 v53"
  :late_mail      => "t1 r12 r13 t1 v21 v31 t5 t5 xr53 xr54 r53 r54 v35 v45"
}

test "each lesson is won by its last hint, and not a move sooner" {
  lesson = each(Lesson.all)
  expect lesson.is_met_by(played(solution(lesson), lesson.missing))
  expect lesson.is_won_in(recorded(solution(lesson), lesson.missing))
  (all_but_last, _) = solution(lesson).cut_last(' ')
  expect not lesson.is_won_in(recorded(all_but_last, lesson.missing))
}

test "each challenge asks for what the checker reports when the lesson is won, in its words" {
  lesson = each(Lesson.all)
  won = findings.headline(checker.verdict(played(solution(lesson), lesson.missing)))
  for finding in ["a stale leader", "two winners"] {
    expect challenge(lesson).contains(finding) == won.text.contains(finding)
  }
}

test "a lesson that lacks a safeguard offers the replay among its keys, and when it's won" {
  lesson = each(Lesson.all)
  var student = Student.new(lesson)
  keys = copy student.press("").lines()[23]
  expect keys.contains("r replay") == (lesson is not :warm_up) and keys.ends_with("q quit")

  screen = student.play(solution(lesson))
  won = screen.lines()[1]
  expect won.starts_with("✓ Lesson won!") and not screen.contains("…")
  expect won.contains("r for a safe replay") == (lesson is not :warm_up)
}

test "each lesson's replay names its safeguard, and shows it stopping the last hint's attack" {
  lesson = each(Lesson.all[1..])
  var student = Student.new(lesson)
  _ = student.play(solution(lesson))
  screen = student.press("r{end}")
  expect screen.contains(rule(lesson.missing else panic("it lacks one")))
  expect screen.contains("The safeguard first acts at step") and not screen.contains("…")
  expect screen.count("FAILURE") == 1 and screen.contains("\nFAILURE")
}

test "each safeguard has one lesson" {
  safeguard = each(Safeguard.all)
  expect Lesson.all.count(lesson => lesson.missing == safeguard) == 1
}

test "a scare wins only the warm-up" {
  lesson = each(Lesson.all)
  expect lesson.is_won_in(recorded(solution(:warm_up), lesson.missing)) == (lesson is :warm_up)
}

test "a lesson stays won after the scare has passed, and from another branch" {
  var tried = recorded("{solution(:warm_up)} h21")
  tried.go_to(0, 0)
  _ = tried.play(:crash(:s1))
  expect not Lesson.warm_up.is_met_by(tried.now()) and Lesson.warm_up.is_won_in(tried)
}

test "giving up is no way round a lesson's safeguard" {
  // Were a leader to take back its vote, this would give any lesson two winners.
  lesson = each(Lesson.all)
  state = played("t1 t5 r12 r13 v21 v31 g1 r51", lesson.missing)
  expect (state.server(:s1).voted_for == :s5) == (lesson is :generous_voter | :own_vote)
}
