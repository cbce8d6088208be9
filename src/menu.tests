import random
import system { FakeDisk }
import ./student { Student, down, end, escape, home, left, up }

with Fs, Disk, FileInfo, FileControl = FakeDisk.new()

test "each lesson is listed, and its whole story fits" {
  lesson = each(Lesson.all)
  var student = Student.new()
  screen = student.press("l{down.repeat(Int(lesson))}")
  expect screen.contains(lessons.story(lesson).last_bytes(5)) and not screen.contains("…")
  expect screen.contains(lessons.challenge(lesson))
  expect student.press("\r").contains("Lesson {Int(lesson) + 1}: {lesson.title}")
  expect student.app.history().missing == lesson.missing
}

test "each lesson keeps its own history and progress" {
  var student = Student.new(:two_is_enough)
  expect student.play("t1 t5 r12 v21 r54 v45").contains("✓ Lesson won!")
  expect student.press("l{down}\r").contains("step 0 of 0")
  rows = student.press("tl").lines().map(row => "{row}")
  expect rows[3].contains("✓ won") and rows[4].contains("begun") and not rows[5].contains("begun")
  expect student.press("{up}\r").contains("step 6 of 6")
}

test "a lesson is still listed as won after a rewind" {
  var student = Student.new(:two_is_enough)
  _ = student.play("t1 t5 r12 v21 r54 v45")
  expect not student.press(home).contains("✓ Lesson won!")
  expect student.press("l").count("✓ won") == 1
}

test "hints come one at a time and whole, and start again in another lesson" {
  lesson = each(Lesson.all)
  var student = Student.new(lesson)
  for number in [1, 2, 3, 1] {
    screen = student.press("h")
    expect screen.contains("Hint {number} of 3") and not screen.contains("…")
  }

  expect student.press("l{if lesson is :warm_up { down } else { up }}\rh").contains("Hint 1 of 3")
}

test "the first lesson asks for a stale leader, which wins it even if its successor is down" {
  var student = Student.new()
  challenge = copy student.press("").lines()[1]
  expect challenge.contains("Every safeguard is on.") and challenge.contains("a stale leader")
  expect not challenge.contains("at once") and not challenge.contains("…")

  screen = student.play("t1 r12 r13 t2 r23 r24 v32 v42 c2 v21 v31")
  expect screen.contains("step 11 of 11") and screen.contains("✓ Lesson won!")
  expect screen.lines().any(row => row.starts_with("│stale ★     t1││down "))
  expect not screen.contains("leader ★")
}

// In lesson 1, with S5 and the third message picked, and one hint read.
fn in_the_middle_of_things() -> Student {
  var student = Student.new()
  _ = student.press("1t5t{down}{down}h")
  student
}

test "Esc or l leaves the list for my own lesson's board, as it was" {
  var student = in_the_middle_of_things()
  board = student.press("l{down}{each(escape, "l")}")
  expect board.contains("Lesson 1:") and board.contains("step 2 of 2") and board.contains("▶ S5")
  expect student.app.message == 2 and student.press("h").contains("Hint 2 of 3")
  expect student.press("l{down}\r").contains("Lesson 2:")
}

test "Enter on my own lesson keeps my picks, and the list opens there again" {
  var student = in_the_middle_of_things()
  expect student.press("l{down}{up}\r").contains("▶ S5") and student.app.message == 2
  expect student.press("l{down}{escape}l").contains(lessons.challenge(:warm_up))
}

test "a save from the list keeps the lesson that I was in" {
  var student = in_the_middle_of_things()
  _ = student.press("l{down}sq")
  expect student.session.has_quit()

  var later = Student.load("unused.json")
  expect later.press("").contains("Lesson 1:")
}

test "help that was opened from the list closes back to it, with its highlight" {
  var student = Student.of(App.new(none))
  list = student.press("{down}{down}")
  expect list.contains(lessons.challenge(:two_is_enough))
    and student.press("?").contains("Esc back")
  expect student.press(each(escape, "?", "l")) == list
  expect ui.highlighted_text(student.frame()).contains("3  Two is enough")
  expect student.press("\r").contains("Lesson 3:")
}

const highlight_keys: List<Text> = [up, down, home, end, "\x1b[5~", "\x1b[6~"]
const other_keys: List<Text> = ["l", "l", "l", "?", escape, "b", "w", "r", "s", "h", "t", "3", left]

fn is_the_list(screen: Str) -> Bool { screen.contains("Leader Election Stepper") }

test "short of Enter, all is as it would be if I had never moved the list's highlight" {
  lesson = each(Lesson.all)
  var rng = random.new(Int(lesson)), browser = Student.new(lesson), twin = Student.new(lesson)
  var looks = 0
  for _ in 0..100 {
    key = other_keys[rng.below(other_keys.size)]
    (screen, expected) = (browser.press(key), twin.press(key))
    expect is_the_list(screen) == is_the_list(expected)
    if is_the_list(screen) {
      list = browser.press(highlight_keys[rng.below(highlight_keys.size)])
      expect browser.press("?{[escape, "?"][rng.below(2)]}") == list
      looks += 1
    } else {
      expect screen == expected
      expect browser.app.page == twin.app.page or browser.app.page is :help(some(_))
    }

    expect browser.app.notebook.lesson == lesson
    expect App { ..browser.app, page: twin.app.page } == twin.app
  }

  expect looks > 0
}

test "another page that's opened from the list, or from its help, forgets the highlight" {
  var student = Student.new(:forgotten_vote)
  expect student.press("tl{down}?w").contains("The checker at step 1")
  expect student.press(escape).contains("Lesson 4: The forgotten vote")
  expect is_the_list(student.press("?l"))
  expect ui.highlighted_text(student.frame()).contains("4  The forgotten vote")
  expect student.press("{down}r").contains("Lesson 4, branch 1, with the safeguard put back")
  expect student.press(escape).contains("Lesson 4: The forgotten vote")
}
