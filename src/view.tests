import ./lessons { Lesson }
import ./student { Student, escape, home, left }

test "help fits on the screen, and closes by Esc or its own key" {
  var student = Student.new()
  screen = student.press("?")
  expect screen.contains("crash or restart it") and not screen.contains("…")
  expect student.press(each(escape, "?")).contains("In flight")
}

test "a terminal that's too small says so, and takes no moves" {
  var student = Student.new()
  student.session.resize(each((79, 24), (80, 23)))
  expect student.press("t").contains("80 by 24")
  student.session.resize((80, 24))
  expect student.press("").contains("step 0 of 0")
}

test "no keys at any size make it panic" (
  lesson: Lesson,
  columns: u8,
  rows: u8,
  choices: List<u8>,
) {
  var student = Student.new(lesson)
  for choice in choices.first_items(60) {
    _ = student.frame()
    events = student.session.active_events().filter(event => event is not :key(:char('q' | 's'), _))
    student.session.send_event(events[choice % events.size])
  }

  student.session.resize((columns, rows))
  _ = student.frame()
}

test "the question before quitting takes every key" {
  var student = Student.new()
  expect student.press("tq").contains("aren't saved")
  _ = student.press("tq\rxl{left}{home}")
  expect student.press(escape).contains("step 1 of 1") and not student.session.has_quit()
}
