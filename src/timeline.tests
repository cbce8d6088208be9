import ./student { Student, end, home, left }

test "each lane shows its server's role and what it did" {
  var student = Student.new()
  _ = student.play("t1 r12 r13 v21 v31 c2 xr14 u2 h12 t1 c5")
  screen = student.press("{left}t{left}[{left}")
  for line in [
    "step 0  1  2  3  4  5  6  7  8  9  10◆11",
    " S1  ───T1═══════+2═★1━━━━━━━━━━━━│♥━━━━━",
    " S2  ──────v1──────────▼·····▲──f1│──────",
    " S3  ─────────v1──────────────────│──────",
    " S4  ─────────────────────x───────│──────",
    " S5  ─────────────────────────────│───▼··",
  ] {
    expect screen.contains(line)
  }
}

test "the present is always in view" (now: u8, ahead: u8, spare: u8) {
  (total, room) = (Int(now) + ahead, Int(spare) + 1)
  (first, last) = visible_steps(now, total, room)
  expect 0 <= first <= now <= last <= total and last - first + 1 == min(room, total + 1)
}

test "a long branch scrolls" {
  var student = Student.new()
  expect student.press("c".repeat(123)).contains("115            120      123")
  expect student.press(home).contains("step 0  1  2")
}

test "a fork is still marked once the steps have three digits" {
  var student = Student.new()
  _ = student.press("{"c".repeat(112)}{left.repeat(7)}2t[")
  expect student.press("").contains("105◆")
  expect student.press(end).contains("105◆")
}
