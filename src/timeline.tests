import random
import ./cluster { Cluster, Move }
import ./lessons { Lesson }
import ./scripts { random_move }
import ./student { Student, end, home, left }

test "each lane shows its server's role and what it did" {
  var student = Student.new()
  _ = student.play("t1 r12 r13 v21 v31 c2 xr14 u2 h12 t1 c5")
  screen = student.press("{left}t{left}[{left}")
  for line in [
    "step 0  1  2  3  4  5  6  7  8  9  10◆11",
    " S1  ───T1═══════+2═★1━━━━━━━━━━━━│♥━━━━━",
    " S2  ──────v1──────────▼·····▲──f1│──────",
    " S3  ─────────v1──────────────────│──────",
    " S4  ─────────────────────x───────│──────",
    " S5  ─────────────────────────────│───▼··",
  ] {
    expect screen.contains(line)
  }
}

test "the present is always in view" (now: u8, ahead: u8, spare: u8) {
  (total, room) = (Int(now) + ahead, Int(spare) + 1)
  (first, last) = visible_steps(now, total, room)
  expect 0 <= first <= now <= last <= total and last - first + 1 == min(room, total + 1)
}

test "a long branch scrolls" {
  var student = Student.new()
  expect student.press("c".repeat(123)).contains("115            120      123")
  expect student.press(home).contains("step 0  1  2")
}

test "a fork is still marked once the steps have three digits" {
  var student = Student.new()
  _ = student.press("{"c".repeat(112)}{left.repeat(7)}2t[")
  expect student.press("").contains("105◆")
  expect student.press(end).contains("105◆")
}

// The original branch has `total` steps, and another leaves it after each of `forks`.
fn forked_at(forks: [Size], now: Size, total: Size) -> History {
  moves = List.filled_by(total, at => if at % 2 == 0 { Move.crash(:s1) } else { :restart(:s1) })
  others = forks.map(fork => moves[..fork] + [Move.time_out(:s2)])
  History.restore(none, [moves] + others, 0, now) else panic("its moves are allowed")
}

test "the ruler marks every fork and no other step, and each number is over its own step" {
  total: Size = each(24, 110, 1010, 10_010)
  columns: Size = each(80, 81, 82)
  var rng = random.new(total + columns)
  for back in 0..=16 {
    now: Size = total - back
    forks = List.filled_by(rng.below(6), _ => Size(total - 1 - rng.below(24)))
    (first, last) = visible_steps(now, total, (columns - margin) / step_width)
    var frame = Frame.new((columns, 1))
    draw_ruler(edit frame, forked_at(forks, now, total), first, last)
    ruler = frame.text().trim_end().pad_end(columns).char_list()

    for step in first..=last {
      expect (ruler[column_of(step, first) + 2] == '◆') == forks.any(fork => fork == step)
    }

    // With each ◆ as a space, a column is a byte.
    row = frame.text().replace("◆", " ")
    numbers = row.trim_prefix("step").words().map(word => word.to_int() else panic("{word}"))
    for number in numbers {
      start = (row + " ").replace("\n", " ").find_bytes(" {number} ") else panic("it's in the row")
      expect first <= number <= last
      expect start < column_of(number, first) <= start + "{number}".size
    }

    // A long number can move left, unless there's a fork just before it.
    expect numbers.has(now) or (now >= 100 and forks.any(fork => fork == now - 1))
  }
}

test "a refusal that deposes a leader isn't marked as if it had done nothing" {
  var student = Student.new()
  expect student.play("t1 r12 r13 v21 v31 t2 h12 n21").contains("★1━━━━━━━t2│")
}

test "in every lesson, a mark that means no change is only for a server that didn't change" {
  lesson = each(Lesson.all)
  var rng = random.new(1)
  for _ in 0..100 {
    var state = Cluster.new(lesson.missing)
    for _ in 0..60 {
      event = state.apply(random_move(state, edit rng))
      if mark(event) is "o" | "no" | "x" | "d" | "♥" { expect event.after == event.before }
    }
  }
}

test "the lanes are dimmed for just the steps that have been rewound" {
  now = each(0..=7)
  var student = Student.new()
  _ = student.play("t1 r12 r13 v21 v31 xr14 h12")
  _ = student.press(left.repeat(7 - now))
  for lane in student.frame().runs()[15..20] {
    is_dim = lane.flat_map(run => List.filled(run.text.char_count(), run.style.dim))
    for step in 0..=7 { expect is_dim[column_of(step, 0)] == (step > now) }
  }
}
