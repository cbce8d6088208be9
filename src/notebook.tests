import sim
import system { FakeDisk }
import tasks
import ./scripts { chosen_move, played, recorded }

with Fs, Disk, FileInfo, FileControl = FakeDisk.new()

fn with_script(lesson: Lesson, script: Str) -> Notebook {
  var notebook = Notebook { ..Notebook.new(), lesson }
  notebook.histories[Int(lesson)] = recorded(script, lesson.missing)
  notebook
}

type Action = move(u16) | rewind(u8, u8) | open(Lesson)

test "what's saved comes back exactly" (actions: List<Action>) {
  var notebook = Notebook.new()
  for action in actions {
    tried = notebook.current()
    match action {
      :move(choice) => _ = notebook.play(chosen_move(tried.now(), choice))
      :rewind(choice, step) => {
        branch = choice % tried.branches.size
        notebook.go_to(branch, step % (tried.branches[branch].size + 1))
      }
      :open(lesson) => notebook.lesson = lesson
    }
  }

  expect decode(notebook.encode()) == notebook
}

// Moves name messages by position, so this fails if a change to the rules would misread old files.
test "a file from the first version means what it did" {
  notebook = decode(
    `{"lesson":"echo","histories":[{"lesson":"echo","branch":0,"step":10,"branches":[[{"time_out":"s1"},{"deliver":0},{"drop":1},{"duplicate":2},{"deliver":2},{"deliver":2},{"deliver":3},{"crash":"s5"},{"restart":"s5"},{"deliver":1}]]}]}`
  )
  expect notebook == with_script(:echo, "t1 r12 xr14 dv21 v21 v21 h13 c5 u5 r15")
  expect notebook.current().now().wins.size == 1
}

test "a file in which a candidate and a leader give up means what it did" {
  notebook = decode(
    `{"lesson":"two_is_enough","histories":[{"lesson":"two_is_enough","branch":0,"step":6,"branches":[[{"time_out":"s1"},{"time_out":"s5"},{"give_up":"s5"},{"deliver":3},{"deliver":7},{"give_up":"s1"}]]}]}`
  )
  expect notebook == with_script(:two_is_enough, "t1 t5 g5 r15 v51 g1")
}

test "a save keeps what another copy has saved" {
  expect load("work.json") is none
  with_script(:echo, "t1 t2").save("work.json")
  with_script(:late_mail, "c3").save("work.json")
  with_script(:echo, "t1 c1").save("work.json")

  all = load("work.json") else panic("it wasn't saved")
  expect all.current().now() == played("t1 c1", :distinct_voters)
  expect all.current().branches == recorded("t1 c1").branches + recorded("t1 t2").branches
  expect all.history_of(:late_mail).branches == recorded("c3").branches
}

test "a save keeps my lesson and my place, and saving again changes nothing" {
  with_script(:echo, "t1 t2 t3").save("work.json")
  with_script(:late_mail, "c3").save("work.json")
  var mine = with_script(:echo, "t1 t2")
  mine.go_to(0, 1)
  mine.save("work.json")
  first = copy Fs.files["work.json"]

  all = load("work.json") else panic("it wasn't saved")
  expect all.lesson is :echo and all.current().past() == [:time_out(:s1)]
  expect all.current().branches == recorded("t1 t2 t3").branches
  mine.save("work.json")
  expect Fs.files["work.json"] == first
}

test "the last to save sets the place, even in a lesson that it never played" {
  with_script(:echo, "t1 t2").save("work.json")
  with_script(:late_mail, "c3").save("work.json")

  all = load("work.json") else panic("it wasn't saved")
  expect all.history_of(:echo).step == 0 and all.history_of(:echo).moves().size == 2
}

test "two programs that take different copies of a message save one branch" {
  for at in 0..2 {
    var mine = with_script(:echo, "t1 dr12")
    _ = mine.play(:deliver(at))
    mine.save("work.json")
  }

  all = load("work.json") else panic("it wasn't saved")
  expect all.current().branches.size == 1
}

test "a history that couldn't have happened is refused" {
  place = each(
    `"branch":0,"step":0,"branches":[]`,
    `"branch":1,"step":0,"branches":[[]]`,
    `"branch":0,"step":1,"branches":[[]]`,
    `"branch":0,"step":0,"branches":[[],[{"deliver":0}]]`,
    `"branch":0,"step":0,"branches":[[{"crash":"s1"},{"time_out":"s1"}]]`,
  )
  text = `{"lesson":"echo","histories":[{"lesson":"echo",` + place + "}]}"
  expect decode(text) fails :impossible(:echo)
}

test "a lesson can't be there twice" {
  expect decode(Notebook.new().encode().replace("late_mail", "echo")) fails :repeated(:echo)
}

test "a file that isn't ours is neither loaded nor overwritten" {
  text = each("", "shopping list", "\{}", `{"lesson":"echo","histories":[],"newer":1}`)
  Fs.files["work.json"] = copy text.bytes
  expect load("work.json") fails Damage.not_ours(_)
  expect Notebook.new().save("work.json") fails Damage.not_ours(_)
  expect Fs.files["work.json"] == text
}

test "a file that's cut short, or has an impossible move, isn't overwritten" {
  whole = with_script(:echo, "t1 r12").encode()
  text = each(whole.replace("time_out", "restart"), copy whole.first_bytes(whole.size - 1))
  Fs.files["work.json"] = copy text.bytes
  expect Notebook.new().save("work.json") fails Damage.impossible(:echo) | Damage.not_ours(_)
  expect Fs.files["work.json"] == text
}

test "a file that can't be read isn't taken to be missing" {
  io.make_folders("work.json")
  expect load("work.json") fails io.Error { .. }
}

test "on a sound disk, saves of one lesson at the same time all succeed" {
  scripts: List<Text> = ["t1 t2", "t1 c1", "c3"]
  simulate(only: [], () => {
    _ = tasks.map(scripts, script => with_script(:echo, script).save("work.json"))
  })

  all = load("work.json") else panic("it wasn't saved")
  expect all.current().branches.size == 3
  expect scripts.all(script => all.current().branches.has(recorded(script).branches[0]))
}

test "saves at the same time are all kept" {
  lessons: List<Lesson> = [:warm_up, :echo, :late_mail]
  outcomes = simulate(() => {
    tasks.map(lessons, lesson => {
      with_script(lesson, "t1").save("work.json") catch _ { return false }
      true
    })
  })

  all = load("work.json") else Notebook.new()
  for at, lesson in lessons {
    if outcomes[at] { expect all.history_of(lesson).moves() == [:time_out(:s1)] }
  }
}

test "a crash or a failing disk leaves the old work or the new" {
  (earlier, later) = (with_script(:echo, "t1"), with_script(:echo, "t1 r12"))
  earlier.save("work.json")
  is_saved = simulate(() => sim.with_crashes(() => {
    later.save("work.json") catch _ { return false }
    true
  }))

  Disk.restart(Sim.below(9))
  found = load("work.json")
  expect found == later or (found == earlier and not is_saved)
}

test "a lesson keeps its own rules, whether it's new, loaded or absent from the file" {
  lesson = each(Lesson.all)
  loaded = decode(each(Notebook.new().encode(), `{"lesson":"echo","histories":[]}`))
  for notebook in [Notebook.new(), loaded] {
    expect notebook.history_of(lesson).now().missing == lesson.missing
  }
}
