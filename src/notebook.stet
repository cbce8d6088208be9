// All of the student's work: a history for each lesson, and which lesson is open. It's saved as
// JSON that has only the moves, which are played again to check them when it's loaded.
import io
import json { Json }
import ./cluster { Move }
import ./history { History, Landing }
import ./lessons { Lesson }

pub type Notebook { pub lesson: Lesson = :warm_up, histories: List<History> }
  // Each lesson has a history, which is played without that lesson's safeguard.
  claim @histories.size == Lesson.all.size
  claim every lesson: Lesson { @histories[Int(lesson)].missing == lesson.missing }

data SavedNotebook { lesson: Lesson, histories: List<SavedHistory> }
data SavedHistory { lesson: Lesson, branch: Size, step: Size, branches: List<List<Move>> }

SavedNotebook is Json { is_saved = true }

pub type Damage = not_ours(json.Error) | repeated(Lesson) | impossible(Lesson)

pub Damage is Shown {
  fn text(self) -> LogLine {
    match self {
      :not_ours(problem) => "it isn't a file of saved histories: {problem}"
      :repeated(lesson) => "it has the lesson {lesson.name} twice"
      :impossible(lesson) => "its history of the lesson {lesson.name} is impossible"
    }
  }
}

// How long a save waits for another copy of the program that's saving the same file.
const save_wait = 5s

pub fn Notebook.new() -> Notebook {
  Notebook { histories: Lesson.all.map(lesson => History.new(lesson.missing)) }
}

pub fn Notebook.history_of(self, lesson: Lesson) -> read History { @histories[Int(lesson)] }

pub fn Notebook.current(self) -> read History { @histories[Int(@lesson)] }

pub fn Notebook.play(edit self, move: Move) -> Landing {
  claim keeps_other_lessons(old self, self)

  @histories[Int(@lesson)].play(move)
}

pub fn Notebook.go_to(edit self, branch: Size, step: Size) {
  claim keeps_other_lessons(old self, self)

  @histories[Int(@lesson)].go_to(branch, step)
}

pub spec fn keeps_other_lessons(before: Notebook, after: Notebook) -> Bool {
  after.lesson == before.lesson and every other: Lesson {
    other == before.lesson or after.history_of(other) == before.history_of(other)
  }
}

// Returns none if there's no such file yet.
pub fn load(path: Path) -> Notebook? {
  bytes = io.read(path) catch io.Error { reason: :missing, .. } { return none }
  decode(bytes)
}

// Keeps any branches that only the file has, as when two copies of the program share it. A file
// that's damaged is left alone.
pub fn Notebook.save(self, path: Path) {
  io.update(path, wait: save_wait, contents => {
    var all = copy self
    if contents is some(bytes) {
      for at, theirs in decode(bytes).histories { all.histories[at].merge(theirs) }
    }

    all.encode().into_bytes()
  })
}

fn Notebook.encode(self) -> Text {
  histories = Lesson.all.map(lesson => {
    tried = @history_of(lesson)
    SavedHistory { lesson, branch: tried.branch, step: tried.step, branches: tried.branches }
  })

  json.encode(SavedNotebook { lesson: @lesson, histories })
}

fn decode(bytes: [u8]) -> Notebook {
  saved = json.decode_saved<SavedNotebook>(bytes) catch problem { fail Damage.not_ours(problem) }
  var notebook = Notebook { ..Notebook.new(), lesson: saved.lesson }, seen = List<Lesson>()
  for entry in saved.histories {
    lesson = entry.lesson
    if seen.has(lesson) { fail Damage.repeated(lesson) }
    seen.push(lesson)

    restored = History.restore(lesson.missing, entry.branches, entry.branch, entry.step)
    notebook.histories[Int(lesson)] = restored else fail Damage.impossible(lesson)
  }

  notebook
}
