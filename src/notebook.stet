// All of the student's work: a history for each lesson, and which lesson is open. It's saved as
// JSON that has only the moves, which are played again to check them when it's loaded.
import io
import json { Json }
import ./cluster { Move }
import ./history { History, Landing }
import ./lessons { Lesson }

pub type Notebook { pub lesson: Lesson = :warm_up, histories: List<History> }
  // Each lesson has a history, which is played without that lesson's safeguard.
  claim @histories.size == Lesson.all.size
  claim every lesson: Lesson { @histories[Int(lesson)].missing == lesson.missing }

data SavedNotebook { lesson: Lesson, histories: List<SavedHistory> }
data SavedHistory { lesson: Lesson, branch: Size, step: Size, branches: List<List<Move>> }

SavedNotebook is Json { is_saved = true }

pub type Damage = not_ours(json.Error) | repeated(Lesson) | impossible(Lesson)

pub Damage is Shown {
  fn text(self) -> LogLine {
    match self {
      :not_ours(problem) => "it isn't a file of saved histories: {problem}"
      :repeated(lesson) => "it has the lesson {lesson.name} twice"
      :impossible(lesson) => "its history of the lesson {lesson.name} is impossible"
    }
  }
}

// How long a save waits for another copy of the program that's saving the same file.
const save_wait = 5s

pub fn Notebook.new() -> Notebook {
  Notebook { histories: Lesson.all.map(lesson => History.new(lesson.missing)) }
}

pub fn Notebook.history_of(self, lesson: Lesson) -> read History { @histories[Int(lesson)] }

pub fn Notebook.current(self) -> read History { @histories[Int(@lesson)] }

pub fn Notebook.play(edit self, move: Move) -> Landing {
  claim keeps_other_lessons(old self, self)

  @histories[Int(@lesson)].play(move)
}

pub fn Notebook.play_from_start(edit self, moves: [Move]) -> Bool {
  proved require history.is_playable(@lesson.missing, moves)

  claim keeps_other_lessons(old self, self)
  claim result == (@current().branches != (old self).current().branches)
  claim history.outcome(@lesson.missing, @current().past())
    == history.outcome(@lesson.missing, moves)

  @histories[Int(@lesson)].play_from_start(moves)
}

pub fn Notebook.go_to(edit self, branch: Size, step: Size) {
  claim keeps_other_lessons(old self, self)

  @histories[Int(@lesson)].go_to(branch, step)
}

pub spec fn keeps_other_lessons(before: Notebook, after: Notebook) -> Bool {
  after.lesson == before.lesson and every other: Lesson {
    other == before.lesson or after.history_of(other) == before.history_of(other)
  }
}

// Returns none if there's no such file yet.
pub fn load(path: Path) -> Notebook? {
  bytes = io.read(path) catch io.Error { reason: :missing, .. } { return none }
  decode(bytes)
}

// Keeps any branches that only the file has, as when two copies of the program share it. A file
// that's damaged is left alone.
pub fn Notebook.save(self, path: Path) {
  claim never uses files except [io.update]

  io.update(path, wait: save_wait, contents => @saved_over(contents).into_bytes())
}

// What a save writes, given what the file has.
fn Notebook.saved_over(self, contents: [u8]?) -> Text {
  claim if contents is none { succeeds and stores(result, self) }
  claim if contents is some(bytes) {
    if decode(bytes) returns theirs {
      succeeds and any all: Notebook { stores(result, all) and is_merged(all, self, theirs) }
    } else {
      fails
    }
  }

  var all = copy self
  if contents is some(bytes) { all.merge(decode(bytes)) }
  all.encode()
}

fn Notebook.merge(edit self, other: Notebook) {
  claim is_merged(self, old self, other)

  for at, theirs in other.histories { @histories[at].merge(theirs) }
}

spec fn is_merged(all: Notebook, mine: Notebook, theirs: Notebook) -> Bool {
  all.lesson == mine.lesson and every lesson: Lesson {
    history.is_merged(all.history_of(lesson), mine.history_of(lesson), theirs.history_of(lesson))
  }
}

fn Notebook.encode(self) -> Text {
  claim stores(result, self)

  json.encode(@to_saved())
}

fn decode(bytes: [u8]) -> Notebook {
  // What's saved comes back as it was.
  claim every original: Notebook {
    if stores(bytes, original) { succeeds and result == original }
  }

  saved = json.decode_saved<SavedNotebook>(bytes) catch problem { fail Damage.not_ours(problem) }
  from_saved(saved)
}

fn Notebook.to_saved(self) -> SavedNotebook {
  claim is_saved_form(result, self)

  histories = Lesson.all.map(lesson => {
    tried = @history_of(lesson)
    SavedHistory { lesson, branch: tried.branch, step: tried.step, branches: tried.branches }
  })

  SavedNotebook { lesson: @lesson, histories }
}

fn from_saved(saved: SavedNotebook) -> Notebook {
  claim every original: Notebook {
    if is_saved_form(saved, original) { succeeds and result == original }
  }

  // Nothing that a file has is passed over.
  claim if succeeds {
    result.lesson == saved.lesson
      and every entry in saved.histories { is_entry_for(entry, result.history_of(entry.lesson)) }
  }

  var notebook = Notebook { ..Notebook.new(), lesson: saved.lesson }, seen = List<Lesson>()
  for at, entry in saved.histories {
    invariant seen.size == at and every i in 0..at { seen[i] == saved.histories[i].lesson }
    invariant every done in saved.histories[..at] {
      is_entry_for(done, notebook.histories[Int(done.lesson)])
    }

    lesson = entry.lesson
    if seen.has(lesson) { fail Damage.repeated(lesson) }
    seen.push(lesson)

    restored = History.restore(lesson.missing, entry.branches, entry.branch, entry.step)
    notebook.histories[Int(lesson)] = restored else fail Damage.impossible(lesson)
  }

  notebook
}

// These bytes are a file of this notebook.
spec fn stores(bytes: [u8], notebook: Notebook) -> Bool {
  any saved: SavedNotebook { json.spells(bytes, saved) and is_saved_form(saved, notebook) }
}

spec fn is_saved_form(saved: SavedNotebook, notebook: Notebook) -> Bool {
  saved.lesson == notebook.lesson
    and saved.histories.size == notebook.histories.size
    and every at, entry in saved.histories {
      Int(entry.lesson) == at and is_entry_for(entry, notebook.histories[at])
    }
}

spec fn is_entry_for(entry: SavedHistory, tried: History) -> Bool {
  entry.branches == tried.branches and entry.branch == tried.branch and entry.step == tried.step
}
