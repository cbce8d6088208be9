// All of the student's work: a history for each lesson, and which lesson is open.
import ./history { History }
import ./lessons { Lesson }

pub type Notebook { pub lesson: Lesson = :warm_up, histories: List<History> }

pub fn Notebook.new() -> Notebook {
  Notebook { histories: Lesson.all.map(lesson => History.new(lesson.missing)) }
}

pub fn Notebook.history_of(self, lesson: Lesson) -> edit History { @histories[Int(lesson)] }

pub fn Notebook.current(self) -> edit History { @histories[Int(@lesson)] }
