// The page where a lesson is chosen.
import extra/term_ui as ui
import ./app { App }
import ./lessons { Lesson }
import ./styles { run }
import ./widgets

pub fn show(edit app: App, highlighted: Lesson) {
  var lesson = highlighted
  ui.panel("Leader Election Stepper", padding: (1, 0), () => {
    count = Lesson.all.size
    selected = ui.list("lessons", count, Int(highlighted), height: :fixed(count), at => {
      lesson_row(app, Lesson.all[at])
    })

    lesson = Lesson.all[selected]
  })

  app.page = :lessons(lesson)
  ui.panel(lesson.title, height: :fill, gap: 1, padding: (1, 0), () => {
    ui.text(lessons.story(lesson))
    ui.text(lessons.challenge(lesson), style: styles.strong)
  })

  widgets.key_row([("↑↓", "choose"), ("Enter", "play"), ("?", "help"), ("q", "quit")])
  if ui.is_pressed(:enter) { app.choose_lesson(lesson) }
}

fn lesson_row(app: App, lesson: Lesson) {
  tried = app.notebook.history_of(lesson)
  progress = if lesson.is_won_in(tried) {
    run("✓ won", styles.good)
  } else if tried.moves().is_empty() {
    run("")
  } else {
    run("begun", styles.muted)
  }

  removed = if lesson.missing is some(safeguard) {
    "without {lessons.rule(safeguard)}"
  } else {
    "every safeguard on"
  }

  ui.styled_text(
    [
      run(" {Int(lesson) + 1}  {lesson.title.pad_end(26)}"),
      run(removed.pad_end(38), styles.muted),
      progress,
    ],
    wraps: false,
  )
}
