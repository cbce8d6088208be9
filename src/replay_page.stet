// The page that sets the current branch beside its replay with every safeguard: all of their steps,
// and the moment just after the selected one.
import extra/term_ui as ui
import ./app { App }
import ./compare
import ./lessons
import ./safe_replay { SafeReplay, Step }
import ./styles { run }
import ./widgets
import ./wording

pub fn show(edit app: App, replay: Frozen<SafeReplay>, highlighted: Size) {
  heading(app, replay)
  compare.pair(run("  As you played", styles.accent), run("With the safeguard", styles.accent))
  step: Size = 1 + ui.list("replayed steps", replay.steps.size, highlighted - 1, at => {
    step_row(at + 1, replay.steps[at], at + 1 == highlighted)
  })

  app.page = :replay(replay, step)
  ui.separator()
  ui.with_size(height: :fit, (columns, _) => moment(app, replay, step, columns))
  widgets.key_row([
    ("↑↓", "step"),
    ("Home End", "first, last"),
    ("←→", "difference"),
    ("Enter", "play on"),
    ("Esc", "back"),
  ])
  if ui.is_pressed(:enter) { app.play_on(replay, step) }
  if ui.is_pressed(:left) and replay.difference_before(step) is some(earlier) {
    app.page = :replay(replay, earlier)
  }

  if ui.is_pressed(:right) and replay.difference_after(step) is some(later) {
    app.page = :replay(replay, later)
  }
}

fn heading(app: App, replay: SafeReplay) {
  lesson = app.notebook.lesson
  safeguard = lesson.missing else panic("only a lesson that lacks a safeguard is replayed")
  ui.text(
    "Lesson {Int(lesson) + 1}, branch {app.history().branch + 1}, with the safeguard put back: {lessons.rule(safeguard)}",
    style: styles.strong,
  )
  match replay.difference_after(0) {
    some(step) => ui.label("The safeguard first acts at step {step}.")
    none => ui.label("The safeguard changes nothing here.")
  }
}

fn step_row(number: Int, step: Step, is_selected: Bool) {
  safe = if step.safe is some(event) { wording.summary(event) } else { "skipped" }
  compare.contrast(
    "{if is_selected { "▶" } else { " " }} {number}. {wording.summary(step.played)}",
    "{number}. {safe}",
    step.differs(),
  )
}

fn moment(app: App, replay: SafeReplay, step: Size, columns: Size) {
  safe = replay.state_after(step)
  compare.clusters(app.history().state_after(step), safe, columns)

  played = replay.steps[step - 1].played
  told = match replay.steps[step - 1].safe {
    some(event) => wording.narration(event)
    none if played.what is :gave_up => "{played.subject.label} has nothing to give up, since it's a follower in term {safe.server(played.subject).term}, so the step is skipped."
    none => "That message was never sent, so the step is skipped."
  }

  ui.column(height: :fixed(2), () => {
    ui.styled_text([run("Step {step}, with the safeguard: ", styles.strong), run(told)])
  })
}
