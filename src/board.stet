// The main screen, where the election is played.
import extra/term_ui as ui
import ./app { App }
import ./checker
import ./checker_panel
import ./cluster { Cluster, Event }
import ./history
import ./lessons { Lesson }
import ./server { Message, Name }
import ./styles { run }
import ./timeline
import ./widgets
import ./wording

pub fn show(edit app: App) {
  whole = history.reconstruct(app.history().missing, app.history().moves())
  state = app.history().now()
  verdict = checker.verdict(state)

  heading(app, state)
  ui.row(() => for name in Name.all { server_card(state, name, name == app.server) })
  ui.row(height: :fill, () => {
    messages(edit app, state)
    checker_panel.show(state, verdict)
  })

  timeline.show(app.history(), whole.events, verdict.blamed())
  ui.column(height: :fixed(2), () => narration(app, whole.events))
  widgets.key_row([
    ("↑↓", "message"),
    ("Enter", "deliver"),
    ("x", "drop"),
    ("d", "duplicate"),
    ("1-5", "server"),
    ("t", "timeout"),
    ("c", "crash"),
  ])
  other_keys(app.notebook.lesson)
  handle_keys(edit app)
}

// With the replay, these take exactly 80 columns, and only if "lessons" loses a letter.
fn other_keys(lesson: Lesson) {
  has_replay = lesson.missing is not none
  var keys: List<(Str, Str)> = [("←→", "rewind"), ("b", "branches"), ("w", "why")]
  if has_replay { keys.push(("r", "replay")) }
  keys.extend([
    ("h", "hint"),
    ("l", if has_replay { "lesson" } else { "lessons" }),
    ("s", "save"),
    ("?", "help"),
    ("q", "quit"),
  ])
  widgets.key_row(keys)
}

fn handle_keys(edit app: App) {
  if ui.is_pressed(:enter) { app.play(:deliver(app.message)) }
  if ui.is_pressed(:char('x')) { app.play(:drop(app.message)) }
  if ui.is_pressed(:char('d')) { app.play(:duplicate(app.message)) }
  for name in Name.all {
    if ui.is_pressed(:char(Char(u8('1' + Int(name))))) { app.server = name }
  }

  if ui.is_pressed(:char('t')) { app.play(:time_out(app.server)) }
  if ui.is_pressed(:char('c')) { app.crash_or_restart() }
  if ui.is_pressed(:char('g')) { app.play(:give_up(app.server)) }
  if ui.is_pressed(:char('h')) { app.show_hint() }

  if ui.is_pressed(:left) { app.step_back() }
  if ui.is_pressed(:right) { app.step_forward() }
  if ui.is_pressed(:char('[')) { app.turn_branch(-1) }
  if ui.is_pressed(:char(']')) { app.turn_branch(1) }

  // The list of messages would take these two for itself.
  ui.intercept_keys(event => {
    if app.is_confirming_quit { return false }
    match event {
      :key(:home, :plain) => app.go_to_step(0)
      :key(:end, :plain) => app.go_to_step(app.history().moves().size)
      else => return false
    }

    true
  })
}

fn heading(app: App, state: Cluster) {
  lesson = app.notebook.lesson
  tried = app.history()
  ui.row(gap: 1, () => {
    ui.label("Lesson {Int(lesson) + 1}: {lesson.title}", style: styles.strong, width: :fill)
    ui.label("branch {tried.branch + 1} of {tried.branches.size} ·", style: styles.accent)
    ui.label("step {tried.step} of {tried.moves().size}", style: styles.accent)
  })

  if lesson.is_met_by(state) {
    replay = if lesson.missing is none { "" } else { " r for a safe replay," }
    ui.label(
      "✓ Lesson won! Press w to see why,{replay} or l to choose another.",
      style: styles.good,
    )
  } else {
    ui.label(lessons.challenge(lesson))
  }
}

fn server_card(state: Cluster, name: Name, is_selected: Bool) {
  one = state.server(name)
  is_stale = checker.scare_in(state) is some(scare) and scare.stale.has(name)
  style = if is_stale { styles.stale } else { styles.of_role(one.role) }

  // A longer term has no room beside the role, so it goes in the title.
  is_term_long = one.term >= 1000
  var title = "{if is_selected { "▶ " } else { "" }}{name.label}"
  if is_term_long { title.add(" t{one.term}") }

  border = if is_selected { styles.accent } else { style }
  ui.panel(title, width: :fill, height: :fixed(5), border_style: border, () => {
    role = if is_stale {
      "stale ★"
    } else if one.role is :leader {
      "leader ★"
    } else {
      one.role.name
    }

    ui.row(() => {
      ui.label(role, style: style, width: :fill)
      if not is_term_long { ui.label("t{one.term}", style: styles.strong) }
    })

    match one.voted_for {
      some(chosen) => ui.label("voted for {chosen.label}")
      none => ui.label("no vote", style: styles.muted)
    }

    if not one.tally.is_empty() {
      ui.label("has {wording.names(one.tally.map(ballot => ballot.voter))}", style: style)
    }
  })
}

fn messages(edit app: App, state: Cluster) {
  count = state.in_flight.size
  ui.panel("In flight: {count}", width: :fill, height: :fill, () => {
    if count == 0 {
      ui.text("Nothing. Pick a server with 1-5, and time it out with t.", style: styles.muted)
    }

    app.message =
      ui.list("messages", count, app.message, at => message_row(state, state.in_flight.message(at)))
  })
}

fn message_row(state: Cluster, message: Message) {
  is_blocked = state.server(message.to).role is :down
  ui.styled_text([
    run(" {message.from.label} → {message.to.label}  "),
    run(message.kind.name.pad_end(10), styles.of_kind(message.kind)),
    run("t{message.term} ".pad_end(4)),
    if is_blocked {
      run("{message.to.label} is down", styles.of_role(:down))
    } else {
      run("sent at {message.sent_at}", styles.muted)
    },
  ])
}

fn narration(app: App, events: [Event]) {
  if not app.notice.is_empty() { return ui.text(app.notice, style: styles.notice) }

  step = app.history().step
  if step == 0 {
    return ui.text("Five followers wait in term 0. Nothing happens until you press a key.")
  }

  widgets.retell(step, events)
}
