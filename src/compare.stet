// The page that lists a lesson's branches, and sets one of them beside the current one: how each
// ends, and what each did after they parted.
import extra/term_ui as ui
import extra/tui { Run, Style }
import ./app { App }
import ./checker
import ./cluster { Cluster }
import ./findings
import ./history { History, Reconstruction }
import ./server { Kind, Message, Name, Server }
import ./styles { run }
import ./widgets
import ./wording

const max_listed = 4  // More branches than this scroll.
const scroll_rows = 4
const between_sides = 3  // Columns for = or ≠, and the gaps around it.

pub fn show(edit app: App, highlighted: Size) {
  var compared = highlighted
  count = app.history().branches.size
  ui.panel("Branches: {count}", padding: (1, 0), () => {
    compared = ui.list(
      "branches",
      count,
      highlighted,
      height: :fixed(min(count, max_listed)),
      branch => branch_row(app.history(), branch),
    )
  })

  app.page = :branches(compared)
  if count == 1 {
    ui.text("There's nothing to compare yet. Rewind with ←, and make a different move.")
    ui.spacer()
  } else {
    ui.with_size((columns, _) => side_by_side(app.history(), compared, columns))
  }

  widgets.key_row([
    ("↑↓", "compare with"),
    ("Enter", "go to its end"),
    ("f", "go to the fork"),
    ("←→", "scroll"),
    ("Esc", "back"),
  ])
  if ui.is_pressed(:enter) { app.go_to_end_of(compared) }
  if ui.is_pressed(:char('f')) { app.go_to_fork_with(compared) }
}

fn branch_row(tried: History, branch: Size) {
  moves = tried.branches[branch]
  origin = match tried.origin(branch) {
    some((parent, step)) => "leaves {parent + 1} after step {step}"
    none => "the original"
  }

  ui.styled_text(
    [
      run(if branch == tried.branch { "▶ " } else { "  " }, styles.accent),
      run("{branch + 1}  {origin} ".pad_end(35)),
      run("{moves.size.with_noun("step", "steps")} ".pad_end(14)),
      findings.brief_headline(checker.verdict(history.reconstruct(tried.missing, moves).state)),
    ],
    wraps: false,
  )
}

fn side_by_side(tried: History, other: Size, columns: Size) {
  left = history.reconstruct(tried.missing, tried.moves())
  right = history.reconstruct(tried.missing, tried.branches[other])
  shared = history.shared_steps(tried.moves(), tried.branches[other])

  ui.column(height: :fill, () => {
    pair(
      run("Branch {tried.branch + 1} (yours) ends with", styles.accent),
      run("Branch {other + 1} ends with", styles.accent),
    )
    clusters(left.state, right.state, columns)
    ui.separator()
    if other == tried.branch {
      return ui.label("That's the branch you're on. Pick another with ↑↓.")
    }

    parting = if shared == 0 {
      "They differ from the start:"
    } else {
      "They're the same up to step {shared}, and then:"
    }

    ui.label(parting, style: styles.strong)
    steps = "steps of {other}"

    // Long rows above may leave few steps in view, and scrolling mustn't pass over any.
    (first, end) = ui.visible_items(steps)
    rows = min(scroll_rows, end - first)
    if ui.is_pressed(:left) { ui.scroll_by(steps, -rows) }
    if ui.is_pressed(:right) { ui.scroll_by(steps, rows) }
    ui.scroll_list(
      steps,
      max(left.events.size, right.events.size) - shared,
      takes_focus: false,
      at => {
        pair(step_summary(left, shared + at), step_summary(right, shared + at))
      },
    )
  })
}

// Sets two clusters side by side: their verdicts, their servers and their messages in flight.
pub fn clusters(left: Cluster, right: Cluster, columns: Size) {
  pair(findings.headline(checker.verdict(left)), findings.headline(checker.verdict(right)))
  for name in Name.all {
    server_row(name, left.server(name), right.server(name), room: (columns - between_sides) / 2)
  }

  (a, b) = (left.in_flight.size, right.in_flight.size)
  shared = shared_messages(left, right)
  contrast(traffic_summary(a, shared), traffic_summary(b, shared), a != shared or b != shared)
}

// If either side is too long, the counted votes stay together, on a line of their own.
fn server_row(name: Name, left: Server, right: Server, room: Int) {
  fits = wording.standing(name, left).size <= room and wording.standing(name, right).size <= room
  gap = if fits { " " } else { "\n" }
  contrast(
    wording.standing(name, left, gap),
    wording.standing(name, right, gap),
    not left.is_alike(right),
  )
}

pub fn pair(left: Run, right: Run, between: Str = " ") {
  ui.row(gap: 1, () => {
    ui.text(left.text, style: left.style, width: :fill)
    ui.label(between, style: left.style)
    ui.text(right.text, style: right.style, width: :fill)
  })
}

pub fn contrast(left: Str, right: Str, differs: Bool) {
  style = if differs { Style { color: :yellow } } else { styles.muted }
  pair(run(left, style), run(right, style), if differs { "≠" } else { "=" })
}

// How many messages in flight can be paired with one on the other side, whenever they were sent.
// This runs for each key, and counting 40,000 of them in a Map is too slow for one that's held.
fn shared_messages(left: Cluster, right: Cluster) -> Int {
  (a, b) = (sorted_codes(left), sorted_codes(right))
  var shared = 0, at = 0
  for code in a {
    while at < b.size and b[at] < code { at += 1 }
    if at < b.size and b[at] == code {
      shared += 1
      at += 1
    }
  }

  shared
}

fn sorted_codes(state: Cluster) -> List<Int> {
  var codes = state.in_flight.list().map(message => code_of(message))
  codes.sort_by_int(code => code)
  codes
}

// A number for all that a message says, apart from when it was sent.
fn code_of(message: Message) -> Int {
  servers = Name.all.size
  ((message.term * Kind.all.size + Int(message.kind)) * servers + Int(message.from)) * servers
    + Int(message.to)
}

fn traffic_summary(total: Int, shared: Int) -> Text {
  if total == shared {
    "{total} in flight"
  } else {
    "{total} in flight, {total - shared} only here"
  }
}

fn step_summary(branch: Reconstruction, index: Int) -> Run {
  event = branch.events.get(index) else return run("")
  is_win = event.what is :delivered(_, :won)
  run("{index + 1}. {wording.summary(event)}", if is_win { styles.good } else { styles.plain })
}
