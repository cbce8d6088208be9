// The state of the interface, and what the student can do to it. Nothing here draws or reads keys.
import ./cluster { Move }
import ./history { History }
import ./lessons { Lesson }
import ./notebook { Notebook }
import ./safe_replay { SafeReplay }
import ./server { Name }
import ./wording

// Each page holds what's picked on it, which is gone once it closes. So the list's highlight can't
// be mistaken for the lesson that's open. The board's picks are in App, since they outlast a visit
// to another page.
pub type Page =
  | board
  | branches(compared: Size)  // The current branch is set beside that one.
  | checker
  // No history changes while this is open, so its replay is worked out once, and not for each key.
  | replay(shown: Frozen<SafeReplay>, step: Size)
  | lessons(highlighted: Lesson)
  | help(list_behind: Lesson?)  // It has the list's highlight, if it was opened from there.

// The pages that have a key, which opens and closes them.
pub type PageName = branches | checker | replay | lessons | help

table name_of(page: Page) -> PageName? {
  :board        => none
  :branches(_)  => :branches
  :checker      => :checker
  :replay(_, _) => :replay
  :lessons(_)   => :lessons
  :help(_)      => :help
}

pub data App {
  notebook: Notebook,
  page: Page = :board,
  server: Name = :s1,
  message: Size = 0,  // The selected position among the messages in flight.
  next_hint: Size = 0,
  notice: Text = "",  // This is shown until the next key.
  has_unsaved_moves: Bool = false,
  is_confirming_quit: Bool = false,
}

// A newcomer starts at the list of lessons.
pub fn App.new(saved: Notebook?) -> App {
  notebook = saved else Notebook.new()
  App { notebook, page: if saved is none { :lessons(notebook.lesson) } else { :board } }
}

pub fn App.history(self) -> read History { @notebook.current() }

// The key that opens a page also closes it, just as Esc does.
pub fn App.toggle(edit self, name: PageName) {
  claim self == App { ..old self, page: @page, notice: @notice }
  claim name is :replay or @notice == old @notice
  claim if @page is :replay(shown, _) and SafeReplay.of(@history()) returns fresh {
    shown.value == fresh
  }

  if name_of(@page) == name { return @close_page() }
  match name {
    :branches => @page = :branches(@first_to_compare())
    :checker => @page = :checker
    :replay => @open_replay()
    :lessons => @page = :lessons(@list_highlight() else @notebook.lesson)
    :help => @page = :help(@list_highlight())
  }
}

pub fn App.close_page(edit self) {
  claim self == App { ..old self, page: @page }

  @page = if @page is :help(some(highlighted)) { :lessons(highlighted) } else { :board }
}

// Returns none unless the list of lessons is open, or is behind the help.
fn App.list_highlight(self) -> Lesson? {
  match @page {
    :lessons(highlighted) | :help(some(highlighted)) => highlighted
    else => none
  }
}

// Choosing the lesson that's already open keeps what was picked in it.
pub fn App.choose_lesson(edit self, lesson: Lesson) {
  if lesson != @notebook.lesson { @open_lesson(lesson) }
  @page = :board
}

pub fn App.open_lesson(edit self, lesson: Lesson) {
  @notebook.lesson = lesson
  (@server, @message, @next_hint) = (:s1, 0, 0)
}

pub fn App.show_hint(edit self) {
  hints = lessons.hints(@notebook.lesson)
  @notice = "Hint {@next_hint + 1} of {hints.size}: {hints[@next_hint]}"
  @next_hint = (@next_hint + 1) % hints.size
}

pub fn App.play(edit self, move: Move) {
  // A new move always counts as unsaved, so that quitting asks about it.
  claim @has_unsaved_moves
    == (old @has_unsaved_moves or @history().branches != (old self).history().branches)

  left = @history().branch
  landing = @notebook.play(move) catch reason {
    @notice = wording.refusal(reason)
    return
  }

  if landing is not :retraced { @has_unsaved_moves = true }

  branch = @history().branch
  if landing is :branched {
    @notice = "That starts branch {branch + 1}. Branch {left + 1} is kept as it was."
  } else if branch != left {
    @notice = "You tried that in branch {branch + 1}, so you're back on it."
  }
}

pub fn App.step_back(edit self) {
  if @history().step > 0 { @go_to_step(@history().step - 1) }
}

pub fn App.step_forward(edit self) {
  if @history().step < @history().moves().size { @go_to_step(@history().step + 1) }
}

pub fn App.go_to_step(edit self, step: Size) { @go_to(@history().branch, step) }

// Moves round the branches, and stays at the same step if the new one is long enough.
pub fn App.turn_branch(edit self, by: Int) {
  branch = (@history().branch + by).floor_mod(@history().branches.size)
  @go_to(branch, min(@history().step, @history().branches[branch].size))
}

// Also selects whatever the next move acted on, so that it's easy to treat it differently.
pub fn App.go_to(edit self, branch: Size, step: Size) {
  @notebook.go_to(branch, step)
  if @history().moves().get(step) is some(next) { @select(next) }
}

fn App.select(edit self, move: Move) {
  match move {
    :deliver(at) | :drop(at) | :duplicate(at) => @message = at
    :time_out(name) | :crash(name) | :restart(name) | :give_up(name) => @server = name
  }
}

pub fn App.crash_or_restart(edit self) {
  is_down = @history().now().server(@server).role is :down
  @play(if is_down { :restart(@server) } else { :crash(@server) })
}

// A branch starts beside the one that it left, and the original beside the newest.
fn App.first_to_compare(self) -> Size {
  match @history().origin(@history().branch) {
    some((parent, _)) => parent
    none => @history().branches.size - 1
  }
}

pub fn App.go_to_end_of(edit self, branch: Size) {
  @go_to(branch, @history().branches[branch].size)
  @page = :board
}

pub fn App.go_to_fork_with(edit self, branch: Size) {
  @go_to_step(history.shared_steps(@history().moves(), @history().branches[branch]))
  @page = :board
}

// A replay opens where the safeguard first acts, or else at its end. Only the board can show a
// notice of why there's none.
fn App.open_replay(edit self) {
  @page = :board
  if @notebook.lesson.missing is none {
    @notice = "There's nothing to replay, since this lesson already has every safeguard."
  } else if @history().moves().is_empty() {
    @notice = "There's nothing to replay, since this branch has no moves yet."
  } else {
    replay = SafeReplay.of(@history())
    step = replay.difference_after(0) else replay.steps.size
    @page = :replay(Frozen.of(replay), step)
  }
}

// Makes the replay's moves in the first lesson, up to and including this step.
pub fn App.play_on(edit self, replay: SafeReplay, step: Size) {
  // The student gets the very cluster that the replay showed.
  claim @notebook.lesson is :warm_up
  claim if replay.moves_through(step) returns moves {
    history.outcome(none, @history().past()) == history.outcome(none, moves)
  }

  // It only ever adds, and only to the first lesson.
  spec before = (old @notebook).history_of(:warm_up).branches
  claim history.are_kept(before, @history().branches)
  claim @has_unsaved_moves == (old @has_unsaved_moves or @history().branches != before)
  claim every other: Lesson {
    other is :warm_up or @notebook.history_of(other) == (old @notebook).history_of(other)
  }

  source = "lesson {Int(@notebook.lesson) + 1}, branch {@history().branch + 1}"
  moves = replay.moves_through(step)
  skipped = step - moves.size

  @open_lesson(:warm_up)
  if @notebook.play_from_start(moves) { @has_unsaved_moves = true }
  for move in moves { @select(move) }

  @page = :board
  @notice = "These moves came from {source}, with {skipped.with_noun("step", "steps")} skipped."
}
