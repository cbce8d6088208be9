// Types at the interface and reads its screen, with no terminal.
import random
import extra/term_ui as ui
import extra/tui { Color, Frame }
import ./app { App }
import ./cluster { Move }
import ./lessons { Lesson }
import ./notebook { Notebook }
import ./screens { Trace, trace_on }
import ./scripts { parse_move, random_move }
import ./view

pub const escape = "\x1b"
pub const up = "\x1b[A"
pub const down = "\x1b[B"
pub const right = "\x1b[C"
pub const left = "\x1b[D"
pub const home = "\x1b[H"
pub const end = "\x1b[F"

pub type Student { pub app: App, pub session: ui.Session }

pub fn Student.new(lesson: Lesson = :warm_up) -> Student {
  var app = App.new(Notebook.new())
  app.notebook.lesson = lesson
  Student.of(app)
}

pub fn Student.of(take app: App) -> Student { Student { app, session: ui.Session.new((80, 24)) } }

// Starts as the program does, from a file on the test's fake disk.
pub fn Student.load(file: Path) -> Student { Student.of(App.new(notebook.load(file))) }

pub fn Student.frame(edit self) -> Frame {
  edit app = @app
  @session.render((edit provider) => with ui.View = edit provider {
    view.show(edit app, "unused.json")
  })
}

// Returns the screen after these keys.
pub fn Student.press(edit self, keys: Str) -> Text {
  @session.send_keys(keys, uses_alt: false)
  @frame().text()
}

// The color of each piece of the screen that has all of this text in one style, in reading order.
pub fn Student.colors_of(edit self, text: Str) -> List<Color> {
  @frame().runs().join([]).filter(run => run.text.contains(text)).map(run => run.style.color)
}

// Reads the whole of the checker's page, on a tall screen, and goes back to the board.
pub fn Student.read_trace(edit self) -> Trace {
  @session.resize((80, 400))
  page = @press("w")
  _ = @press(escape)
  @session.resize((80, 24))
  trace_on(page)
}

// Plays a script of moves by the keys that a student would use, and returns the screen.
pub fn Student.play(edit self, script: Str) -> Text {
  for word in script.words() { _ = @make(parse_move(@app.history().now(), word)) }
  @press("")
}

// Plays a script with no keys or screens, which is quicker and leaves the selections alone.
pub fn Student.set_up(edit self, script: Str) {
  for word in script.words() { @app.play(parse_move(@app.history().now(), word)) }
}

pub fn Student.set_up_at_random(edit self, moves: Int, edit rng: random.Rng) {
  for _ in 0..moves { @app.play(random_move(@app.history().now(), edit rng)) }
}

pub fn Student.make(edit self, move: Move) -> Text {
  match move {
    :deliver(at) => @press("{@keys_to_select(at)}\r")
    :drop(at) => @press("{@keys_to_select(at)}x")
    :duplicate(at) => @press("{@keys_to_select(at)}d")
    :time_out(name) => @press("{Int(name) + 1}t")
    :crash(name) | :restart(name) => @press("{Int(name) + 1}c")
    :give_up(name) => @press("{Int(name) + 1}g")
  }
}

fn Student.keys_to_select(self, at: Size) -> Text {
  if at < @app.message { up.repeat(@app.message - at) } else { down.repeat(at - @app.message) }
}
