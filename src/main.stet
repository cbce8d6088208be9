// stepper [FILE]
//
// Lets a student play the network among five servers that are electing a leader.
import cli
import io
import screen_io { ScreenIo }
import terminal
import extra/term_ui as ui
import ./app { App }
import ./notebook
import ./view

// A save is the only way that a file changes.
claim never uses files except [files.read, notebook.Notebook.save]

// Steps through a leader election, with you as the network.
data Options {
  file: cli.File?,  // where histories are saved, which is otherwise stepper.json
}

Options is cli.Cli { file as "FILE" }

// How long the program has to finish after a signal such as SIGTERM.
const time_to_stop = 5s

// Takes over the terminal, runs the view until it ends, and then puts the terminal back.
fn run_on_screen(edit app: App, file: Path) -> ui.Ending {
  (ending, received) = terminal.full_screen(time_to_stop, screen => with ScreenIo = screen.io() {
    ui.run(
      edit app,
      ui.Options { uses_mouse: false, uses_alt: false },
      (edit draft, edit provider) => with ui.View = edit provider { view.show(edit draft, file) },
    )
  })

  // If a signal stopped the program, it exits by that signal once main has returned.
  if received is some(signal) { Signals.exit_with_signal(signal) }
  ending
}

fn main() -> u8 {
  options = cli.read<Options>("stepper") catch e { return cli.report(e) }
  file: Path = if options.file is some(named) { named.path() } else { "stepper.json" }
  saved = notebook.load(file) catch e { return io.report(1, "stepper: can't load your work: {e}") }

  var app = App.new(saved)
  ending = run_on_screen(edit app, file) catch e {
    return io.report(1, "stepper: can't use the terminal: {e}")
  }

  match ending {
    :quit => 0
    :interrupted => 130  // as a shell reports Ctrl-C
  }
}
