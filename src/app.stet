// The state of the interface, and what the student can do to it. Nothing here draws or reads keys.
import ./cluster { Move }
import ./history { History }
import ./notebook { Notebook }
import ./server { Name }
import ./wording

pub data App {
  notebook: Notebook,
  server: Name = :s1,
  message: Size = 0,  // The selected position among the messages in flight.
  notice: Text = "",  // This is shown until the next key.
}

pub fn App.new() -> App { App { notebook: Notebook.new() } }

pub fn App.history(self) -> read History { @notebook.current() }

pub fn App.play(edit self, move: Move) {
  _ = @notebook.current().play(move) catch reason {
    @notice = wording.refusal(reason)
    return
  }
}

pub fn App.crash_or_restart(edit self) {
  is_down = @history().now().server(@server).role is :down
  @play(if is_down { :restart(@server) } else { :crash(@server) })
}
