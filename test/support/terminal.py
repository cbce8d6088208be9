"""Runs the built program on a terminal of its own, types at it and waits for what it draws."""
import contextlib
import fcntl
import json
import os
import pty
import resource
import select
import struct
import subprocess
import termios
import time

UP, DOWN, RIGHT, LEFT, END, ENTER = "\x1b[A", "\x1b[B", "\x1b[C", "\x1b[D", "\x1b[F", "\r"
LEAVES_FULL_SCREEN = "\x1b[?1049l"
PATIENCE = 30  # Seconds to wait for anything that has no limit of its own.


def history(lesson, *branches):
    """A lesson's part of a saved file, with the student at the end of the first branch."""
    return {"lesson": lesson, "branch": 0, "step": len(branches[0]), "branches": branches}


@contextlib.contextmanager
def opened(*histories, columns=80, rows=24, file="work.json"):
    """Saves these histories, and runs the program until it shows the first one's board.

    If `file` is None, the program isn't given one, and finds stepper.json by itself.
    """
    path = file or "stepper.json"
    with open(path, "w") as saved:
        json.dump({"lesson": histories[0]["lesson"], "histories": histories}, saved)

    keyboard, screen = pty.openpty()
    fcntl.ioctl(screen, termios.TIOCSWINSZ, struct.pack("4H", rows, columns, 0, 0))
    command = [os.environ["PROGRAM"]] + ([file] if file else [])
    program = subprocess.Popen(command, stdin=screen, stdout=screen)
    os.close(screen)
    try:
        terminal = Terminal(program, keyboard, path)
        steps = histories[0]["step"]
        terminal.press("", f"step {steps} of {steps}", "In flight")
        yield terminal
    finally:
        program.kill()
        program.wait()
        os.close(keyboard)


class Terminal:
    def __init__(self, program, keyboard, path):
        self.program, self.keyboard, self.path = program, keyboard, path

    def press(self, keys, *expected, within=PATIENCE):
        """Types these keys, and fails unless each expected text is drawn within that many seconds.

        Only a row that isn't all ASCII is sure to be sent whole, so expect text from one of those.
        """
        start = time.monotonic()
        os.write(self.keyboard, keys.encode())
        output = b""
        while not all(text.encode() in output for text in expected):
            drawn = self._read(until=start + within)
            assert drawn, f"{keys!r} didn't show {expected!r} within {within} s"
            output += drawn
        print(f"{keys!r}: {time.monotonic() - start:.3f} s")

    def hold(self, key, *expected, within=PATIENCE):
        """Presses a key 90 times in 3 seconds. The limit counts from the last press."""
        start = time.monotonic()
        for presses in range(1, 90):
            os.write(self.keyboard, key.encode())
            while self._read(until=start + presses / 30):
                pass
        self.press(key, *expected, within=within)

    def quit(self, keys="q"):
        """Types keys that end the program, and returns all the CPU time that it used."""
        before = cpu_time_of_ended_programs()
        self.press(keys, LEAVES_FULL_SCREEN)
        assert self.program.wait(PATIENCE) == 0
        return cpu_time_of_ended_programs() - before

    def save_and_quit(self):
        """Returns the branches that the file then has, by the name of their lesson."""
        self.press("s", "Saved")
        self.quit()
        with open(self.path) as saved:
            return {one["lesson"]: one["branches"] for one in json.load(saved)["histories"]}

    def _read(self, until):
        """Returns what the program draws next, or nothing if that time comes first."""
        left = until - time.monotonic()
        is_ready = left > 0 and select.select([self.keyboard], [], [], left)[0]
        return os.read(self.keyboard, 65536) if is_ready else b""


def cpu_time_of_ended_programs():
    usage = resource.getrusage(resource.RUSAGE_CHILDREN)
    return usage.ru_utime + usage.ru_stime
