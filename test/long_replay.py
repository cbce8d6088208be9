#!/usr/bin/env python3
"""Replays branches of 10,000 steps in the built program, and plays on. No key may take a second."""
import fcntl
import json
import os
import pty
import select
import struct
import subprocess
import termios
import time

END = "\x1b[F"


def run(histories, steps):
    """Opens the first of these histories, presses each key, saves, and returns lesson 1's branches."""
    with open("replay.json", "w") as file:
        json.dump({"lesson": histories[0]["lesson"], "histories": histories}, file)

    keyboard, terminal = pty.openpty()
    fcntl.ioctl(terminal, termios.TIOCSWINSZ, struct.pack("4H", 24, 80, 0, 0))
    program = subprocess.Popen([os.environ["PROGRAM"], "replay.json"], stdin=terminal, stdout=terminal)
    os.close(terminal)

    # Only a row that isn't all ASCII is sure to be sent whole, so expect text from one of those.
    def press(keys, *expected):
        start = time.monotonic()
        os.write(keyboard, keys.encode())
        output = b""
        while not all(text.encode() in output for text in expected):
            assert select.select([keyboard], [], [], 30)[0], f"{keys!r} didn't show {expected!r}"
            output += os.read(keyboard, 65536)
        return time.monotonic() - start

    try:
        press("", "In flight")
        for key, *expected in steps:
            seconds = press(key, *expected)
            print(f"{key!r}: {seconds:.3f} s")
            assert seconds < 1
        press("s", "Saved")
        press("q", "\x1b[?1049l")
        assert program.wait(30) == 0
    finally:
        program.kill()
        os.close(keyboard)

    with open("replay.json") as file:
        return json.load(file)["histories"][0]["branches"]


def history(lesson, branches):
    return {"lesson": lesson, "branch": 0, "step": len(branches[0]), "branches": branches}


# S2 times out 5,000 times, and then the newest message is dropped 5,000 times.
moves = [{"time_out": "s2"}] * 5000 + [{"drop": 19_999 - done} for done in range(5000)]
assert [moves] == run(
    [history("own_vote", [moves])],
    [
        ("r", "▶ 1. "),
        (END, "▶ 10000. "),
        ("\r", "branch 1 of 1", "step 10000 of 10000", "In flight: 15000"),
    ],
)

# Playing on has to change branch 300 times, since each in turn leaves the moves a little later.
stairs = [moves[:step] + [{"crash": "s5"}] for step in range(10, 3010, 10)]
assert stairs + [moves] == run(
    [history("echo", [moves]), history("warm_up", stairs)],
    [
        ("r", "▶ 10000. "),
        ("\r", "branch 301 of 301", "step 10000 of 10000"),
    ],
)

# S2 runs and gives up 5,000 times, and then does so once more on the board.
moves = [{"time_out": "s2"}, {"give_up": "s2"}] * 5000
assert [moves + moves[:2]] == run(
    [history("own_vote", [moves])],
    [
        ("r", "▶ 1. "),
        (END, "▶ 10000. "),
        ("\r", "branch 1 of 1", "step 10000 of 10000", "In flight: 20000"),
        ("t", "step 10001 of 10001"),
        ("g", "step 10002 of 10002"),
    ],
)
