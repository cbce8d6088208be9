#!/usr/bin/env python3
"""On a branch of 10,000 steps, each key takes under a second, and a held key doesn't fall behind."""
import contextlib
import fcntl
import json
import os
import pty
import select
import struct
import subprocess
import termios
import time

UP, RIGHT, LEFT, END = "\x1b[A", "\x1b[C", "\x1b[D", "\x1b[F"
keyboard = None


@contextlib.contextmanager
def opened(lesson, moves):
    """Runs the program at the end of this branch."""
    global keyboard
    history = {"lesson": lesson, "branch": 0, "step": len(moves), "branches": [moves]}
    with open("quick.json", "w") as file:
        json.dump({"lesson": lesson, "histories": [history]}, file)

    keyboard, terminal = pty.openpty()
    fcntl.ioctl(terminal, termios.TIOCSWINSZ, struct.pack("4H", 24, 80, 0, 0))
    program = subprocess.Popen([os.environ["PROGRAM"], "quick.json"], stdin=terminal, stdout=terminal)
    os.close(terminal)
    try:
        press("", "In flight", limit=30)
        yield
    finally:
        program.kill()
        program.wait()
        os.close(keyboard)


def press(key, *expected, limit=1):
    """Only a row that isn't all ASCII is sure to be sent whole, so expect text from one of those."""
    start = time.monotonic()
    os.write(keyboard, key.encode())
    output = b""
    while not all(text.encode() in output for text in expected):
        left = start + limit - time.monotonic()
        is_ready = left > 0 and select.select([keyboard], [], [], left)[0]
        assert is_ready, f"{key!r} didn't show {expected!r} within {limit} s"
        output += os.read(keyboard, 65536)
    print(f"{key!r}: {time.monotonic() - start:.3f} s")


def hold(key, *expected):
    """Presses a key 90 times in 3 seconds, and gives the program 2 more."""
    start = time.monotonic()
    for presses in range(1, 90):
        os.write(keyboard, key.encode())
        while (left := start + presses / 30 - time.monotonic()) > 0:
            if select.select([keyboard], [], [], left)[0]:
                os.read(keyboard, 65536)
    press(key, *expected, limit=2)


timeouts = [{"time_out": "s1"}] * 5000
for move, rewound, at_end in [({"duplicate": 19_999}, 24_910, 25_000), ({"drop": 10_000}, 15_090, 15_000)]:
    with opened("own_vote", timeouts + [move] * 5000):
        hold(LEFT, "step 9910 of 10000", f"In flight: {rewound}")
        hold(RIGHT, "step 10000 of 10000", f"In flight: {at_end}")
        press("r", "▶ 1. ")
        press(END, "▶ 10000. ")
        press(UP, "▶ 9999. ")
        press("\r", "Lesson 1:", "step 9999 of 9999")


def elections(*rounds):
    """Each round restarts some servers, and then times out a candidate and elects it with two voters."""
    moves = []
    for done, (restarted, candidate, voters) in enumerate(rounds):
        moves += [{what: f"s{server}"} for server in restarted for what in ("crash", "restart")]
        others = [server for server in range(1, 6) if server != candidate]
        positions = [others.index(voters[0]), others.index(voters[1]) - 1, 2, 2]
        # Each election leaves two requests and four heartbeats in flight.
        moves += [{"time_out": f"s{candidate}"}] + [{"deliver": 6 * done + at} for at in positions]
    return moves


# Term 1 is won 1,401 times.
moves = elections(([], 1, (2, 3)), *[([1], 1, (4, 5))] * 700, ([2, 4, 5], 2, (4, 5)), *[([2], 2, (4, 5))] * 699)
with opened("forgotten_term", moves):
    press(LEFT, "step 9808 of 9809", "1,398 more wins")
    press(RIGHT, "step 9809 of 9809", "1,399 more wins")
    press("w", "The checker at step 9809", "FAILURE: two winners of term 1")
    press(END, "9807. ")
    press("\r", "step 9807 of 9809")
    hold(LEFT, "step 9717 of 9809")

# S1 wins 2,500 terms, with S2 alone.
moves = [
    move
    for left in range(0, 7 * 2500, 7)
    for move in [{"time_out": "s1"}, {"deliver": left}, {"deliver": left + 3}, {"give_up": "s1"}]
]
with opened("two_is_enough", moves):
    hold(LEFT, "step 9910 of 10000")

# The replay looks through every step for a difference, and finds none.
with opened("echo", timeouts * 2):
    press("r", "▶ 10000. ")
    hold(LEFT)
    press(UP, "▶ 9999. ", limit=2)
