#!/usr/bin/env python3
"""A key's work depends on how many moves a branch has, and hardly on which moves they are."""
import fcntl
import json
import os
import pty
import random
import select
import struct
import subprocess
import termios

count = 10_000
flood = [{"time_out": "s1"}] * count  # This leaves 4 * count messages in flight.
most_work = 10  # As a multiple of the work for a branch that has only timeouts.

# S1 wins a term with S2 and S3, and restarts so that it can run again. Other messages pile up.
elections = [
    move
    for left in range(0, 6 * (2 * count // 7), 6)
    for move in [{"time_out": "s1"}]
    + [{"deliver": left + at} for at in (0, 0, 2, 2)]
    + [{"crash": "s1"}, {"restart": "s1"}]
]

branches = {
    "crash and restart": flood + [{"crash": "s2"}, {"restart": "s2"}] * (count // 2),
    "win": elections,
    "deliver the first": flood + [{"deliver": 0}] * count,
    "drop the first": flood + [{"drop": 0}] * count,
    "drop the last": flood + [{"drop": 4 * count - 1 - done} for done in range(count)],
    "duplicate the first": flood + [{"duplicate": 0}] * count,
    "duplicate the last": flood + [{"duplicate": 4 * count - 1 + done} for done in range(count)],
}


def taken(kinds, pick):
    """The flood, and then as many moves on messages. `pick` is given how many are in flight."""
    moves, size = [], 4 * count
    for _ in range(count):
        kind = draw.choice(kinds)
        moves.append({kind: pick(size)})
        # This leaves out the answers to what's delivered, so it's never too high.
        size += 1 if kind == "duplicate" else -1
    return flood + moves


draw = random.Random(1)
for kinds in (["deliver"], ["drop"], ["duplicate"], ["deliver", "drop", "duplicate"]):
    place = draw.uniform(0.1, 0.9)
    name = " or ".join(kinds)
    branches[f"{name} at {place:.0%}"] = taken(kinds, lambda size: int(size * place))
    branches[f"{name} anywhere"] = taken(kinds, draw.randrange)
branches["pile up copies, and duplicate among them"] = flood[:1] + [
    {"duplicate": draw.randrange(4 + done)} for done in range(2 * count)
]


def work(moves):
    """Returns the CPU time that it takes to open this branch, rewind and visit each page."""
    history = {"lesson": "warm_up", "branch": 0, "step": len(moves), "branches": [moves]}
    with open("held.json", "w") as file:
        json.dump({"lesson": "warm_up", "histories": [history]}, file)

    keyboard, terminal = pty.openpty()
    fcntl.ioctl(terminal, termios.TIOCSWINSZ, struct.pack("4H", 24, 80, 0, 0))
    program = subprocess.Popen([os.environ["PROGRAM"], "held.json"], stdin=terminal, stdout=terminal)
    os.close(terminal)

    def wait_for(expected):
        output = b""
        while expected not in output:
            assert select.select([keyboard], [], [], 60)[0], f"it didn't show {expected!r}"
            output += os.read(keyboard, 65536)

    try:
        wait_for(b"In flight")
        os.write(keyboard, b"\x1b[D\x1b[Cwblq")
        wait_for(b"\x1b[?1049l")
        _, status, usage = os.wait4(program.pid, 0)
    finally:
        program.kill()
        os.close(keyboard)

    assert status == 0
    return usage.ru_utime + usage.ru_stime


usual = work(flood * 2)
ratios = {name: round(work(moves) / usual, 1) for name, moves in branches.items()}
print(ratios)
slow = {name: ratio for name, ratio in ratios.items() if ratio > most_work}
assert not slow, f"these took that many times the usual work: {slow}"
