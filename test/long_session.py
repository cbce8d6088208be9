#!/usr/bin/env python3
"""Opens hours' worth of history in the built program, visits each page, branches and saves."""
import fcntl
import json
import os
import pty
import select
import struct
import subprocess
import termios
import time

# S1 wins a term with S2 and S3, and restarts so that it can run again. The other messages are dropped.
election = (
    [{"time_out": "s1"}]
    + [{"deliver": at} for at in (0, 0, 2, 2)]
    + [{"drop": 0}] * 6
    + [{"crash": "s1"}, {"restart": "s1"}]
)
longest = election * 800
branches = [longest] + [longest[:step] + [{"crash": "s5"}] for step in range(10, 3000, 10)]
flood = [{"time_out": "s2"}] * 10_000  # As if t had been held down.
cleared = flood + [{"drop": 0}] * 20_000  # And then x.
histories = [
    {"lesson": "warm_up", "branch": 0, "step": len(longest), "branches": branches},
    {"lesson": "generous_voter", "branch": 0, "step": len(flood), "branches": [flood]},
    {"lesson": "two_is_enough", "branch": 0, "step": len(cleared), "branches": [cleared]},
]
with open("stepper.json", "w") as file:
    json.dump({"lesson": "warm_up", "histories": histories}, file)

keyboard, terminal = pty.openpty()
fcntl.ioctl(terminal, termios.TIOCSWINSZ, struct.pack("4H", 40, 120, 0, 0))
program = subprocess.Popen([os.environ["PROGRAM"]], stdin=terminal, stdout=terminal)
os.close(terminal)


def press(keys, expected):
    start = time.monotonic()
    os.write(keyboard, keys.encode())
    output = b""
    while expected.encode() not in output:
        assert select.select([keyboard], [], [], 30)[0], f"{keys!r} didn't show {expected!r}"
        output += os.read(keyboard, 65536)
    seconds = time.monotonic() - start
    print(f"{keys!r}: {seconds:.3f} s")
    return seconds


try:
    press("", "step 10400 of 10400")
    press("\x1b[D", "step 10399 of 10400")
    press("2t", "That starts branch 301.")
    press("w", "The checker at step 10400")
    press("b", "the same up to step 10399")
    press("l", "Late mail")
    press("\x1b[B", "say yes to anyone")
    press("\r", "In flight: 40000")
    press("x", "In flight: 39999")
    press("l\x1b[B\r", "In flight: 20000")
    assert press("x", "In flight: 19999") < 1
    press("s", "Saved")
    press("q", "\x1b[?1049l")
    assert program.wait(30) == 0
finally:
    program.kill()

with open("stepper.json") as file:
    saved = json.load(file)["histories"]
assert saved[0]["branches"] == branches + [longest[:-1] + [{"time_out": "s2"}]]
assert saved[1]["branches"] == [flood + [{"drop": 0}]]
