#!/usr/bin/env python3
"""On a branch of 10,000 steps, each key takes under a second, and a held key doesn't fall behind."""
from support.branches import Branch, timeouts
from support.terminal import END, ENTER, LEFT, RIGHT, UP, history, opened

for move, rewound, at_end in [({"duplicate": 19_999}, 24_910, 25_000), ({"drop": 10_000}, 15_090, 15_000)]:
    with opened(history("own_vote", timeouts(1, 5000) + [move] * 5000)) as terminal:
        terminal.hold(LEFT, "step 9910 of 10000", f"In flight: {rewound}", within=2)
        terminal.hold(RIGHT, "step 10000 of 10000", f"In flight: {at_end}", within=2)
        terminal.press("r", "▶ 1. ", within=1)
        terminal.press(END, "▶ 10000. ", within=1)
        terminal.press(UP, "▶ 9999. ", within=1)
        terminal.press(ENTER, "Lesson 1:", "step 9999 of 9999", within=1)

# Term 1 is won 1,401 times.
branch = Branch()
branch.elect(1, 2, 3)
for _ in range(700):
    branch.crash_and_restart(1)
    branch.elect(1, 4, 5)
branch.crash_and_restart(2, 4, 5)
branch.elect(2, 4, 5)
for _ in range(699):
    branch.crash_and_restart(2)
    branch.elect(2, 4, 5)
with opened(history("forgotten_term", branch.moves)) as terminal:
    terminal.press(LEFT, "step 9808 of 9809", "1,398 more wins", within=1)
    terminal.press(RIGHT, "step 9809 of 9809", "1,399 more wins", within=1)
    terminal.press("w", "The checker at step 9809", "FAILURE: two winners of term 1", within=1)
    terminal.press(END, "9807. ", within=1)
    terminal.press(ENTER, "step 9807 of 9809", within=1)
    terminal.hold(LEFT, "step 9717 of 9809", within=2)

# S1 wins 2,500 terms, with S2 alone.
branch = Branch()
for _ in range(2500):
    branch.elect(1, 2)
    branch.give_up(1)
with opened(history("two_is_enough", branch.moves)) as terminal:
    terminal.hold(LEFT, "step 9910 of 10000", within=2)

# The replay looks through every step for a difference, and finds none.
with opened(history("echo", timeouts(1, 10_000))) as terminal:
    terminal.press("r", "▶ 10000. ", within=1)
    terminal.hold(LEFT)
    terminal.press(UP, "▶ 9999. ", within=2)
