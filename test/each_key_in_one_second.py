#!/usr/bin/env python3
"""On a branch of 10,000 steps, no key takes a second, even to replay it, play on or trace it."""
from support.branches import one_term_won_1401_times, timeouts
from support.terminal import END, ENTER, LEFT, RIGHT, UP, history, opened

# S2 times out 5,000 times, and then the newest message is dropped 5,000 times.
moves = timeouts(2, 5000) + [{"drop": 19_999 - done} for done in range(5000)]
with opened(history("own_vote", moves)) as terminal:
    terminal.press("r", "▶ 1. ", within=1)
    terminal.press(END, "▶ 10000. ", within=1)
    terminal.press(ENTER, "branch 1 of 1", "step 10000 of 10000", "In flight: 15000", within=1)
    assert terminal.save_and_quit()["warm_up"] == [moves]

# Playing on has to change branch 300 times, since each in turn leaves the moves a little later.
stairs = [moves[:step] + [{"crash": "s5"}] for step in range(10, 3010, 10)]
with opened(history("echo", moves), history("warm_up", *stairs)) as terminal:
    terminal.press("r", "▶ 10000. ", within=1)
    terminal.press(ENTER, "branch 301 of 301", "step 10000 of 10000", within=1)
    assert terminal.save_and_quit()["warm_up"] == stairs + [moves]

# S2 runs and gives up 5,000 times, and then does so once more on the board.
moves = [{"time_out": "s2"}, {"give_up": "s2"}] * 5000
with opened(history("own_vote", moves)) as terminal:
    terminal.press("r", "▶ 1. ", within=1)
    terminal.press(END, "▶ 10000. ", within=1)
    terminal.press(ENTER, "branch 1 of 1", "step 10000 of 10000", "In flight: 20000", within=1)
    terminal.press("t", "step 10001 of 10001", within=1)
    terminal.press("g", "step 10002 of 10002", within=1)
    assert terminal.save_and_quit()["warm_up"] == [moves + moves[:2]]

# The second half of the branch takes messages from the end of a long list, or from its middle.
for move in [{"duplicate": 19_999}, {"drop": 10_000}]:
    with opened(history("own_vote", timeouts(1, 5000) + [move] * 5000)) as terminal:
        terminal.press("r", "▶ 1. ", within=1)
        terminal.press(END, "▶ 10000. ", within=1)
        terminal.press(UP, "▶ 9999. ", within=1)
        terminal.press(ENTER, "Lesson 1:", "step 9999 of 9999", within=1)

with opened(history("forgotten_term", one_term_won_1401_times())) as terminal:
    terminal.press(LEFT, "step 9808 of 9809", "1,398 more wins", within=1)
    terminal.press(RIGHT, "step 9809 of 9809", "1,399 more wins", within=1)
    terminal.press("w", "The checker at step 9809", "FAILURE: two winners of term 1", within=1)
    terminal.press(END, "9807. ", within=1)
    terminal.press(ENTER, "step 9807 of 9809", within=1)
