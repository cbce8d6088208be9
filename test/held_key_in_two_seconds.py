#!/usr/bin/env python3
"""On a branch of 10,000 steps, a held arrow is done within 2 seconds, with no press lost."""
from support.branches import Branch, one_term_won_1401_times, timeouts
from support.terminal import ENTER, LEFT, RIGHT, UP, history, opened

# The second half of the branch takes messages from the end of a long list, or from its middle.
for move, rewound, at_end in [({"duplicate": 19_999}, 24_910, 25_000), ({"drop": 10_000}, 15_090, 15_000)]:
    with opened(history("own_vote", timeouts(1, 5000) + [move] * 5000)) as terminal:
        terminal.hold(LEFT, "step 9910 of 10000", f"In flight: {rewound}", within=2)
        terminal.hold(RIGHT, "step 10000 of 10000", f"In flight: {at_end}", within=2)

with opened(history("forgotten_term", one_term_won_1401_times())) as terminal:
    terminal.press("w" + ENTER, "step 9807 of 9809")
    terminal.hold(LEFT, "step 9717 of 9809", within=2)

# S1 wins 2,500 terms, with S2 alone.
branch = Branch()
for _ in range(2500):
    branch.elect(1, 2)
    branch.give_up(1)
with opened(history("two_is_enough", branch.moves)) as terminal:
    terminal.hold(LEFT, "step 9910 of 10000", within=2)

# The replay looks through every step for a difference, and finds none, so it takes ↑ to show
# that it has caught up.
with opened(history("echo", timeouts(1, 10_000))) as terminal:
    terminal.press("r", "▶ 10000. ", within=1)
    terminal.hold(LEFT)
    terminal.press(UP, "▶ 9999. ", within=2)
