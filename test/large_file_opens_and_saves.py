#!/usr/bin/env python3
"""Opens hours' worth of history in the built program, visits each page, branches and saves."""
from support.branches import Branch, timeouts
from support.terminal import DOWN, ENTER, LEFT, history, opened

elections = Branch()
for _ in range(800):
    elections.elect(1, 2, 3)
    elections.drop_everything()
    elections.crash_and_restart(1)

longest = elections.moves
branches = [longest] + [longest[:step] + [{"crash": "s5"}] for step in range(10, 3000, 10)]
flood = timeouts(2, 10_000)
cleared = flood + [{"drop": 0}] * 20_000  # As if x had been held down too.
histories = [
    history("warm_up", *branches),
    history("generous_voter", flood),
    history("two_is_enough", cleared),
]

with opened(*histories, columns=120, rows=40, file=None) as terminal:
    terminal.press(LEFT, "step 10399 of 10400")
    terminal.press("2t", "That starts branch 301.")
    terminal.press("w", "The checker at step 10400")
    terminal.press("b", "the same up to step 10399")
    terminal.press("l", "Late mail")
    terminal.press(DOWN, "say yes to anyone")
    terminal.press(ENTER, "In flight: 40000")
    terminal.press("x", "In flight: 39999")
    terminal.press("l" + DOWN + ENTER, "In flight: 20000")
    terminal.press("x", "In flight: 19999", within=1)
    saved = terminal.save_and_quit()

assert saved["warm_up"] == branches + [longest[:-1] + [{"time_out": "s2"}]]
assert saved["generous_voter"] == [flood + [{"drop": 0}]]
