#!/usr/bin/env python3
"""A key's work depends on how many moves a branch has, and hardly on which moves they are."""
import random

from support.branches import Branch, timeouts
from support.terminal import LEFT, RIGHT, history, opened

count = 10_000
flood = timeouts(1, count)
most_work = 10  # As a multiple of the work for a branch that has only timeouts.

# S1 wins one term after another, while the other messages pile up.
elections = Branch()
for _ in range(2 * count // 7):
    elections.elect(1, 2, 3)
    elections.crash_and_restart(1)

branches = {
    "crash and restart": flood + [{"crash": "s2"}, {"restart": "s2"}] * (count // 2),
    "win": elections.moves,
    "deliver the first": flood + [{"deliver": 0}] * count,
    "drop the first": flood + [{"drop": 0}] * count,
    "drop the last": flood + [{"drop": 4 * count - 1 - done} for done in range(count)],
    "duplicate the first": flood + [{"duplicate": 0}] * count,
    "duplicate the last": flood + [{"duplicate": 4 * count - 1 + done} for done in range(count)],
}


def taken(kinds, pick):
    """The flood, and then as many moves on messages. `pick` is given how many are in flight."""
    moves, size = [], 4 * count
    for _ in range(count):
        kind = draw.choice(kinds)
        moves.append({kind: pick(size)})
        # This leaves out the answers to what's delivered, so it's never too high.
        size += 1 if kind == "duplicate" else -1
    return flood + moves


draw = random.Random(1)
for kinds in (["deliver"], ["drop"], ["duplicate"], ["deliver", "drop", "duplicate"]):
    place = draw.uniform(0.1, 0.9)
    name = " or ".join(kinds)
    branches[f"{name} at {place:.0%}"] = taken(kinds, lambda size: int(size * place))
    branches[f"{name} anywhere"] = taken(kinds, draw.randrange)
branches["pile up copies, and duplicate among them"] = flood[:1] + [
    {"duplicate": draw.randrange(4 + done)} for done in range(2 * count)
]


def work(moves):
    """Returns the CPU time that it takes to open this branch, rewind and visit each page."""
    with opened(history("warm_up", moves)) as terminal:
        return terminal.quit(LEFT + RIGHT + "wblq")


usual = work(flood * 2)
ratios = {name: round(work(moves) / usual, 1) for name, moves in branches.items()}
print(ratios)
slow = {name: ratio for name, ratio in ratios.items() if ratio > most_work}
assert not slow, f"these took that many times the usual work: {slow}"
