# Leader Election Stepper
Five simulated servers elect a leader by majority vote in numbered terms, and you are the network. Deliver messages in any order, drop them, fire timeouts and crash servers. Then rewind, try something different and compare the branches, while a checker watches for two winners of one term.

The first lesson has every safeguard on. Each of the other eight removes one, and challenges you to break the election.

    stet build
    tmp/main              # loads and saves stepper.json
    tmp/main mine.json    # or a file that you name

It needs a terminal of at least 80 by 24. To elect your first leader, press Enter to open lesson 1, and `t` to time out S1. Press Enter twice to deliver two requests, ↓ twice to reach the votes, and Enter twice more.

| Keys | What they do |
|-|-|
| ↑ ↓, then Enter, `x` or `d` | Pick a message, and deliver, drop or duplicate it |
| `1` to `5`, then `t` or `c` | Pick a server, and fire its timeout, or crash or restart it |
| ← → Home End | Rewind, or go forward. A different move from the past starts a branch |
| `[` `]` `b` | Change branch, or compare two side by side |
| `w` | Ask the checker why, and trace a failure to its votes |
| `h` `l` `?` | Hints, lessons, and help with the timeline's marks |
| `s` `q` | Save, and quit |

## What's proved
- With every safeguard on, no sequence of moves gives one term two winners. The only moves that are refused are those on a message that isn't there, those that need a server that's down, and restarting one that's up.
- In every lesson, each leader has a win on record, and no move erases one. The checker reports a failure exactly when that record has two winners of one term, so a stale leader alone is never a failure.
- The trace of a failure always finds a fault, and each fault is true of the votes that the two winners counted: one voter backed both, a vote was for another term, a voter was counted twice, or there were too few.
- After any moves, going back to an earlier moment gives exactly the servers, messages and record of wins that it had.
- A move changes no branch, except to add to the one whose end you're at. Merging two histories, as a save does, keeps every branch of both.

## What's only tested
- That the servers follow Raft's election rules, that each lesson removes the safeguard that it names, and that its last hint wins it.
- That a stale leader is shown as a scare, and that the steps in a trace are the ones where those votes were cast.
- The screens and keys, including the comparison of branches.
- Saving and loading, including damaged files, two saves at once and a power cut. Every move in a file is checked when it's loaded.
- Speed, on a branch of 10,000 steps among 300 others, and with 40,000 messages in flight.
