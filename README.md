# Leader Election Stepper
Five simulated servers elect a leader by majority vote in numbered terms, and you are the network. Deliver messages in any order, drop them, fire timeouts, and crash servers or make them give up. Then rewind, try something different and compare the branches, while a checker watches for two winners of one term.

The first lesson has every safeguard on. Each of the other eight removes one, and challenges you to break the election. Then you can replay your attack with the safeguard put back, see where it stops you, and try to beat it.

    stet build
    tmp/main              # loads and saves stepper.json
    tmp/main mine.json    # or a file that you name

It needs a terminal of at least 80 by 24. To elect your first leader, press Enter to open lesson 1, and `t` to time out S1. Press Enter twice to deliver two requests, ↓ twice to reach the votes, and Enter twice more.

| Keys | What they do |
|-|-|
| ↑ ↓, then Enter, `x` or `d` | Pick a message, and deliver, drop or duplicate it |
| `1` to `5`, then `t`, `c` or `g` | Pick a server, and fire its timeout, crash or restart it, or make it give up its term |
| ← → Home End | Rewind, or go forward. A different move from the past starts a branch |
| `[` `]` `b` | Change branch, or compare two side by side |
| `r` | In lessons 2 to 9, replay your branch with the safeguard put back. There, ↑ ↓ Home End pick a step, ← → jump between the steps that differ, and Enter plays on in lesson 1 |
| `w` | Ask the checker why, and trace a failure to its votes |
| `h` `?` | Hints, and help with the timeline's marks |
| `l` | Look through the lessons. Enter opens one, and Esc goes back to yours |
| `s` `q` | Save, and quit |
| Ctrl-C | Leave at once, without saving or asking |

A candidate that gives up takes back its vote for itself, and is free to back a rival. A leader keeps that vote, since giving it to a rival could give the term a second winner.

## What's proved
The proofs are about the election, the checker, the histories, the replay and the contents of a saved file. They stop short of the screen, the keys and the disk. So it's only tested that a key asks for the right move, rewind or save, and that the screen shows the result.

**The election**
- With every safeguard on, no sequence of moves gives one term two winners. The only moves that are refused are those on a message that isn't there, those that need a server that's down, restarting one that's up, and making a follower give up.
- A server that gives up becomes a follower in the same term, with nothing counted. If it was a candidate that had voted for itself, it has no vote, and otherwise its vote stays. No other server, no message and no recorded win changes.
- In each lesson's history, whether it's new or loaded, a move reaches the server that it names, and that server lacks just that lesson's safeguard. A server that lacks a safeguard acts differently in just the situation that the safeguard is for.

**The checker, in every lesson**
- A win is recorded exactly when a server becomes leader, with its term and the votes that it counted, and no move erases one.
- A failure is reported exactly when two different servers have led one term, even at different moments. If several terms are broken, it's the one that broke first, with all of its wins so far, in order. Its count of winners is that of the different servers among them. Putting that into the headline's words is only tested.
- Short of a failure, a scare is reported exactly when a server is still leader although a later term has been won. It lists just those stale leaders.
- The trace of a failure has at least one fault. It has every fault in the votes of every win of that term, and no other: one voter backed different winners, a vote was for another term, a voter was counted twice, or there were too few. The votes that it blames are exactly the ones at fault.
- Each vote in a trace was really given to that winner, and counted, at the steps that it names.
- A verdict's headline is given green for OK, magenta for a scare and red for a failure. Drawing it in that colour is only tested.
- A lesson counts as won exactly if its goal was met at some moment of some branch.

**Histories**
- Every branch has only moves that are allowed, so working out a moment from its moves can't panic. A saved history is accepted exactly if its moves are allowed and its place exists.
- After any moves, going back to an earlier moment gives exactly the servers, messages and record of wins that it had.
- No operation on a history shortens, alters or renumbers a branch. A move adds only to the branch whose end you're at, or starts a new one, and leaves the other lessons alone. If it adds anything, it's marked as unsaved.
- A move from the past starts a branch exactly if no branch has it, whichever copies of the messages that branch took, and it stays on your branch if that has it. Taking either copy of a message leaves exactly the same history, and just the servers and messages that the move gives. Which messages count as copies is only tested.

**The replay**
- A replay has a step for each of your branch's, and none of its moves is refused. At every step, its servers, messages and wins are just those that lesson 1 gives for its moves so far, so no term has two winners.
- For each of your moves, the replay picks the same move on the same server, or on the message's counterpart: one with the same sender and receiver, sent at the same step. It picks none exactly if there's no counterpart, or if the server that gave up is a follower in the replay. The picking is proved, but it's only tested that the replay then makes those moves and no others, lines them up with your steps, and marks them "=" or "≠" rightly.
- Opening or closing a replay with `r` changes no history, no selection on the board and nothing about what's unsaved. For Esc, and the keys that pick a step, that's only tested.
- Playing on gives lesson 1 just the servers, messages and wins that the replay had at that step. It shortens, alters or renumbers no branch there, leaves the other lessons alone, and marks your work as unsaved exactly if it already was or something was added. That it ends on the same branch as playing by hand would is only tested.

**Saving**
- The text that a save makes for a new file reads back as exactly your work. For a file that exists, it reads back with every branch of both and no others, and with your lesson and your place in each. A branch may be longer, if the file had more of it.
- No text is made to replace a file that wouldn't load, and nothing but a save writes a file. Reading that file and putting the text on the disk are only tested.

The proofs rely on Stet's compiler and on its library's claims, such as those for JSON. They rule out a panic only in working out a moment from a branch's moves, and not in the rest of the program, such as the replay that `r` opens. None rules out running out of memory.

## What's only tested
- That the servers follow Raft's election rules, and that the network holds just what was sent and not yet taken.
- That each lesson's words describe the safeguard that it removes, that its challenge names the verdict that wins it, and that its last hint wins it.
- The screens and keys: that the checker's page lists every win of the broken term, that the panel counts those that it leaves out, that the panel, the timeline and the trace mark the votes that the checker blames, that stale leaders are shown, that one that won the latest term itself is said to have forgotten it, that only Enter changes your lesson, that `g` makes the picked server give up and says what became of its vote, that a rewind shows the earlier moment, that branches are compared rightly, that the replay's page shows the selected step and its two moments, that numbers of up to five digits fit in 80 columns, that a failed save is reported, and that `q` asks about unsaved moves. So are the dimming of rewound steps, and the colours of verdicts, stale leaders and blamed votes on the board, the checker's page and the comparison, and of verdicts in the replay. Other colours aren't checked.
- Files on the disk, including damaged ones, older ones with look-alike branches, several saves at once and a power cut.
- Speed, on a branch of 10,000 steps among 300 shorter ones, and with 40,000 messages in flight, of which thousands are taken from anywhere in the list. Replaying 10,000 steps, playing on from them and tracing 1,401 wins of one term take under a second a key. After ← or → is held for 3 seconds there, the board catches up within 2, with no press lost.

## What's checked as it runs
- Every move in a file is played again when the file is loaded, and before it's replaced.
- A jump to a branch and step checks that they exist, as a replay does for its selected step, and the screens' indexes have guards.
