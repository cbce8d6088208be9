# Leader Election Stepper
This terminal program is for students of distributed systems, who want to see why each rule of a leader election is there. Five simulated servers, S1 to S5, elect a leader, and you are the network between them. You deliver their messages in any order, drop or duplicate them, fire timeouts and crash servers. Then you can rewind and try something different, while a checker watches for a broken election.

## How it works
The servers hold Raft's election, with no log. Time is divided into numbered **terms**. A server starts as a **follower**. When it times out, it becomes a **candidate** in the next term, votes for itself and sends the others a request, which each answers with a vote or a refusal. With three votes, it wins the term and becomes a **leader**, which sends heartbeats when it wins and whenever it times out. A message is **in flight** until you deliver it or drop it.

You can also make a candidate or a leader **give up**, and become a follower in the same term. A candidate takes back its vote for itself, and is free to back a rival. A leader keeps that vote, since giving it to a rival could give the term a second winner.

The checker gives one of three **verdicts**.
- It's a **failure** if two different servers have won the same term. The checker's **trace** then shows the votes that are responsible.
- Otherwise it's a **scare** if there's a **stale leader**, which is a server that still leads a term although a later term has been won. That looks wrong but is allowed, since each term still has one winner.
- Otherwise all is **OK**.

A **safeguard** is a rule that prevents a failure, such as remembering a vote across a crash. Lesson 1 has every safeguard, and you win it by causing a scare. Each of the other eight lessons removes one, and you win it by causing a failure.

Each move that you make is a **step**. If you rewind and make a different move, that starts a new **branch** of the lesson's history, and the old one is kept. A **replay** makes a branch's moves again with the safeguard put back, to show where it would have stopped you. From any step of it, you can **play on** in lesson 1, and try to beat the safeguard.

## Running it
You need Stet, and a terminal of at least 80 columns by 24 rows.

    stet build
    tmp/main              # loads and saves stepper.json
    tmp/main mine.json    # or a file that you name

The program opens at the list of lessons, or where you left off if the file exists. A lesson's main screen is the **board**, which has the servers, the messages in flight, the checker's panel and a timeline.

| Keys | What they do |
|-|-|
| ↑ ↓, then Enter, `x` or `d` | Pick a message, and deliver, drop or duplicate it |
| `1` to `5`, then `t`, `c` or `g` | Pick a server, and fire its timeout, crash or restart it, or make it give up |
| ← → Home End | Rewind, or go forward |
| `[` `]` `b` | Change branch, or compare two side by side |
| `w` | Ask the checker why, and trace a failure to its votes |
| `r` | In lessons 2 to 9, replay your branch. There, ↑ ↓ Home End pick a step, ← → jump between the steps that differ, Enter plays on, and Esc or `r` goes back to the board |
| `h` `?` | Get a hint, or help with the keys and the timeline's marks |
| `l` | Look through the lessons. Enter opens one, and Esc goes back to yours |
| `s` | Save every lesson's branches, and your place in each. Nothing is saved unless you ask |
| `q` | Quit, after a question if there are unsaved moves |
| Ctrl-C | Leave at once, without saving or asking |

## An example: the forgotten vote
Run `tmp/main example.json`, where there's no such file yet, and press these keys.

| Press | To | The screen then says |
|-|-|-|
| ↓ three times, Enter | Open lesson 4 | `A crash makes a server forget its vote.` |
| `t` `5` `t` | Time out S1 and S5 | `2. S5 times out, runs for term 1 and asks for votes.` |
| Enter twice | Deliver S1's requests to S2 and S3 | `4. S3 gets S1's request for term 1.` |
| ↓ six times, Enter twice | Deliver their votes | `S1 won t1 at 6: S1 S2 S3` |
| `3` `c` | Crash S3 | `7. S3 crashes. It forgets that it voted for S1!` |
| `c` | Restart it | `8. S3 restarts as a follower in term 1.` |
| ↑ twice, Enter twice | Deliver S5's requests to S3 and S4 | `10. S4 gets S5's request for term 1.` |
| ↓ four times, Enter twice | Deliver their votes | `✓ Lesson won!` |

You've broken the election. In the checker's panel, "t1 at 6" means term 1 at step 6, and "!" marks a vote that's responsible.

    FAILURE: two winners of term 1
    S1 won t1 at 6: S1 S2 S3!
    S5 won t1 at 12: S5 S3! S4
    S3 voted for both.

Press `w` for the trace. It lists the votes of both wins, and ends with how S3 came to vote twice.

    S3 voted for both.
    4. S3 gets S1's request for term 1. It enters that term. It votes for S1.
    7. S3 crashes. It forgets that it voted for S1!
    8. S3 restarts as a follower in term 1.
    9. S3 gets S5's request for term 1. It votes for S5.

Press `r` for the replay, which says `The safeguard first acts at step 7.` Your steps are on the left, and those with the safeguard are on the right, with "≠" where they differ.

      6. vote S3→S1 t1: S1 wins            = 6. vote S3→S1 t1: S1 wins
    ▶ 7. S3 crashes                        ≠ 7. S3 crashes
      8. S3 restarts                       ≠ 8. S3 restarts
      9. request S5→S3 t1                  ≠ 9. request S5→S3 t1: refused

Press End to see how the two sides finish. With the safeguard, S3 remembered its vote, so S5 never won.

    FAILURE: two winners of term 1           OK: no term has two winners

Press `q` and then `n` to quit without saving.

## What's proved
`stet prove --thorough` checks the proofs. They are about the election, the checker, the histories, the replay and the contents of a saved file. They stop short of the screen, the keys and the disk.

**The election**
- With every safeguard on, no sequence of moves gives one term two winners.
- A move is refused only if its message isn't there, it needs a server that's down, it restarts one that's up, or it makes a follower give up.
- A server that gives up becomes a follower in the same term, with no votes counted. If it was a candidate that had voted for itself, it has no vote, and otherwise its vote stays. No other server, no message and no recorded win changes.
- In each lesson's history, whether it's new or loaded, a move reaches the server that it names, and that server lacks just that lesson's safeguard. A server that lacks a safeguard acts differently in just the situation that the safeguard is for.

**The checker, in every lesson**
- A win is recorded exactly when a server becomes leader, with its term and the votes that it counted, and no move erases one.
- The verdict is a failure exactly when two different servers have led one term, even at different moments. It has the term that broke first, all of that term's wins so far in order, and the number of different winners among them.
- Short of a failure, the verdict is a scare exactly when there's a stale leader, and it lists just the stale leaders.
- A trace has at least one fault. It has every fault in the votes of every win of the broken term, and no other: one voter backed different winners, a vote was for another term, a voter was counted twice, or there were too few. The votes that it blames are exactly the ones at fault.
- Each vote in a trace was really given to that winner, and counted, at the steps that it names.
- The colour that's chosen for a verdict's headline is green for OK, magenta for a scare and red for a failure.
- A lesson counts as won exactly if its goal was met at some moment of some branch.

**Histories**
- Every branch has only moves that are allowed, so working out a moment from its moves can't panic. A saved history is accepted exactly if its moves are allowed and its place exists.
- After any moves, going back to an earlier moment gives exactly the servers, messages and record of wins that it had.
- No operation on a history shortens, alters or renumbers a branch. A move adds only to the branch whose end you're at, or starts a new one, and leaves the other lessons alone. If it adds anything, it's marked as unsaved.
- A move from the past starts a branch exactly if no branch has it, whichever copies of a duplicated message that branch took, and it stays on your branch if that has it. Taking either copy leaves exactly the same history, and just the servers and messages that the move gives.
- Opening a page such as the replay, or closing it as its own key or Esc does, changes no history, nothing that's picked on the board and nothing about what's unsaved.

**Comparisons and the replay**
- The check that both use calls two servers the same exactly when they have the same role, term and vote, and have counted each voter equally often for each term.
- The replay that opens is that of your current branch. It has a step for each of the branch's, and none of its moves is refused. At every step, its servers, messages and wins are just those that lesson 1 gives for its moves so far, so no term has two winners.
- For each of your moves, the replay picks the same move on the same server, or on the message's **counterpart**, which has the same sender and receiver and was sent at the same step. It picks none exactly if there's no counterpart, or if the server that gave up is a follower in the replay.
- Playing on gives lesson 1 just the servers, messages and wins that the replay had at that step. It shortens, alters or renumbers no branch there, and leaves the other lessons alone. Your work is then unsaved exactly if it already was or something was added.

**Saving**
- The text that a save makes for a new file reads back as exactly your work. For a file that exists, it reads back with every branch of both and no others, and with your lesson and your place in each. A branch may be longer, if the file had more of it.
- No text is made to replace a file that wouldn't load, and nothing but a save writes a file.

The proofs rely on Stet's compiler and on its library's claims, such as those for JSON. They rule out a panic only in working out a moment from a branch's moves, and not in the rest of the program, such as the replay. None rules out running out of memory.

## What's only tested
`stet test --thorough --scripts` runs the tests, which include the example above. They check these things, which no proof covers.

**The election and the lessons**
- The servers follow Raft's election rules, and the network holds just what was sent and not yet taken.
- Messages count as copies just when they should.
- Each lesson's words describe the safeguard that it removes, its challenge names the verdict that wins it, and its last hint wins it.

**The replay**
- The replay makes the moves that it picks and no others, lines them up with your steps, and marks them "=" or "≠" rightly.
- Its page shows the selected step and the two moments after it, and picking a step changes nothing else.
- While its page is open, it stays the replay of your branch, and it's the one that you play on from.
- Playing on ends on the same branch as making the moves by hand would.

**The keys**
- Each key asks for the right move, rewind, page or save. Only Enter changes your lesson in the list.
- `g` makes the picked server give up, and the screen says what became of its vote.
- A failed save is reported, and `q` asks about unsaved moves.

**The screens**
- The board shows the result of a move, and the earlier moment after a rewind.
- A failure's headline counts its winners. The checker's page lists every win of the broken term, and the panel counts those that it leaves out.
- The panel, the timeline and the trace mark the votes that the checker blames.
- Stale leaders are shown, and one that won the latest term itself is said to have forgotten it.
- A comparison shows how each branch ends, and marks each server "=" or "≠" rightly. It counts the messages in flight that only one side has.
- Numbers of up to five digits fit in 80 columns.
- Verdicts, stale leaders and blamed votes are drawn in their colours, and rewound steps are dimmed. Other colours aren't checked.

**Files**
- A save reads the file and puts its text on the disk, even with several saves at once or a power cut.
- Older files still open, including those with branches that differ only in the copies that they took. Damaged files are left alone.

**Speed**
- On a branch of 10,000 steps, each key takes under a second, wherever in the list you took messages from. That includes replaying it, playing on and tracing 1,401 wins of one term.
- After ← or → is held for 3 seconds there, the program catches up within 2, with no press lost.
- The program still works with such a branch among 300 shorter ones, and with 40,000 messages in flight.

## What's checked as it runs
- Every move in a file is made again when the file is loaded, and before it's replaced.
- A jump to a branch and step checks that they exist, as a replay does for its selected step, and the screens' indexes have guards.
