# Notes
README.md explains the words that are used here.

## Rules that must always hold
1. With every safeguard on, nothing I do gives one term two winners.
2. The checker reports a failure exactly when two different servers have won one term, at any two moments of a branch, even if the first has crashed or stepped down by then. A stale leader is never one, and nor is one server that wins a term twice.
3. A failure is traced to every vote responsible, in every win of its term, and no innocent vote is blamed. Responsible are each vote of a voter that backed two different winners in the term, a vote from another term, each count of a voter that one win counted twice, and all the votes of a win that had too few, including the winner's own. Backing one server twice is innocent, and a vote that no win counted isn't backing a winner.
4. However fast I move about, rewinding restores everything exactly.
5. Branching never disturbs the original history.
6. What I save comes back as it was, even if an older version saved it, and saving never loses a history that the file already had.
7. Each lesson removes just one safeguard, and can be won.
8. The comparison says "=" of a server exactly when its role, term, vote, and the voters and terms of its counted votes are the same in both branches. The order of the votes and their steps don't matter, but a voter that was counted twice does.
9. Which copy of a message I deliver, drop or duplicate never decides whether a branch starts. Messages are copies if they have the same kind, sender, receiver and term, and were sent at the same step. The move is recorded on the first copy, so that's the one that a rewind selects.
10. At every step, a replay shows just the servers, messages and verdict that lesson 1 gives for the same moves, apart from step numbers. So it never has two winners of one term.
11. Looking at a replay changes nothing, and playing on only ever adds to lesson 1.
12. Giving up is one step, which changes no other server and no message, and is rewound, branched from and saved like any other. The server forgets the votes that it has counted. A leader keeps its vote for itself in every lesson, and a vote for another server always stays.
13. Looking through the lessons changes nothing until I press Enter on another one, so other keys act on the lesson that I was in. Esc, `l`, or Enter on that lesson returns to its board, with my picked server, picked message and next hint as they were.

## Other rules
**Moves and branches**
- A crash loses a server's role and its count of votes. Messages to and from it stay in flight, and one can't be delivered to it until it restarts.
- `g` works only on the board, and on a follower or a server that's down it only gives a notice of why not. The step's sentence begins "S5 gives up term 1.", lists of steps say "S5 gives up", and the timeline marks it `g`. The help has the key and the mark.
- A move from the past that some branch already has follows that branch, and there's nothing new to save. If several have it and mine doesn't, it follows the one that's closest to mine. That matters in an older file, whose branches may differ only in the copies that they took.
- Branches can't be deleted. To start afresh, name another file.

**The checker**
- A leader is stale even if the later term's winner has crashed, and its card still says so once there's a failure.
- If a stale leader itself won the latest term, the checker's page says that it has forgotten winning that term, and speaks of being replaced only for any other stale leaders. The panel says that it has forgotten only if no other leader is stale.
- A failure's headline counts the winners of its term up to my step, from two to five. With more than two, a double vote names the winners that it backed, in place of "both".
- The board's panel lists the wins of the broken term that it has room for, choosing each winner's first win before any repeat.
- The timeline flags the votes responsible where they were cast, and Enter on the checker's page rewinds to the last. For a voter that backed different winners, the page retells what it did from its first such vote to its last.

**Comparisons and the replay**
- A counted vote from another term than the server's own is shown with that term, as in "has S1 S2(t1)". If a server's row is too long, its counted votes go on a second line.
- `r` works on any page, and replays my whole branch, including rewound steps. In lesson 1, or with no moves, it shows the board with a notice of why not. The help offers it, and so do the keys and the "Lesson won" line of lessons 2 to 9.
- A replay's steps keep my branch's numbers. Any copy of a message's counterpart will do, whatever its kind and term. A step for which the replay picks no move is skipped, and changes nothing. Messages that only the replay sends stay in flight.
- A replay's step is marked "≠" if it's skipped, if the counterpart has another kind or term, or if the server that it times out, crashes, restarts, makes give up or delivers to is different afterwards, by rule 8. Any other is marked "=".
- The replay's page names the safeguard, and says at which step it first acts, which is the first "≠", or that it changes nothing. It opens at that step, or else at the last. ← and → stay put if there's no "≠" that way.
- That page compares the two sides just after the selected step, which is always in view. It tells what happened there with the safeguard, or why the step is skipped: the message was never sent, or the server has nothing to give up.
- Playing on is the same as opening lesson 1, pressing Home and making the replay's moves by hand, up to and including the selected step, without the skipped ones. A notice names the lesson and branch that they came from, and counts the steps that were skipped up to there.

**Saving and leaving**
- When two copies of the program share a file, the branches that one saved appear in the other at its next start. The last to save sets the place in every lesson, even one that it never played.
- If a file is damaged, or isn't this program's, the program says why at the start and exits with 1.
- Ctrl-C exits with 130. A signal also leaves at once, without saving or asking.

**The list of lessons**
- The list opens with my lesson highlighted, which at a first start is lesson 1. Help that I opened from it closes back to it, by Esc, `?` or `l`, with its highlight where it was.
