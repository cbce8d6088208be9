# Notes

## Open questions about the spec
None.

## Rules that must always hold
1. With every safeguard on, nothing I do gives one term two winners.
2. The checker reports a failure exactly when a term has had two winners. A stale leader from an earlier term is never one.
3. A failure is traced to every vote responsible, in every win of its term, and no innocent vote is blamed.
4. However fast I move about, rewinding restores everything exactly.
5. Branching never disturbs the original history.
6. What I save comes back as it was, and saving never loses a history that the file already had.
7. Each lesson removes just one safeguard, and can be won.
8. The comparison says "=" of a server exactly when its role, term, vote, and the voters and terms of its counted votes are the same in both branches.
9. Which copy of a message I take never decides whether a branch starts.
10. Every history that I saved before still opens exactly as it was.
11. At every step, a replay shows just the servers, messages and verdict that lesson 1 gives for the same moves, apart from step numbers. So it never has two winners of one term.
12. Looking at a replay changes nothing, and playing on only ever adds to lesson 1.
13. Giving up changes no other server, and no message.
14. Giving up is rewound, branched from and saved like any other move.
15. Looking through the lessons changes nothing until I press Enter.

## Other rules
- The protocol is Raft's election with no log: requests, votes, refusals and heartbeats. The network may duplicate a message.
- A server asks for votes when it times out. A leader sends heartbeats instead, as it also does when it wins.
- A crash loses a server's role and its count of votes. Messages to and from it stay in flight, and one can't be delivered to it until it restarts.
- On the board, `g` makes the selected candidate or leader give up, in one step. It becomes a follower in the same term, forgets the votes that it has counted, and sends nothing. A candidate takes back its vote for itself, and is free to back a rival in that term. A leader keeps its vote for itself, in every lesson, and a vote for another server always stays. On a follower, or a server that's down, `g` only gives a notice of why not.
- That step's sentence begins "S5 gives up term 1.", and says what became of the vote. The timeline marks it `g`, and lists of steps say "S5 gives up". The help has the key and the mark, but the board's rows of keys don't.
- A failure is two different servers winning one term, at any two moments of a branch, even if the first has crashed or stepped down by then. One server that wins a term twice isn't one.
- A leader is stale once anyone has won a later term, even if that winner has crashed.
- If a stale leader itself won the latest term, the checker's page says that it has forgotten winning that term, and speaks of being replaced only for any other stale leaders. The panel says that it has forgotten if it's the only stale leader, and otherwise just lists them all.
- If several terms are broken in one branch, the checker reports the one that broke first. A failure outranks a scare, but a stale leader's card still says that it's stale.
- A failure's headline counts the different servers that have won its term up to that step, from two to five. With more than two, a double vote names the winners that it backed, in place of "both". The list of branches just says "FAILURE in term 1".
- The checker's page lists every win of the broken term up to my step, in order. The board's panel lists those that it has room for, choosing each winner's first win before any repeat, and says how many more there are.
- Of the votes counted in those wins, the ones responsible are each vote of a voter that backed two different winners in the term, a vote from another term, and each count of a voter that one win counted twice. If a win had too few votes, all of its votes are, including the winner's own. Backing one server twice is innocent, and a vote that no win counted isn't backing a winner.
- The timeline flags those votes where they were cast, and Enter on the checker's page rewinds to the last. For a voter that backed different winners, the page retells what it did from its first such vote to its last.
- The first lesson is won by a stale leader, and the others by a failure, and each challenge asks for just that. A lesson stays won if that happened at any moment of any branch.
- Messages are copies if they have the same kind, sender, receiver and term, and were sent at the same step. Delivering any copy is the same move as delivering another, and so it is for dropping and for duplicating. It's recorded as a move on the first copy, so that's the one that a rewind selects.
- A move from the past that some branch already has follows that branch, staying on mine if that one does, and there's nothing new to save. Branches can't be deleted: to start afresh, name another file.
- An older file may have look-alike branches, which differ only in the copies that they took. They keep their numbers and their forks, and a move that several of them have follows the one that's closest to mine.
- A comparison shows a counted vote from another term than the server's own with that term, as in "has S1 S2(t1)". The order of the votes and their steps don't matter, but a voter that was counted twice does. If a server's row is too long, its counted votes go on a second line.
- In lessons 2 to 9, `r` on any page replays my whole branch, including rewound steps, on servers that have every safeguard. In lesson 1, or with no moves, it shows the board with a notice of why not. The help offers it, and so do the keys and the "Lesson won" line of lessons 2 to 9.
- A replay's steps keep my branch's numbers, and timeouts, crashes, restarts and giving up happen to the same server. Giving up is skipped if that server is a follower in the replay. A move on a message acts on its counterpart: any copy in flight in the replay with the same sender and receiver, sent at the same step, whatever its kind and term. With no counterpart, the step is skipped and changes nothing. Messages that only the replay sends stay in flight.
- A replay's step is marked "≠" if it's skipped, if the counterpart has another kind or term, or if the server that it times out, crashes, restarts, makes give up or delivers to is different afterwards, by rule 8. Any other is marked "=".
- The replay's page names the safeguard, and says at which step it first acts, which is the first "≠", or that it changes nothing. It opens at that step, or else at the last. It compares the two sides just after the selected step, which is always in view, and tells what happened there with the safeguard, or why it's skipped: the message was never sent, or the server has nothing to give up.
- In a replay, ↑ ↓ Home End select a step, and ← → jump to the previous or next "≠", if there is one. Esc or `r` goes back to the board as I left it. As after any other page, a long list of messages keeps its selection, and is scrolled afresh to show it.
- Enter in a replay is the same as opening lesson 1, pressing Home and making the replay's moves by hand, up to and including the selected step, without the skipped ones. A notice names the lesson and branch that they came from, and counts the steps that were skipped up to there. That lesson keeps its branches and my place.
- On a branch of 10,000 steps, each key takes under a second, wherever in the list I took messages from. A held ← or → is done within 2 seconds of my letting go, with no press lost.
- A save has every lesson's branches and the place in each. It also keeps any branches that only the file has, as when two copies of the program share it, and those appear at the next start.
- When two copies of the program share a file, the last to save sets the place in every lesson, even one that it never played.
- Nothing is saved unasked. `q` asks first if there are unsaved moves, but Ctrl-C (exit code 130) or a signal leaves at once, without saving or asking.
- A file that's damaged, or isn't this program's, is never overwritten. At the start, the program says why and exits with 1.
- The program opens at the list of lessons, or where the student left off if the file exists.
- The list opens with my lesson highlighted, which at a first start is lesson 1. Only Enter changes my lesson, and until then other keys act on the one that I was in. Esc, `l`, or Enter on that lesson returns to its board, with my picked server, picked message and next hint as they were.
- Help that I opened from the list closes back to it, by Esc, `?` or `l`, with its highlight where it was. Otherwise it closes to the board.
