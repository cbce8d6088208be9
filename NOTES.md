# Notes

## Open questions about the spec
- The spec doesn't name a protocol. This is Raft's election with no log: requests, votes, refusals and heartbeats.
- It doesn't say whether the network may duplicate a message. It may, since one lesson needs that, and real networks do.
- "Two winners of the same term" is read as two different servers, at any two moments of one branch. It's a failure even if the first has crashed or stepped down by then. One server that wins a term twice isn't one.

## Rules that must always hold
1. With every safeguard on, nothing I do gives one term two winners.
2. The checker reports a failure exactly when a term has had two winners. A stale leader from an earlier term is never one.
3. A failure is traced to the votes responsible, and no innocent vote is blamed.
4. Rewinding restores everything exactly.
5. Branching never disturbs the original history.
6. What I save comes back as it was, and saving never loses a history that the file already had.
7. Each lesson removes just one safeguard, and can be won.
