# Reviews

## 2027-01-06, at e22738a
One minor bug, in speed. I found no wrong verdict, lost history or panic.

### What I tried
All of it was in the built program, on a terminal of 80 by 24 unless it says otherwise.
- About 20,000 random moves across the lessons, some 450 of them giving up, with rewinds, branches, comparisons, replays, playing on, saves and restarts. The cards, verdicts, places, "=" and "≠" marks and saved files all matched a separate model, written for this review. Nothing was cut short.
- About 60 runs of 300 random keys on every page, typed singly and then all at once, with the same results. Resizing each page, from 0 by 0 to 500 by 200. The ticket's cases 1, 2 and 7.
- Files that were empty, cut short, doubled, nested, impossible, replaced or removed while open, reached by a link, oddly named, shared by two copies, or saved by two older builds. Piping the program into itself.
- Branches of up to 20,000 steps, one with 833 wins, and 300 branches of 9,000 steps.

### Bugs
1. **Minor: a replay of 10,000 steps can take over 2 s a key, and a held key locks the program up for a minute.**
   - Input: in lesson 5, `t` 5,000 times, Page Down to the last message, and `d` 5,000 times. This writes that branch, for `tmp/main slow.json`:

         python3 -c 'import json; print(json.dumps({"lesson": "own_vote", "histories": [{"lesson": "own_vote", "branch": 0, "step": 10000, "branches": [[{"time_out": "s1"}] * 5000 + [{"duplicate": 19999}] * 5000]}]}))' > slow.json

     Press `r`, End, ↑ and Enter. Or, on the board, hold ← for 3 s, which is 90 presses.
   - Right answer: each key takes under a second. README.md says "Replaying 10,000 steps and playing on from them take under a second a key". With `"duplicate": 0` in the same file, the 90 presses are done as the key is let go.
   - What it did: the four keys took 1.8, 1.2, 1.4 and 2.3 s, and the 90 presses took 69 s. With 5,000 drops from the middle of the list in place of the duplicates, Enter took 2.7 s. With 10,000 timeouts and 10,000 such drops, it took 10 s. With 1,000 of each, no key took 0.2 s, so only a very long session meets this.

### For the owner to decide
I saw each of these. All but the last are named in NOTES.md or README.md.
1. **A leader that gives up keeps its vote, though the ticket says that it takes it back.** In lesson 1, time out S1 and S5, elect S1 with S2 and S3, and press `g` on S1. It then refuses S5's request. I'd keep this: with that vote and S4's, S5 would win term 1 too, which SPEC.md rules out. It's the open question in NOTES.md.
2. **Unsaved moves go without a question at Ctrl-C or a hangup,** which is what closing the terminal's window sends. After `t` and either of those, there's no file.
3. **A second copy's save moves your place, and can renumber your branches.** Open two copies on a new file. One saves lesson 1 at step 2, and the other then saves having played only lesson 2: lesson 1 is back at step 0. If each starts a branch and saves, the first one's branch 2 becomes branch 3. No moves are lost.
4. **One server can win a term twice, and the verdict is OK.** In lesson 8, elect S1 with S2 and S3, crash and restart it, and elect it with S4 and S5. The checker lists two wins of term 1, and the lesson isn't won. A student may think that it should be.
5. **A long path hides why a save failed.** With a path of 162 characters in a missing folder, the notice is "Not saved:" and the start of the path, and the reason is cut off.

## 2027-01-06, a second review, at 01df79f
One minor bug, in the trace of a failure. I found no wrong verdict, lost history or panic. The code hasn't changed since the review above, so its bug and its questions still stand.

### What I tried
All of it was in the built program, where the first review didn't look.
- 368 random failures in lessons 2 to 9, at four sizes from 80 by 24 up, against a separate model: the votes that the checker's page lists and blames, where its Enter rewinds to, and the timeline's marks, flags and forks on about 5,900 screens. Scrolling reached every step in about 1,300 comparisons.
- Every lesson's last hint, reading the traces that they lead to. The ticket's cases 3 to 6. Three winners of one term, and a server that wins twice before its rival does.
- A save that hits a limit on file size, from the question at `q`. 39 kills and signals timed around a save, after which the file was always whole and could be saved again. A file's permissions, and files with unknown or repeated fields, bad numbers or a byte-order mark. I ran as root, so I couldn't try a file that I may not write.
- Pasted text, other terminals' codes for keys, bytes that aren't UTF-8, keys typed during the question at `q`, `NO_COLOR`, and Ctrl-Z with a resize before `fg`.
- A trace of 40,000 lines, and a branch with 2,500 wins. No key took 0.2 s.

### Bugs
1. **Minor: if a server has won a term twice, the trace misses voters that backed both winners.**
   - Input: in lesson 8, time out S1, and elect it with S2 and S3. Crash, restart and time out S1, and elect it with S4 and S5. Crash and restart S2, S4 and S5. Time out S2, and elect it with S4 and S5. That's 23 steps. Press `w`.
   - Right answer: S4's and S5's votes are blamed. Each voted for both winners in term 1, and both counted them: the two leaders' cards say "has S1 S4 S5" and "has S2 S4 S5". NOTES.md says that the votes responsible are "both votes of a voter that backed both winners in the term".
   - What it did: it rightly reports a failure, but blames only S2. The panel says "S1 won t1 at 5: S1 S2! S3" and "S2 won t1 at 23: S2! S4 S5". Neither it nor the trace has S1's win at step 12, by which S1 now leads, and the timeline flags no vote of S4 or S5.
   - README.md calls it proved that the trace "has every fault in the two winners' votes". The claims say that of just one win for each winner.

### For the owner to decide
I saw each of these.
1. **The checker doesn't mention a third winner of a term.** In lesson 2, time out S1, S4 and S5, and elect each with S2 and S3. Three cards say "leader", but the checker says "two winners of term 1", and flags no vote for S5. README.md does say that it reports the failure that happened first.
2. **A server can make itself stale.** In lesson 8, time out S1 twice, and elect it with S2 and S3. Crash, restart and time it out, and elect it with S4 and S5. The checker says "S1 still leads term 1, but S1 has won term 2", and `w` speaks of its successor. That follows NOTES.md, but may puzzle a student.
3. **Esc in the list of lessons doesn't cancel.** On lesson 1's board, `l`, ↓ and Esc open lesson 2's. No moves are lost, though an empty board may look as if they were.
