# Reviews

## 2027-01-06, at e22738a
One minor bug, in speed. I found no wrong verdict, lost history or panic.

### What I tried
All of it was in the built program, on a terminal of 80 by 24 unless it says otherwise.
- About 20,000 random moves across the lessons, some 450 of them giving up, with rewinds, branches, comparisons, replays, playing on, saves and restarts. The cards, verdicts, places, "=" and "≠" marks and saved files all matched a separate model, written for this review. Nothing was cut short.
- About 60 runs of 300 random keys on every page, typed singly and then all at once, with the same results. Resizing each page, from 0 by 0 to 500 by 200. The ticket's cases 1, 2 and 7.
- Files that were empty, cut short, doubled, nested, impossible, replaced or removed while open, reached by a link, oddly named, shared by two copies, or saved by two older builds. Piping the program into itself.
- Branches of up to 20,000 steps, one with 833 wins, and 300 branches of 9,000 steps.

### Bugs
1. **Minor: a replay of 10,000 steps can take over 2 s a key, and a held key locks the program up for a minute.**
   - Input: in lesson 5, `t` 5,000 times, Page Down to the last message, and `d` 5,000 times. This writes that branch, for `tmp/main slow.json`:

         python3 -c 'import json; print(json.dumps({"lesson": "own_vote", "histories": [{"lesson": "own_vote", "branch": 0, "step": 10000, "branches": [[{"time_out": "s1"}] * 5000 + [{"duplicate": 19999}] * 5000]}]}))' > slow.json

     Press `r`, End, ↑ and Enter. Or, on the board, hold ← for 3 s, which is 90 presses.
   - Right answer: each key takes under a second. README.md says "Replaying 10,000 steps and playing on from them take under a second a key". With `"duplicate": 0` in the same file, the 90 presses are done as the key is let go.
   - What it did: the four keys took 1.8, 1.2, 1.4 and 2.3 s, and the 90 presses took 69 s. With 5,000 drops from the middle of the list in place of the duplicates, Enter took 2.7 s. With 10,000 timeouts and 10,000 such drops, it took 10 s. With 1,000 of each, no key took 0.2 s, so only a very long session meets this.

### For the owner to decide
I saw each of these. All but the last are named in NOTES.md or README.md.
1. **A leader that gives up keeps its vote, though the ticket says that it takes it back.** In lesson 1, time out S1 and S5, elect S1 with S2 and S3, and press `g` on S1. It then refuses S5's request. I'd keep this: with that vote and S4's, S5 would win term 1 too, which SPEC.md rules out. It's the open question in NOTES.md.
2. **Unsaved moves go without a question at Ctrl-C or a hangup,** which is what closing the terminal's window sends. After `t` and either of those, there's no file.
3. **A second copy's save moves your place, and can renumber your branches.** Open two copies on a new file. One saves lesson 1 at step 2, and the other then saves having played only lesson 2: lesson 1 is back at step 0. If each starts a branch and saves, the first one's branch 2 becomes branch 3. No moves are lost.
4. **One server can win a term twice, and the verdict is OK.** In lesson 8, elect S1 with S2 and S3, crash and restart it, and elect it with S4 and S5. The checker lists two wins of term 1, and the lesson isn't won. A student may think that it should be.
5. **A long path hides why a save failed.** With a path of 162 characters in a missing folder, the notice is "Not saved:" and the start of the path, and the reason is cut off.
