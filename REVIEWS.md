# Reviews

## 2027-01-06, at 62e6eb8
I found two bugs, both in the handling of unusual keys. I found none in the collector, in what `w` says, in the history or in the scoring.

### What I tried
All of it was on the built program, in a terminal of its own, at 80×24 unless another size is given.
- The ticket's seven cases, and an object that points to itself.
- Random edits of the scenes and of answered puzzles, with the screen compared to a model written for this review. That covered about 4,000 answers from `w` (all four reasons, with the choice among equal paths), about 1,300 collections taken a step at a time, their verdicts, stepping back through some of them, and the answers to 68 puzzles.
- Resizing between 1×1 and 1000×300 with the longest path showing, Ctrl-C and `q` in the middle of a puzzle's collection, Ctrl-Z, signals, a closed terminal, no terminal, a paste, and odd keys in the help and after `w`.
- A history of 2,000 full collections of a full heap. Keys slow down as it grows, but by the end they took only about 7 ms each, and the program 104 MB.

### Bugs
1. **In the help, Alt and a letter closes it and then does that letter's job.** It can quit, or use up a puzzle's only answer.
   - Input: `?`, and then Alt-q. A terminal sends that as the bytes `1b 71`, together.
   - Right: the help closes, and nothing else happens. The help says "Press any key to go back", and NOTES.md says "Any key closes the help and does nothing else", except for Ctrl-C, Ctrl-Z and Ctrl-L. Plain `q` only closes it.
   - Seen: the program quits, and the heap and its history are lost.
   - Likewise, `p3`, Enter, `a`, `?`, Alt-m answers puzzle 3 for good, and quitting then prints `Puzzles: 0 of 1 right. Missed: 3.` After `Bd?`, Alt-n makes object F, Alt-f starts a full collection, and Alt-b or Alt-Backspace takes the flag off B.
2. **The keypad's middle key doesn't count as a key.** This one is harmless.
   - Input: `?` or `Cw`, and then keypad 5 with Num Lock off, which xterm sends as `1b 5b 45`.
   - Right: the help closes, or the explanation comes back. NOTES.md says that any key closes the help, and that `w`'s answer goes at the next key, "even one that's refused, does nothing or has a modifier".
   - Seen: the help stays open, and the answer stays. F1 and Ctrl-Space do close the help.

### For the owner to decide
These look deliberate, but a student could be hurt by them.
- **Should a prediction discard the steps ahead?** After `s8nnn1lalblc` and `bbb`, Space would bring the three links back. After `Ad` they're gone for good, with no warning, though a flag doesn't change the heap. Opening a scene also discards the steps ahead, and `b` doesn't bring them back.
- **Should the score be left after a signal?** After `p3`, Enter, `a`, `m` and Enter, SIGTERM or SIGHUP ends the program with no score line, and nothing is saved.
- **Should Alt and a letter do anything outside the help?** Today it does that letter's job, so `p3`, Enter, `a`, Alt-m answers the puzzle. Neither README.md nor NOTES.md says so.

NOTES.md asks whether `w` should work in an unanswered puzzle. I'd keep refusing it, since it would give the answer away.
