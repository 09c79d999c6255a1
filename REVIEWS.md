# Reviews

## 2027-01-06, at 62e6eb8
I found two bugs, both in the handling of unusual keys. I found none in the collector, in what `w` says, in the history or in the scoring.

### What I tried
All of it was on the built program, in a terminal of its own, at 80×24 unless another size is given.
- The ticket's seven cases, and an object that points to itself.
- Random edits of the scenes and of answered puzzles, with the screen compared to a model written for this review. That covered about 4,000 answers from `w` (all four reasons, with the choice among equal paths), about 1,300 collections taken a step at a time, their verdicts, stepping back through some of them, and the answers to 68 puzzles.
- Resizing between 1×1 and 1000×300 with the longest path showing, Ctrl-C and `q` in the middle of a puzzle's collection, Ctrl-Z, signals, a closed terminal, no terminal, a paste, and odd keys in the help and after `w`.
- A history of 2,000 full collections of a full heap. Keys slow down as it grows, but by the end they took only about 7 ms each, and the program 104 MB.

### Bugs
1. **In the help, Alt and a letter closes it and then does that letter's job.** It can quit, or use up a puzzle's only answer.
   - Input: `?`, and then Alt-q. A terminal sends that as the bytes `1b 71`, together.
   - Right: the help closes, and nothing else happens. The help says "Press any key to go back", and NOTES.md says "Any key closes the help and does nothing else", except for Ctrl-C, Ctrl-Z and Ctrl-L. Plain `q` only closes it.
   - Seen: the program quits, and the heap and its history are lost.
   - Likewise, `p3`, Enter, `a`, `?`, Alt-m answers puzzle 3 for good, and quitting then prints `Puzzles: 0 of 1 right. Missed: 3.` After `Bd?`, Alt-n makes object F, Alt-f starts a full collection, and Alt-b or Alt-Backspace takes the flag off B.
2. **The keypad's middle key doesn't count as a key.** This one is harmless.
   - Input: `?` or `Cw`, and then keypad 5 with Num Lock off, which xterm sends as `1b 5b 45`.
   - Right: the help closes, or the explanation comes back. NOTES.md says that any key closes the help, and that `w`'s answer goes at the next key, "even one that's refused, does nothing or has a modifier".
   - Seen: the help stays open, and the answer stays. F1 and Ctrl-Space do close the help.

### For the owner to decide
These look deliberate, but a student could be hurt by them.
- **Should a prediction discard the steps ahead?** After `s8nnn1lalblc` and `bbb`, Space would bring the three links back. After `Ad` they're gone for good, with no warning, though a flag doesn't change the heap. Opening a scene also discards the steps ahead, and `b` doesn't bring them back.
- **Should the score be left after a signal?** After `p3`, Enter, `a`, `m` and Enter, SIGTERM or SIGHUP ends the program with no score line, and nothing is saved.
- **Should Alt and a letter do anything outside the help?** Today it does that letter's job, so `p3`, Enter, `a`, Alt-m answers the puzzle. Neither README.md nor NOTES.md says so.

NOTES.md asks whether `w` should work in an unanswered puzzle. I'd keep refusing it, since it would give the answer away.

## 2027-01-06, a second review, at 882a0db
I looked where the review above didn't: at the arrows, each step's sentences, the selection and the whole set of puzzles. I found one small bug, in the drawing. The code hasn't changed, so the two bugs above still stand.

### What I tried
All of it was on the built program.
- About 94,000 screens of random play, with 3,500 collections started, compared with a model written for this review. Most were at 80×24, and the rest at sizes up to 175×45. About 8,000 had a full heap. I followed every arrow to its end, and checked the count of those left out, the marks, flags, remembered links, selection and score, and the names, addresses and paths in each step's sentences. Play included stepping back and rewinding through edits, scenes and puzzles, editing in the past, reopening puzzles, and names going past Z.
- All 9999 puzzles, read from the screen: their sizes, that no two are alike, that every ten has the five kinds, and that no arrow is left out before the answer. The model's answer to each was judged right, and counted on quitting.
- About 400 screens in tmux, each the same before and after Ctrl-L.
- Keypad Enter, the keys of rxvt and the Linux console, an arrow key whose bytes arrive apart, non-ASCII keys, `NO_COLOR`, `TERM=dumb`, the C locale, and redirected input and output.

### Bugs
1. **A promotion can leave out the very arrow that its sentence is about,** even when it's the selected object's. The heap is right, and the box still shows the address.
   - Input: at 80×24, `p203`, Enter, `Aam`, and then Space ten times.
   - Right: the arrow from A to C is drawn. A is the selected object, this step promotes it, and the sentence says "Now remembered, as old to young: A→C." NOTES.md says of a short window's arrows that "Those of the selected object, or of the current step, are always drawn".
   - Seen: the board says "no room for 1 arrow in a window this short", and that arrow is A→C. No other leads to C, so it looks as if nothing points to it. Arrows that have no part in the step, such as root 1's to D, are drawn. At 80×25 they all are.
   - Likewise, `p61`, Enter, `am` and Space 14 times leaves out D→A as it's announced. Of puzzles 1 to 500, unedited and answered with `a`, this happens in 61, 203, 268, 377 and 438.

### For the owner to decide
- **Should `x` always wait for a letter?** It waits where there are two links, and cuts at once where there's one. So a student who has learned `Bxc` may type a letter that's then taken as a command. `BdDd1xa` cuts root 1's link to A, and then replaces both flags with "all will survive". `s4AlfAxf` cuts, and starts a full collection. `b` undoes those. But if root 1 points to an object Q, `1xq` quits, and the heap is lost.
