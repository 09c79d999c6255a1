# Notes

## Open questions
None.

## What must always hold
1. A collection never frees an object that I can reach from a root.
2. After a move, every pointer still leads to the same object, and no pointer ever leads to an empty cell.
3. A minor collection decides from the roots and the remembered links alone, and frees nothing old. A full collection frees everything that I can't reach.
4. Every step has a sentence that's true of the heap, and when a dead old object keeps a young one alive, it says so.
5. Stepping back gives me exactly the heap that I had, and from any step of a collection I can go on to its end.
6. An arrow on the screen ends at the object that its pointer leads to.
7. I get a verdict just when I made a prediction, and it's right just when the collector freed exactly what I said it would, even if that's nothing. My prediction never changes what it frees.
8. A collection never passes my selection from one object to another.

## Other rules
- The remembered set is always exact: a link is in it for just as long as it goes from old space to young space.
- A move rewrites every pointer to the object in the same step, so there are no forwarding addresses.
- Freeing an object clears the pointers to it in garbage that hasn't been swept yet.
- Both kinds of collection age and promote young survivors. An age stops counting at 2.
- Making an object when young space is full is refused, and doesn't start a collection.
- Any object can be linked from or to, even one that's unreachable, and an object can point to itself.
- Linking from a root overwrites it. An object can't have a third link, or two to the same object.
- New objects take letters in turn round the alphabet, and skip those in use.
- In the middle of a collection, the heap can't be edited and a scene can't be opened.
- Opening a scene is a step in the history. An edit, a collection or a scene discards the steps ahead of it.
- A collection's summary lists all the garbage that's left in old space, including any that it has just promoted.
- A prediction is either some flags, or that all will survive. Making one is a step in the history. It stays through edits, lasts for one collection, and is dropped when a scene opens.
- Predicting that all will survive clears the flags, and withdrawing it doesn't bring them back. Flagging an object replaces it, and taking off the last flag leaves no prediction.
- That prediction is on the screen for as long as it stands. It's refused in the middle of a collection, and on a heap with no objects.
- While a link or a cut is waiting for a letter, `a` means object A.
- No scene's introduction gives away its answer.
- A selected object stays selected when the collector moves it, and when I step back or rewind over that move. When it's freed, the selection goes to root 1, and stepping back leaves it there.
- A selected root or empty cell stays selected, and an object that arrives in that cell is then the selected object.
- The selection stays in its place when I step through edits and scenes.
- If the window is too short for every arrow, the board says how many are left out. Those of the selected object, or of the current step, are always drawn, and each box always shows its pointers' addresses.
- Any key closes the help and does nothing else, except that Ctrl-C still quits, Ctrl-Z suspends and Ctrl-L redraws.
- While the terminal is too small to show the heap, keys don't reach it, and q always quits.
- Nothing is saved between runs.
