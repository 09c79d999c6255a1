# Notes

## Open questions
- Should a student be able to predict that nothing dies? Today no flags means no verdict, so a right guess of "all survive", as in a minor collection of scene 6 or 7, is never confirmed. The alternative is to judge every collection, which would scold a student who only wanted to watch.
- Should the cursor follow its object through a collection? Today it stays on its cell, so after selecting C in scene 1 and collecting, it's on E.

## What must always hold
1. A collection never frees an object that I can reach from a root.
2. After a move, every pointer still leads to the same object, and no pointer ever leads to an empty cell.
3. A minor collection decides from the roots and the remembered links alone, and frees nothing old. A full collection frees everything that I can't reach.
4. Every step has a sentence that's true of the heap, and when a dead old object keeps a young one alive, it says so.
5. Stepping back gives me exactly the heap that I had, and from any step of a collection I can go on to its end.
6. An arrow on the screen ends at the object that its pointer leads to.
7. My prediction is judged by what the collector really freed, and never changes what it frees.

## Other rules
- The remembered set is always exact: a link is in it for just as long as it goes from old space to young space.
- A move rewrites every pointer to the object in the same step, so there are no forwarding addresses.
- Freeing an object clears the pointers to it in garbage that hasn't been swept yet.
- Both kinds of collection age and promote young survivors. An age stops counting at 2.
- Making an object when young space is full is refused, and doesn't start a collection.
- Any object can be linked from or to, even one that's unreachable, and an object can point to itself.
- Linking from a root overwrites it. An object can't have a third link, or two to the same object.
- New objects take letters in turn round the alphabet, and skip those in use.
- In the middle of a collection, the heap can't be edited and a scene can't be opened.
- Opening a scene is a step in the history. An edit, a collection or a scene discards the steps ahead of it.
- A collection's summary lists all the garbage that's left in old space, including any that it has just promoted.
- Flags last for one collection. If nothing is flagged, there's no verdict.
- The cursor stays on its cell when objects move, and when I step back.
- If the window is too short for every arrow, the board says how many are left out. Those of the selected object, or of the current step, are always drawn, and each box always shows its pointers' addresses.
- While the terminal is too small to show the heap, keys don't reach it, and q always quits.
- Nothing is saved between runs.
