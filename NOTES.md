# Notes

## Open questions
None.

## What must always hold
1. A collection never frees an object that I can reach from a root.
2. After a move, every pointer still leads to the same object, and no pointer ever leads to an empty cell.
3. A minor collection decides from the roots and the remembered links alone, and frees nothing old. A full collection frees everything that I can't reach.
4. Every step has a sentence that's true of the heap, and when a dead old object keeps a young one alive, it says so.
5. Stepping back gives me exactly the heap that I had, and from any step of a collection I can go on to its end.
6. An arrow on the screen ends at the object that its pointer leads to. The arrows of the current step, or of my selection, are always drawn.
7. I get a verdict just when I made a prediction, and it's right just when the collector freed exactly what I said it would, even if that's nothing. My prediction never changes what it frees.
8. A collection never passes my selection from one object to another.
9. My score counts each puzzle once, by the prediction that I made on its own heap. Nothing that I'm shown or told before then gives any of its answer away.
10. What `w` says of an object is what each collection, started now, would do to it, and every link in its path is in the heap. Asking leaves the heap, my prediction, my selection and the history as they were.
11. A key that answers a question or closes the help never also acts as a command, and any key closes the help. Ctrl-C, Ctrl-Z and Ctrl-L aren't commands: they quit, suspend and redraw everywhere.

## Other rules
These are the ones that neither SPEC.md nor README.md gives.

### Collecting
- A move rewrites every pointer to the object in the same step, so there are no forwarding addresses.
- Freeing an object clears the pointers to it in garbage that hasn't been swept yet.
- Both kinds of collection age and promote young survivors. An age stops counting at 2.
- A collection's summary lists all the garbage that's left in old space, including any that it has just promoted.
- In the middle of a collection, I can't edit the heap, predict, or open a scene or a puzzle.

### Editing and scenes
- Making an object when young space is full is refused, and doesn't start a collection.
- New objects take letters in turn round the alphabet, and skip those in use.
- Any object can be linked from or to, even one that's unreachable, and an object can point to itself.
- Linking from a root overwrites it. An object can't have a third link, or two to the same object.
- `x` is refused at once if there's no link. Where there are two, Enter does nothing. A letter that isn't a target's is refused, and the question stays.
- While a link or a cut is waiting, a letter in either case means that object, even `a`, `p` or `w`.
- Opening a scene or a puzzle is a step in the history, and selects root 1. It discards the steps ahead, as starting a collection does.
- No scene's introduction gives away its answer.

### Predicting
- Making, changing or withdrawing a prediction is a step in the history. A prediction stays through edits, and is dropped when a scene or a puzzle opens.
- A prediction that all will survive is on the screen for as long as it stands. Flagging an object replaces it, and it's refused on a heap with no objects.

### The selection and the arrows
- When the selected object is freed and the selection goes to root 1, stepping back leaves it there.
- An object that arrives in a selected empty cell is then the selected object.
- Each box shows its pointers' addresses, even if their arrows are left out.
- A marking step's arrow is the link that it follows. A survivor's turn has every arrow into it and out of it, whether it moves or not, but highlights only those that a move rewrites. Outside a collection and at its summary, it's all the selection's arrows that are always drawn.

### Keys
- A key with Alt, or one that the program has no name for, leaves a question waiting and a refusal on the screen.
- While the terminal is too small to show the heap, `q` quits even if a question was waiting.

### Asking why
- Of equally short paths, `w` shows the one from the lowest root or old cell, and then the one that follows a first pointer before a second.
- The garbage that points to an object is named from the lowest cell up, and can include the object itself.
- The answer takes the explanation's place. A puzzle's row and a prediction that all will survive stay on the screen.

### Puzzles
- In a puzzle's number, Backspace deletes a digit, a fifth is ignored, and leading zeros count as digits. 0 is refused, and the number can then be corrected. `q` still quits.
- Enter with no digits opens puzzle 1 at first, and after 9999. Stepping back doesn't change which is next.
- A puzzle has 7 to 10 objects, at least two in each space, and at least two that a root reaches. At 80×24, no arrow is left out until I've answered.
- Every ten has a different puzzle for each of the five kinds that README.md lists, in an order that varies. So do 9991 to 9999, though they're only nine. The first three kinds ask about a minor collection, and the cycle across the spaces about a full one. The young cycle has at least two objects, and the object that a remembered link saves is reachable.
- Until I've answered, the hints don't offer editing, asking why or the other kind of collection, and stepping costs nothing.
- Once I've answered a number, its heap is an ordinary one wherever it is in the history, and however often I open it.
- From a puzzle's opening through its later edits and collections, the screen has its number, my score, and either the question or that I've answered.
- The line that's left on quitting counts an answer whose collection is still running. With none missed there's no second sentence. There's no line if none is answered, or if a signal stops the program.
