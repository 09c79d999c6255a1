# Notes

## Open questions
None.

## What must always hold
1. A collection never frees an object that I can reach from a root.
2. After a move, every pointer still leads to the same object, and no pointer ever leads to an empty cell.
3. A minor collection decides from the roots and the remembered links alone, and frees nothing old. A full collection frees everything that I can't reach.
4. Every step has a sentence that's true of the heap, and when a dead old object keeps a young one alive, it says so.
5. Stepping back gives me exactly the heap that I had, and from any step of a collection I can go on to its end.
6. An arrow on the screen ends at the object that its pointer leads to.
7. I get a verdict just when I made a prediction, and it's right just when the collector freed exactly what I said it would, even if that's nothing. My prediction never changes what it frees.
8. A collection never passes my selection from one object to another.
9. My score counts each puzzle once, by the prediction that I made on its own heap before the program had shown me any of its answer.
10. What `w` says of an object is what each collection, started now, would do to it, and every link in its path is in the heap.
11. Asking with `w` leaves the heap, my prediction, my selection and the history as they were.
12. A key that answers a question or closes the help never also acts as a command. Ctrl-C, Ctrl-Z and Ctrl-L aren't commands, and work everywhere.
13. The arrows of the current step, or of my selection, are always drawn.
14. Nothing that I'm told before I answer a puzzle gives its answer away.

## Other rules
- The remembered set is always exact: a link is in it for just as long as it goes from old space to young space.
- A move rewrites every pointer to the object in the same step, so there are no forwarding addresses.
- Freeing an object clears the pointers to it in garbage that hasn't been swept yet.
- Both kinds of collection age and promote young survivors. An age stops counting at 2.
- Making an object when young space is full is refused, and doesn't start a collection.
- Any object can be linked from or to, even one that's unreachable, and an object can point to itself.
- Linking from a root overwrites it. An object can't have a third link, or two to the same object.
- New objects take letters in turn round the alphabet, and skip those in use.
- In the middle of a collection, the heap can't be edited and neither a scene nor a puzzle can be opened.
- Opening a scene or a puzzle is a step in the history, and selects root 1. An edit, a collection, a scene or a puzzle discards the steps ahead of it, and so does making, changing or withdrawing a prediction.
- A collection's summary lists all the garbage that's left in old space, including any that it has just promoted.
- A prediction is either some flags, or that all will survive. Making one is a step in the history. It stays through edits, lasts for one collection, and is dropped when a scene or a puzzle opens.
- Predicting that all will survive clears the flags, and withdrawing it doesn't bring them back. Flagging an object replaces it, and taking off the last flag leaves no prediction.
- That prediction is on the screen for as long as it stands. It's refused in the middle of a collection, and on a heap with no objects.
- `x` asks which link even if there's only one, and is refused at once if there's none. Where there are two, Enter does nothing. A letter that isn't a target's is refused, and the question stays.
- While a link or a cut is waiting for a letter, `a` means object A, `p` object P, and `w` object W.
- No scene's introduction gives away its answer.
- A selected object stays selected when the collector moves it, and when I step back or rewind over that move. When it's freed, the selection goes to root 1, and stepping back leaves it there.
- A selected root or empty cell stays selected, and an object that arrives in that cell is then the selected object.
- The selection stays in its place when I step through edits, scenes and puzzles.
- If the window is too short for every arrow, the board says how many are left out. Each box always shows its pointers' addresses.
- A marking step's arrow is the link that it follows. A survivor's turn has every arrow into it and out of it, whether it moves or not, but highlights only those that a move rewrites. Outside a collection and at its summary, it's all the selection's arrows that are always drawn.
- Any key closes the help and does nothing else, except that Ctrl-C still quits, Ctrl-Z suspends and Ctrl-L redraws.
- A key with Alt does nothing but close the help or clear `w`'s answer. It leaves a question waiting, and a refusal on the screen. So does a key that the program has no name for, such as keypad 5 with Num Lock off.
- While the terminal is too small to show the heap, keys don't reach it, and q always quits.
- Nothing is saved between runs.

## Rules for asking why
- `w` gives the first reason that's true of the selected object: a root reaches it, it's old, a dead old object reaches it, or both collections free it. At a collection's summary, it speaks of the heap as it now is.
- The first and third show a shortest path. Of equally short ones, it's the one from the lowest root or old cell, and then the one that follows a first pointer before a second.
- The last names every object that points to it, itself included, from the lowest cell up.
- The answer takes the explanation's place until my next key, even one that's refused, does nothing or has a modifier. That key does its usual job. A puzzle's row and a prediction that all will survive stay on the screen.
- It's refused on a root, on an empty cell and in the middle of a collection.

## Rules for puzzles
- A puzzle's number is from 1 to 9999. Backspace deletes a digit, a fifth is ignored, and leading zeros count as digits. 0 is refused, and the number can then be corrected. Esc cancels, and `q` quits.
- Enter with no digits opens the number after the last that I opened, whatever I've stepped back over. That's 1 at first, and after 9999.
- A number gives the same puzzle on every run and machine, and no two numbers have the same heap.
- A puzzle has 7 to 10 objects, at least two in each space, and at least two that a root reaches. At 80×24, no arrow is left out until I've answered.
- Every ten has a different puzzle for each of these, in an order that varies. So do 9991 to 9999, though they're only nine.
  1. A minor collection frees a cycle of two or more objects.
  2. A minor collection keeps a reachable object only because of a remembered link.
  3. A dead old object keeps a young one alive.
  4. A full collection frees a cycle that crosses the two spaces.
  5. The collection frees nothing. At most two of the ten are like this.
- Starting the collection that's asked about, with a prediction, is my answer. It's right just when the verdict is.
- Until I've answered, editing, asking why, the other kind of collection and collecting with no prediction are refused, and the hints don't offer the first three. Changing my prediction, stepping and leaving cost nothing.
- Once I've answered a number, its heap is an ordinary one, wherever it is in the history and however often I open it. Its verdicts aren't scored.
- From a puzzle's opening through its later edits and collections, the screen has its number, my score, and either the question or that I've answered.
- The score on the screen changes when I first reach my answer's summary, or step back or rewind out of that collection. Stepping back never takes an answer back, and scenes don't count.
- Quitting by `q` or Ctrl-C leaves one line, such as `Puzzles: 1 of 3 right. Missed: 7, 12.`, which counts an answer whose collection is still running. With none missed there's no second sentence. There's no line if none is answered, or if a signal stops the program.
