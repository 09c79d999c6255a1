# Step Through Garbage Collection

This is a terminal program for students who want to see why one object survives a garbage collection and its neighbor doesn't. You wire objects together on a toy heap, predict which will die, and step a generational collector forward and backward as it marks, frees, moves and promotes them. Every step comes with an explanation.

## Your first lesson
You need a UTF-8 terminal of at least 80×24. The program uses more room if there is any. Build it and start it from this folder:

    stet build && tmp/main

1. The first scene is open. Type `Bd` and `Dd` to flag B and D as the ones that will die. The capital letter selects an object, and `d` flags it.
2. Press `m` for a minor collection, and then Space to step forward and `b` to step back. Enter skips to the summary at its end, where your prediction is judged.
3. Type `s4` to open the fourth scene, press `m`, and then press Space four times. At 80×24, you'll see this:

```
 ROOTS              YOUNG SPACE
 ╭──╮╭──╮╭──╮╭──╮   ╭y1───✓─╮ ╭y2─────╮ ╭y3───✓─╮ ┏y4━━━✓━┓ ╭y5╌╌╌╌╌╮ ╭y6╌╌╌╌╌╮
 │1 ││2 ││3 ││4 │   │A age 0│ │B age 0│ │C age 0│ ┃D age 0┃ ╎       ╎ ╎       ╎
 │o1││··││··││··│   │··   ··│ │··   ··│ │y4   ··│ ┃··   ··┃ ╎       ╎ ╎       ╎
 ╰┬─╯╰──╯╰──╯╰──╯   ╰───▲───╯ ╰───────╯ ╰─┳─▲───╯ ┗━━━▲━━━┛ ╰╌╌╌╌╌╌╌╯ ╰╌╌╌╌╌╌╌╯
  │                     │                 ┗━│━━━━━━━━━┛
  │╭────────────────────╯                   │
  ││                                        │
  ╰│─╮       ╭──────────────────────────────╯
   │ │       │
   │ │       │
   │ │       │
 ╭─┴─▼───╮ ╭─┴─────╮ ╭╌╌╌╌╌╌╌╮ ╭╌╌╌╌╌╌╌╮ ╭╌╌╌╌╌╌╌╮ ╭╌╌╌╌╌╌╌╮ ╭╌╌╌╌╌╌╌╮ ╭╌╌╌╌╌╌╌╮
 │y1   ··│ │y3   ··│ ╎       ╎ ╎       ╎ ╎       ╎ ╎       ╎ ╎       ╎ ╎       ╎
 │E   old│ │F   old│ ╎       ╎ ╎       ╎ ╎       ╎ ╎       ╎ ╎       ╎ ╎       ╎
 ╰o1─────╯ ╰o2─────╯ ╰o3╌╌╌╌╌╯ ╰o4╌╌╌╌╌╯ ╰o5╌╌╌╌╌╯ ╰o6╌╌╌╌╌╯ ╰o7╌╌╌╌╌╯ ╰o8╌╌╌╌╌╯
 OLD SPACE  remembered: E→A F→C
── Minor collection, step 5 of 10 ──  start [mark] sweep  move & promote  done
 C points to D, so D is marked too. The path here is F → C → D. The dead old
 object F keeps D alive: no root reaches either, but a minor collection can't
 tell.

 Space step forward  b step back  Enter finish  r rewind
 ? help  q quit
```

Each box is a root or a cell of memory. An object has a letter, an age and two pointers, which hold addresses such as `y3` or `o1`. A ✓ means that the collector has marked it. Arrows that join lead to the same object, and others only cross. If the window is too short for every arrow, the board says how many are left out, and always draws those of the current step or of your selection.

4. Press Enter to finish. The dead old object F has kept two young ones alive.
5. Press `r` to rewind, and then `f` and Enter to watch a full collection free them.
6. Press `r` again, and type `Dw` to ask why D lives through one kind of collection and not the other.
7. Press `q` to quit.

## The collector
There are 4 roots, 6 young cells and 8 old ones. A collection marks depth first, frees what's unmarked, and slides the survivors together. An object is promoted to old space when it survives its second collection, or later if old space is full. A minor collection frees only young objects. It starts from the roots and the remembered links, which are the pointers from old space to young space. A full one starts from the roots alone, and collects both spaces.

## The keys
| Key | What it does |
|-|-|
| Arrows, `1` to `4`, `A` to `Z` | Select a place, a root, or an object by its capital letter |
| `n` | Make an object in young space |
| `l`, then a letter, or arrows and Enter | Link the selected root or object to an object |
| `x`, then a letter | Cut the link from the selected root or object to that object. Enter cuts an only link too |
| Esc | Take back a question |
| `d` | Flag or unflag an object that you expect to die |
| `a` | Predict that all will survive, in place of any flags, or withdraw that |
| `w` | Ask why the selected object would live or die |
| `m`, `f` | Start a minor or a full collection |
| Space or `.` | Step forward |
| `b`, `,` or Backspace (Ctrl-H too) | Step back, through edits too |
| Enter, `r` | Finish the collection, or rewind to just before it |
| `p`, then a number and Enter | Open a puzzle. With no number, it's the one after the last that you opened |
| `s`, `?`, `q` | Scenes, help, quit |

With no prediction there's no verdict, so you can just watch. A selected object stays selected when the collector moves it. If it's freed, the selection goes to root 1. After you've stepped back, a prediction discards the steps ahead, as an edit does.

## Asking why
`w` says what a minor collection and a full one, started now, would each do with the selected object. It gives the first of these reasons that's true:
1. A root reaches it, so both keep it. You see a shortest path, such as `root 1 → A → C`.
2. It's old, so only a full collection frees it.
3. A dead old object reaches it, so only a full collection frees it. You see a shortest path from old space, such as `F → C → D`.
4. Both free it. You see which garbage points to it, if any does.

The answer stays until your next key, which does its usual job. You can ask before a collection or at its summary, but not in the middle of one, nor in a puzzle that you haven't answered.

## Puzzles
There are 9999, and a number gives the same one on every machine, so a teacher can set "41 to 50". Each is a heap and a question: what will a minor collection free, or a full one? Every ten (1 to 10, 11 to 20, and so on) has a dead young cycle, an object that only a remembered link saves, one that a dead old object keeps alive, a dead cycle across the two spaces, and one or two collections that free nothing.

Predict with `d` or `a`, and then start the collection that's asked about. That's your answer, and only the first one for each number counts. Until then you can't edit the heap, ask why with `w` or collect it in any other way, but you can change your mind or leave. Afterward it's an ordinary heap.

The score changes when you reach the collection's summary, or go back out of it. Quitting with `q` or Ctrl-C leaves it on the terminal, and nothing is saved:

    Puzzles: 1 of 3 right. Missed: 7, 12.

## Alt and Esc
A key with Alt closes the help or clears `w`'s answer, and does nothing else. A terminal sends it as Esc and then that key, so **Esc with another key less than 50 ms behind it counts as Alt.** The exception is Alt-Esc, which counts as Esc twice.

## What's proved
The proofs are about what the program works out, and not about how that's worded or drawn. The collector is proved to finish without crashing, but the rest of the program isn't, so its rules hold as long as it doesn't crash or hang. The last section lists what the proofs leave to the tests.

These rules are proved for every heap, and for both kinds of collection:
- **Nothing reachable is ever freed.** At every step, each path from a root leads to the same object as it did at the start.
- **Every pointer keeps its target,** even in garbage, unless that target is freed. A survivor never loses a link. No pointer leads to an empty cell, and no two objects share a letter.
- **Exactly the right objects survive.** A full collection keeps those that a root reaches. A minor one also keeps all of old space, and whatever old space reaches. The remembered links are exactly the pointers from old space to young space.
- **A step does one thing.** A marking step leaves the heap as it is, and a sweep step frees one object. A survivor's turn ages that object, moves no other, and promotes it exactly when it's due and there's room.
- **You're warned when only dead old objects keep a young one alive.** The warning comes at the steps that mark and age that object, in the summary, and at no other time. The old objects that the summary blames are dead, and the search for garbage in old space finds all of it and nothing else.
- **The reason for an object's fate is true.** It's the first of the four reasons that applies, and it matches what each kind of collection does. Its path is in the heap, and none is shorter. What it calls dead or garbage is so, and when both collections free the object, it lists everything that points to it.

These are proved whatever you do. An ordinary key is one that the program has a name for, pressed without a modifier such as Ctrl or Alt.
- **You step through the collector's own steps.** They're all saved in order, and your prediction doesn't change them.
- **A collection is never cut short.** From any of its steps, you can step on or finish, and get to its summary with the same prediction.
- **Stepping back restores the heap exactly.** Nothing alters the steps behind you, and a refused action changes nothing. A rewind goes to the heap that the collection started from.
- **A prediction is judged right exactly when it names all the freed objects and no others,** even if none is freed. With a prediction you always get that verdict. Without one you get no verdict, and no remarks along the way.
- **Taking off the last flag doesn't predict that all will survive.** Making that prediction clears the flags, and withdrawing it leaves no prediction. Any prediction is gone when its collection ends.
- **A collection never passes the selection from one object to another.** Whichever way you go through it, the same object stays selected, or root 1 is selected if that object is gone. A selected root or empty cell stays selected. Stepping through anything else leaves the selection in its place.
- **Each puzzle is scored once, by a prediction on its own heap.** A puzzle opens with no prediction, and can't be edited or collected until you answer. You answer only by starting the collection that's asked about, with a prediction. The answer is right exactly when that prediction is, and it's never changed or taken back.
- **The score doesn't spoil a collection.** It doesn't change as a collection starts or while it runs, and at any other time it counts every answer. The missed puzzles are exactly your wrong answers, in order.
- **Asking why changes nothing, and spoils no puzzle.** Asking with `w` leaves the heap, the prediction, the selection, the history and the score as they were. The reason is for the selected object, in the heap as it now is. You can ask anywhere except on a root, on an empty cell, in the middle of a collection or in an unanswered puzzle.
- **`l` and `x` always ask, unless they're refused, and your answer isn't taken as a command.** Asking leaves the heap as it is. While the question waits, no ordinary key quits, steps back, starts a collection, asks anything else, makes an object, or changes the prediction or the score.
- **An ordinary key closes the help,** and leaves the heap and the selection as they were.

## What's checked as it runs
An edit that stored a pointer to an empty cell would panic, and so would an index that's out of range. The interface then goes back to how it was before that key. No test has caused one.

## What's only tested
**The wording, the drawing, and which key does what are only tested,** except where a proved rule names a key. So is everything in this list.
- **The collector's order of work is tested.** Tests check that each marked object gets its marking step, and that each survivor gets one turn. The order of marking is checked on examples. Each survivor's final age and cell are compared with a model on generated heaps.
- **The explanations are read back.** A test reads each sentence of a collection, including the warnings, and checks its names, addresses, paths and cycles against the heap. It fails on a sentence that it doesn't know. Another checks which remarks a prediction gets.
- **What `w` says is compared word for word** with a model that tries every path, and with both collections, on generated heaps. That covers the choice among equally short paths.
- **The screen is read back.** A test reads every box, address, mark and flag, and follows each arrow to its end. It checks which arrows are highlighted, and that those of the step or the selection are never left out. It also checks that the explanation, the warning, the verdict, a puzzle's number, question and score, and a prediction that all will survive are shown in full.
- **Edits and flags are compared with a model,** as a generated student makes them. That checks when `l` and `x` are refused, which link is made or cut, that edits and flags do what they say and are saved in the history, and that a prediction stays through edits and is dropped by a scene.
- **Generated keys are pressed** to check that none causes a crash outside the collector, that a key for stepping is offered just when it works, and that only `q` works in a terminal that's too small.
- **Every kind of key is tried on the help and on `w`'s answer.** That includes keys with Ctrl or Alt, and those with no name, such as keypad 5. Each has to close the help and clear the answer, and one with Alt or with no name has to do nothing else. Most of that is tried by sending a terminal's bytes to the whole program.
- **All 9999 puzzles are checked.** Each can be made, has the right size, is unlike any other, hasn't changed, and opens with all its arrows at 80×24. Every ten has each kind.
- **Playing the puzzles is tested.** That covers typing a number, which puzzle is next, editing one that's answered, and the line that's left on quitting, with its count. A generated student's answers and score are compared with the model too.
- **Puzzles are compared in pairs,** to check that no caption, hint or refusal gives an answer away. The same keys are pressed in a puzzle and in one with the same question and objects but another answer, and all that's below the board has to match in words and style. That's done for each object of the first 50 puzzles, and with generated keys in others.
