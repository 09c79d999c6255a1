# Step Through Garbage Collection

Wire objects together on a toy heap, predict which will die, and step a generational collector forward and backward as it marks, frees, moves and promotes them. Every step comes with an explanation.

    stet build && tmp/main

It needs a UTF-8 terminal of at least 80×24, and uses more room if there is any.

     ROOTS              YOUNG SPACE
     ╭──╮╭──╮╭──╮╭──╮   ╭y1───✓─╮ ╭y2─────╮ ╭y3───✓─╮ ┏y4━━━✓━┓ ╭y5╌╌╌╌╌╮ ╭y6╌╌╌╌╌╮
     │1 ││2 ││3 ││4 │   │A age 0│ │B age 0│ │C age 0│ ┃D age 0┃ ╎       ╎ ╎       ╎
     │o1││··││··││··│   │··   ··│ │··   ··│ │y4   ··│ ┃··   ··┃ ╎       ╎ ╎       ╎
     ╰┬─╯╰──╯╰──╯╰──╯   ╰───▲───╯ ╰───────╯ ╰─┳─▲───╯ ┗━━━▲━━━┛ ╰╌╌╌╌╌╌╌╯ ╰╌╌╌╌╌╌╌╯
      │                     │                 ┗━│━━━━━━━━━┛
      │╭────────────────────╯                   │
      ││                                        │
      ╰│─╮       ╭──────────────────────────────╯
       │ │       │
       │ │       │
       │ │       │
     ╭─┴─▼───╮ ╭─┴─────╮ ╭╌╌╌╌╌╌╌╮ ╭╌╌╌╌╌╌╌╮ ╭╌╌╌╌╌╌╌╮ ╭╌╌╌╌╌╌╌╮ ╭╌╌╌╌╌╌╌╮ ╭╌╌╌╌╌╌╌╮
     │y1   ··│ │y3   ··│ ╎       ╎ ╎       ╎ ╎       ╎ ╎       ╎ ╎       ╎ ╎       ╎
     │E   old│ │F   old│ ╎       ╎ ╎       ╎ ╎       ╎ ╎       ╎ ╎       ╎ ╎       ╎
     ╰o1─────╯ ╰o2─────╯ ╰o3╌╌╌╌╌╯ ╰o4╌╌╌╌╌╯ ╰o5╌╌╌╌╌╯ ╰o6╌╌╌╌╌╯ ╰o7╌╌╌╌╌╯ ╰o8╌╌╌╌╌╯
     OLD SPACE  remembered: E→A F→C
    ── Minor collection, step 5 of 10 ──  start [mark] sweep  move & promote  done
     C points to D, so D is marked too. The path here is F → C → D. The dead old
     object F keeps D alive: no root reaches either, but a minor collection can't
     tell.

     Space step forward  b step back  Enter finish  r rewind
     ? help  q quit

Each box is a root or a cell of memory. An object has a letter, an age and two pointers, which hold addresses such as `y3` or `o1`. Arrows that join lead to the same object, and others only cross. If the window is too short for every arrow, the board says how many are left out, and always draws those of the current step or of your selection.

## Try it
1. The first scene is open. Type `Bd` and `Dd` to flag B and D as the ones that will die.
2. Press `m` for a minor collection, and then Space to step forward and `b` to step back. Enter skips to the end, where your prediction is judged.
3. Type `s4`, `m` and Enter to see a dead old object keep two young ones alive. Then type `r`, `f` and Enter to rewind, and watch a full collection free them.
4. Type `r`, and then `Dw` to ask why D lives through one kind of collection and not the other.

| Key | What it does |
|-|-|
| Arrows, `1` to `4`, `A` to `Z` | Select a place, a root, or an object by its capital letter |
| `n` | Make an object in young space |
| `l`, then a letter, or arrows and Enter | Link the selected root or object to an object |
| `x`, then a letter | Cut the link from the selected root or object to that object. Enter cuts an only link too |
| Esc | Take back a question |
| `d` | Flag or unflag an object that you expect to die |
| `a` | Predict that all will survive, in place of any flags, or withdraw that |
| `w` | Ask why the selected object would live or die |
| `m`, `f` | Start a minor or a full collection |
| Space or `.` | Step forward |
| `b`, `,` or Backspace (Ctrl-H too) | Step back, through edits too |
| Enter, `r` | Finish the collection, or rewind to just before it |
| `p`, then a number and Enter | Open a puzzle. With no number, it's the one after the last that you opened |
| `s`, `?`, `q` | Scenes, help, quit |

With no prediction there's no verdict, so you can just watch. A selected object stays selected when the collector moves it. If it's freed, the selection goes to root 1. After you've stepped back, a prediction discards the steps ahead, as an edit does.

A key with Alt closes the help or clears `w`'s answer, and does nothing else. A terminal sends it as Esc and then that key, so **Esc with another key less than 50 ms behind it counts as Alt.** The exception is Alt-Esc, which counts as Esc twice.

## Asking why
`w` says what a minor collection and a full one, started now, would each do with the selected object. It gives the first of these reasons that's true:
1. A root reaches it, so both keep it. You see a shortest path, such as `root 1 → A → C`.
2. It's old, so only a full collection frees it.
3. A dead old object reaches it, so only a full collection frees it. You see a shortest path from old space, such as `F → C → D`.
4. Both free it. You see which garbage points to it, if any does.

The answer stays until your next key, which does its usual job. You can ask before a collection or at its summary, but not in the middle of one, nor in a puzzle that you haven't answered.

## Puzzles
There are 9999, and a number gives the same one on every machine, so a teacher can set "41 to 50". Each is a heap and a question: what will a minor collection free, or a full one? Every ten (1 to 10, 11 to 20, and so on) has a dead young cycle, an object that only a remembered link saves, one that a dead old object keeps alive, a dead cycle across the two spaces, and one or two collections that free nothing.

Predict with `d` or `a`, and then start the collection that's asked about. That's your answer, and only the first one for each number counts. Until then you can't edit the heap, ask why with `w` or collect it in any other way, but you can change your mind or leave. Afterward it's an ordinary heap.

The score changes when you reach the collection's summary, or go back out of it. Quitting with `q` or Ctrl-C leaves it on the terminal, and nothing is saved:

    Puzzles: 1 of 3 right. Missed: 7, 12.

## The collector
There are 4 roots, 6 young cells and 8 old ones. A collection marks depth first, frees what's unmarked, and slides the survivors together. An object is promoted when it survives its second collection, or later if old space is full. A minor collection starts from the roots and the remembered links, which are the pointers from old space to young space. A full one starts from the roots alone, and collects both spaces.

## What's proved
The proofs are about what the program works out. **Putting that into words, drawing it, and which key does what are only tested,** except where a rule below names a key. The collector is proved to finish without crashing, but the rest of the program isn't, so its rules hold as long as it doesn't crash or hang.

For every heap, and both kinds of collection:
- **Nothing reachable is ever freed.** At every step, each path from a root leads to the same object as it did at the start.
- **Every pointer keeps its target,** even in garbage, unless that target is freed. A survivor never loses a link. No pointer leads to an empty cell, and no two objects share a letter.
- **Exactly the right objects survive.** A full collection keeps those that a root reaches. A minor one also keeps all of old space, and whatever old space reaches. The remembered links are exactly the pointers from old space to young space.
- **A step does one thing.** A marking step leaves the heap as it is, and a sweep step frees one object. A survivor's turn ages that object, moves no other, and promotes it exactly when it's due and there's room. That each marked object gets its marking step, that each survivor gets one turn, and which cell it goes to, are only tested.
- **You're warned when only dead old objects keep a young one alive.** The warning comes at the steps that mark and age that object, in the summary, and at no other time. The old objects that the summary blames are dead, and the search for garbage in old space finds all of it and nothing else. Which objects each sentence then names is only tested.
- **The reason for an object's fate is true.** It's the first of the four reasons that applies, and it matches what each kind of collection does. Its path is in the heap, and none is shorter. What it calls dead or garbage is so, and when both collections free the object, it lists everything that points to it. The choice among equally short paths is only tested.

Whatever you do:
- **You step through the collector's own steps.** They're all saved in order, and your prediction doesn't change them.
- **A collection is never cut short.** From any of its steps, you can step on or finish, and get to its summary with the same prediction.
- **Stepping back restores the heap exactly.** Nothing alters the steps behind you, and a refused action changes nothing. A rewind goes to the heap that the collection started from.
- **A prediction is judged right exactly when it names all the freed objects and no others,** even if none is freed. With a prediction you always get that verdict. Without one you get no verdict, and no remarks along the way. Which remarks a prediction gets is only tested.
- **Taking off the last flag doesn't predict that all will survive.** Making that prediction clears the flags, and withdrawing it leaves no prediction. Any prediction is gone when its collection ends.
- **A collection never passes the selection from one object to another.** Whichever way you go through it, the same object stays selected, or root 1 is selected if that object is gone. A selected root or empty cell stays selected. Stepping through anything else leaves the selection in its place.
- **Each puzzle is scored once, by a prediction on its own heap.** A puzzle opens with no prediction, and can't be edited or collected until you answer. You answer only by starting the collection that's asked about, with a prediction. The answer is right exactly when that prediction is, and it's never changed or taken back.
- **The score doesn't spoil a collection.** It doesn't change as a collection starts or while it runs, and at any other time it counts every answer. The missed puzzles are exactly your wrong answers, in order. The count in the line that's left on quitting is only tested.
- **Asking why changes nothing, and spoils no puzzle.** Asking with `w` leaves the heap, the prediction, the selection, the history and the score as they were. The reason is for the selected object, in the heap as it now is. You can ask anywhere except on a root, on an empty cell, in the middle of a collection or in an unanswered puzzle. That the answer goes at the next key is only tested.
- **`l` and `x` always ask, unless they're refused, and your answer isn't taken as a command.** Asking leaves the heap as it is. While the question waits, no ordinary key quits, steps back, starts a collection, asks anything else, makes an object, or changes the prediction or the score. When they're refused, and which link is made or cut, are only tested.
- **An ordinary key closes the help,** and leaves the heap and the selection as they were. Keys with Ctrl or Alt, and those with no name such as keypad 5, are only tested.

## What's checked as it runs
An edit that stored a pointer to an empty cell would panic, and so would an index that's out of range. The interface then goes back to how it was before that key. No test has caused one.

## What's only tested
- That no keys cause a crash outside the collector, which key does what, that a key for stepping is offered just when it works, and that only `q` works in a terminal that's too small.
- That every key closes the help and clears `w`'s answer, and that one with Alt or with no name does nothing else. Most of that is tried by sending a terminal's bytes to the whole program.
- That edits and flags do what they say and are saved in the history, and that a prediction stays through edits and is dropped by a scene. A generated student's actions are compared with a model.
- The puzzles, all 9999 of them: that each can be made, its size, that no two are alike, that every ten has each kind, that none has changed, and that each opens with all its arrows at 80×24.
- Typing a puzzle's number, which one is next, that an answered puzzle can be edited, and the line that's left on quitting. A generated student's answers and score are compared with the model too.
- That no caption, hint or refusal gives a puzzle's answer away. The same keys are pressed in a puzzle and in one with the same question and objects but another answer, and all that's below the board has to match in words and style. That's done for each object of the first 50 puzzles, and with generated keys in others.
- The order of marking, on examples, and each survivor's final age and cell, which are compared with a model on generated heaps.
- The explanations. A test reads each sentence of a collection back, and checks its names, addresses, paths and cycles against the heap. It fails on a sentence that it doesn't know.
- What `w` says, word for word, which is compared on generated heaps with a model that tries every path, and with both collections.
- The screen. A test reads every box, address, mark and flag, and follows each arrow to its end. It checks which arrows are highlighted, that those of the step or the selection are never left out, and that the explanation, the warning, the verdict, a puzzle's number, question and score, and a prediction that all will survive are shown in full.
