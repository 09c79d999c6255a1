# Step Through Garbage Collection

Wire objects together on a toy heap, predict which will die, and step a generational collector forward and backward as it marks, frees, moves and promotes them. Every step comes with an explanation.

    stet build && tmp/main

It needs a UTF-8 terminal of at least 80×24, and uses more room if there is any.

     ROOTS              YOUNG SPACE
     ╭──╮╭──╮╭──╮╭──╮   ╭y1───✓─╮ ╭y2─────╮ ╭y3───✓─╮ ┏y4━━━✓━┓ ╭y5╌╌╌╌╌╮ ╭y6╌╌╌╌╌╮
     │1 ││2 ││3 ││4 │   │A age 0│ │B age 0│ │C age 0│ ┃D age 0┃ ╎       ╎ ╎       ╎
     │o1││··││··││··│   │··   ··│ │··   ··│ │y4   ··│ ┃··   ··┃ ╎       ╎ ╎       ╎
     ╰┬─╯╰──╯╰──╯╰──╯   ╰───▲───╯ ╰───────╯ ╰─┳─▲───╯ ┗━━━▲━━━┛ ╰╌╌╌╌╌╌╌╯ ╰╌╌╌╌╌╌╌╯
      │                     │                 ┗━│━━━━━━━━━┛
      │╭────────────────────╯                   │
      ││                                        │
      ╰│─╮       ╭──────────────────────────────╯
       │ │       │
       │ │       │
       │ │       │
     ╭─┴─▼───╮ ╭─┴─────╮ ╭╌╌╌╌╌╌╌╮ ╭╌╌╌╌╌╌╌╮ ╭╌╌╌╌╌╌╌╮ ╭╌╌╌╌╌╌╌╮ ╭╌╌╌╌╌╌╌╮ ╭╌╌╌╌╌╌╌╮
     │y1   ··│ │y3   ··│ ╎       ╎ ╎       ╎ ╎       ╎ ╎       ╎ ╎       ╎ ╎       ╎
     │E   old│ │F   old│ ╎       ╎ ╎       ╎ ╎       ╎ ╎       ╎ ╎       ╎ ╎       ╎
     ╰o1─────╯ ╰o2─────╯ ╰o3╌╌╌╌╌╯ ╰o4╌╌╌╌╌╯ ╰o5╌╌╌╌╌╯ ╰o6╌╌╌╌╌╯ ╰o7╌╌╌╌╌╯ ╰o8╌╌╌╌╌╯
     OLD SPACE  remembered: E→A F→C
    ── Minor collection, step 5 of 10 ──  start [mark] sweep  move & promote  done
     C points to D, so D is marked too. The path here is F → C → D. The dead old
     object F keeps D alive: no root reaches either, but a minor collection can't
     tell.

     Space step forward  b step back  Enter finish  r rewind
     s scenes  ? help  q quit

Each box is a root or a cell of memory. An object has a letter, an age and two pointers, which hold addresses such as `y3` or `o1`. Arrows that join lead to the same object, and others only cross.

## Try it
1. The first scene is open. Type `Bd` and `Dd` to flag B and D as the ones that will die.
2. Press `m` for a minor collection, and then Space to step forward and `b` to step back. Enter skips to the end, where your prediction is judged.
3. Type `s4`, `m` and Enter to see a dead old object keep two young ones alive. Then type `r`, `f` and Enter to rewind, and watch a full collection free them.

| Key | What it does |
|-|-|
| Arrows, `1` to `4`, `A` to `Z` | Select a place, a root, or an object by its capital letter |
| `n` | Make an object in young space |
| `l`, then a letter, or arrows and Enter | Link the selected root or object to an object |
| `x` | Cut a link from the selected root or object |
| `d` | Flag or unflag an object that you expect to die |
| `m`, `f` | Start a minor or a full collection |
| Space or `.` | Step forward |
| `b`, `,` or Backspace | Step back, through edits too |
| Enter, `r` | Finish the collection, or rewind to just before it |
| `s`, `?`, `q` | Scenes, help, quit |

## The collector
There are 4 roots, 6 young cells and 8 old ones. A collection marks depth first, frees what's unmarked, and slides the survivors together. An object is promoted when it survives its second collection, or later if old space is full. A minor collection starts from the roots and the remembered links, which are the pointers from old space to young space. A full one starts from the roots alone, and collects both spaces.

## What's proved
For every heap, and both kinds of collection:
- **Nothing reachable is ever freed.** At every step, every path of pointers from a root leads to the object that it did at the start.
- **After a move, every pointer leads to the same object,** even a pointer in garbage. No pointer ever leads to an empty cell, and no two objects share a letter.
- **Exactly the right objects survive.** After a full collection, they're those that a root reaches. After a minor one, they're those, all of old space, and whatever old space reaches.
- **Stepping never changes the history.** It only moves among whole saved heaps, and recording new ones leaves the earlier ones as they were.

## What's only tested
- That a collection ends, and that no keys cause a crash.
- Ages, promotion and where survivors go, which are compared with a plain model on generated heaps.
- That the keys save the right heaps in the history and show them again, and that edits and flags do what they say.
- The explanations, including the warning about dead old objects, and the verdict on a prediction.
- The drawing. A test follows each arrow on the screen, and checks that it ends at its pointer's target.
