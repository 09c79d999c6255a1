# Notes

## Open questions
None.

## What must always hold
1. A collection never frees an object that I can reach from a root.
2. After a move, every pointer still leads to the same object, and no pointer ever leads to an empty cell.
3. A minor collection decides from the roots and the remembered links alone, and frees nothing old. A full collection frees everything that I can't reach.
4. Every step has a sentence that's true of the heap, and when a dead old object keeps a young one alive, it says so.
5. Stepping back gives me exactly the heap that I had.
6. An arrow on the screen ends at the object that its pointer leads to.
7. My prediction is judged by what the collector really freed, and never changes what it frees.
