// What the claims mean by one step following from another. None of this runs.
part of collector

// Whether a step does just what its event says to the heap that the step before it left.
pub spec fn is_next_step(before: Heap, step: Step) -> Bool {
  opaque

  match step.event {
    :began => false
    :visited(_) | :ended => step.heap == before
    :freed(address) => before.is_used(address) and is_freed(before, step.heap, address)
    :kept(from, to) => is_kept(before, step.heap, from, to) and is_well_placed(before, from, to)
  }
}

// Each step follows from the one before it, and the last leaves this heap.
spec fn leads_to(steps: [Step], heap: Heap) -> Bool {
  opaque

  steps.last()?.heap == heap
    and every at in 1..steps.size { is_next_step(steps[at - 1].heap, steps[at]) }
}

// One object is a collection older, and is now at `to`. The others are where they were, no older.
spec fn is_kept(before: Heap, after: Heap, from: Address, to: Address) -> Bool {
  is_same_object(before, from, after, to)
    and (to == from or (not before.is_used(to) and not after.is_used(from)))
    and age_at(after, to) == min(age_at(before, from) + 1, promotion_age)
    and every other: Address {
      other == from
        or other == to
        or (name_at(after, other) == name_at(before, other)
          and age_at(after, other) == age_at(before, other))
    }
}

// A survivor ends up in old space just if it's there already, or it's due and there's room.
spec fn is_well_placed(before: Heap, from: Address, to: Address) -> Bool {
  is_due = age_at(before, from) + 1 >= promotion_age
  has_room = any cell in young_size..heap_size { before.cells[cell] is none }
  (to >= young_size) == (from >= young_size or (is_due and has_room))
}
