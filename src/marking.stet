// The first phase of a collection, which decides what survives.
part survival

import ./heap {
  Address, Field, Heap, Path, Root, Slot, all_slots, field_count, follow, has_object, heap_size,
  is_reachable, is_same_object, is_young, keeps_links, link_of, young_size,
}

pub type Kind = minor | full

// Whether this kind of collection may free the object at an address.
pub fn Kind.collects(self, address: Address) -> Bool { self is :full or is_young(address) }

pub type Outcome = marked | already_marked | not_followed

// One pointer that the collector looked at, and what came of it.
pub data Visit { slot: Slot, target: Address, outcome: Outcome }

pub data Marking {
  visits: List<Visit> = [],
  // For each marked object, the pointer that led to it first.
  marked_through: [Slot?; heap_size] = [none; heap_size],
}

pub fn Marking.is_marked(self, address: Address) -> Bool { @marked_through[address] is not none }

// The remembered set: every pointer from old space to young space. It's worked out from the heap,
// so that no link, cut or promotion can leave it out of date.
pub fn remembered_links(heap: Heap) -> List<Slot> {
  claim every root: Root { not result.has(:root(root)) }
  claim every holder: Address, field: Field {
    result.has(:field(holder, field))
      == (holder >= young_size
        and heap.target(:field(holder, field)) is some(target)
        and target < young_size)
  }

  all_slots().filter(slot => is_remembered(heap, slot))
}

pub fn is_remembered(heap: Heap, slot: Slot) -> Bool {
  slot is :field(holder, _)
    and not is_young(holder)
    and heap.target(slot) is some(target)
    and is_young(target)
}

fn starting_points(heap: Heap, kind: Kind) -> List<Slot> {
  claim every slot: Slot {
    result.has(slot) == (slot is :root(_) or (kind is :minor and is_remembered(heap, slot)))
  }

  all_slots().filter(slot => slot is :root(_) or (kind is :minor and is_remembered(heap, slot)))
}

// Marks depth first, from the roots and then, in a minor collection, from the remembered links.
pub fn mark(heap: Heap, kind: Kind) -> Marking {
  claim is_exact(result, heap, kind)

  var marking = Marking {}, pending = starting_points(heap, kind).reversed()
  prove every holder: Address {
    if not kind.collects(holder) { should_survive(heap, kind, holder) }
  } by {
    old_survives(heap, kind, holder)
  }

  while pending.pop() is some(slot) {
    decreases (marking.marked_through.count(through => through is none), pending.size)

    // Only survivors are marked, and only a survivor's pointers are followed.
    invariant every address: Address {
      if marking.is_marked(address) { should_survive(heap, kind, address) }
    }

    invariant every address: Address {
      if marking.is_marked(address) { heap.is_used(address) and kind.collects(address) }
    }

    invariant every waiting in pending {
      if waiting is :field(holder, _) { should_survive(heap, kind, holder) }
    }

    // A pointer that still has to be followed is waiting its turn.
    invariant every other: Slot { pending.has(other) or is_settled(heap, marking, kind, other) }

    target = heap.target(slot) else continue
    proof target_survives(heap, kind, slot, target)
    outcome: Outcome = if not kind.collects(target) {
      :not_followed
    } else if marking.is_marked(target) {
      :already_marked
    } else {
      :marked
    }

    marking.visits.push(Visit { slot, target, outcome })
    if outcome is :marked {
      marking.marked_through[target] = slot
      for field in reverse 0..field_count { pending.push(:field(target, field)) }
    }
  }

  prove every address: Address {
    if should_survive(heap, kind, address) { is_spared(marking, kind, address) }
  } by {
    survivor_is_spared(heap, marking, kind, address)
  }

  marking
}
