// What the claims mean by a walk, and the lemmas that show that the search misses none, and that
// relate walks to survival. None of this runs.
part of search

pub spec fn points_to(heap: Heap, holder: Address, target: Address) -> Bool {
  any field: Field { heap.target(:field(holder, field)) == target }
}

// Whether there's at least one object, and each points to the next.
pub spec fn is_walk(heap: Heap, walk: [Address]) -> Bool {
  walk.size > 0 and every at in 1..walk.size { points_to(heap, walk[at - 1], walk[at]) }
}

// Whether the search has got to an object by a walk of at most this size, or has one waiting.
spec fn is_covered(
  walks: [List<Address>],
  seen: Set<Address>,
  sizes: [Int; heap_size],
  address: Address,
  size: Int,
) -> Bool {
  (seen.has(address) and sizes[address] <= size)
    or any walk in walks { walk.last() == address and walk.size <= size }
}

// Whether the search has overlooked no start, and no pointer in an object that it has seen.
spec fn is_closed(
  heap: Heap,
  starts: [Address],
  walks: [List<Address>],
  seen: Set<Address>,
  sizes: [Int; heap_size],
) -> Bool {
  (every start in starts { is_covered(walks, seen, sizes, start, 1) })
    and every holder: Address, field: Field {
      if seen.has(holder) and heap.target(:field(holder, field)) is some(target) {
        is_covered(walks, seen, sizes, target, sizes[holder] + 1)
      }
    }
}

proof fn chain_is_covered(
  heap: Heap,
  starts: [Address],
  walks: [List<Address>],
  seen: Set<Address>,
  sizes: [Int; heap_size],
  first: Address,
  fields: [Field],
) {
  about is_closed(heap, starts, walks, seen, sizes), follow_chain(heap, first, fields)

  require is_closed(heap, starts, walks, seen, sizes) and starts.has(first)

  claim if follow_chain(heap, first, fields) is some(end) {
    (seen.has(end) and sizes[end] <= fields.size + 1)
      or any walk in walks { walk.size <= fields.size + 1 }
  }

  if fields.size > 0 {
    chain_is_covered(heap, starts, walks, seen, sizes, first, fields[..fields.size - 1])
  }
}

// What a survivor leads to survives too.
pub proof fn walk_survives(heap: Heap, kind: Kind, walk: [Address]) {
  require is_walk(heap, walk) and should_survive(heap, kind, walk[0])
  claim should_survive(heap, kind, walk[walk.size - 1])

  if walk.size > 1 {
    walk_survives(heap, kind, walk[..walk.size - 1])
    prove every field: Field {
      if heap.target(:field(walk[walk.size - 2], field)) == walk[walk.size - 1] {
        should_survive(heap, kind, walk[walk.size - 1])
      }
    } by {
      target_survives(heap, kind, :field(walk[walk.size - 2], field), walk[walk.size - 1])
    }
  }
}

// A path from a root is a chain from the object that the root points to.
pub proof fn path_is_chain(heap: Heap, root: Root, fields: [Field]) {
  claim follow(heap, root, fields)
    == if heap.roots[root] is some(first) { follow_chain(heap, first, fields) } else { none }

  if fields.size > 0 { path_is_chain(heap, root, fields[..fields.size - 1]) }
}

// A chain can't lead from an empty cell to an object.
pub proof fn chain_starts_at_an_object(heap: Heap, first: Address, fields: [Field]) {
  claim if follow_chain(heap, first, fields) is some(end) and heap.is_used(end) {
    heap.is_used(first)
  }

  if fields.size > 0 {
    chain_starts_at_an_object(heap, first, fields[..fields.size - 1])
  }
}
