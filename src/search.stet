// Finds a shortest way through the heap, for the explanations.
part walks

import ./heap { Address, Field, Heap, Root, follow, heap_size }
import ./marking { Chain, Kind, follow_chain, should_survive, target_survives }

// Returns the objects on a shortest walk from any of `starts` to `end`, with both ends. Of equally
// short walks, it's the one from the earliest start, and then the one that follows a first pointer
// before a second. The search is breadth first, so the queue is always in that order.
pub fn shortest_walk(heap: Heap, starts: [Address], end: Address) -> List<Address>? {
  claim if result is some(walk) {
    is_walk(heap, walk) and starts.has(walk[0]) and walk.last() == end
  }

  // If there's any way from a start to the end, a walk is found, and it's no longer.
  claim every chain: Chain {
    if starts.has(chain.first) and follow_chain(heap, chain.first, chain.fields) == end {
      result is some(walk) and walk.size <= chain.fields.size + 1
    }
  }

  var walks: List<List<Address>> = starts.map(start => [start]), seen = Set<Address>()

  // The size of the walk that first led to each object that has been seen.
  spec var sizes = [0; heap_size]
  while not walks.is_empty() {
    invariant every waiting in walks { is_walk(heap, waiting) and starts.has(waiting[0]) }
    invariant every a in 0..walks.size {
      every b in a..walks.size { walks[a].size <= walks[b].size <= walks[a].size + 1 }
    }

    invariant every address: Address {
      every waiting in walks {
        if seen.has(address) { sizes[address] <= waiting.size }
      }
    }

    invariant not seen.has(end) and is_closed(heap, starts, walks, seen, sizes)

    walk = walks.remove(0)
    last = walk[walk.size - 1]
    if last == end { return walk }
    if not seen.add(last) { continue }
    spec sizes[last] = walk.size
    for pointer in heap.object(last).fields {
      if pointer is some(target) { walks.push(walk + [target]) }
    }
  }

  none
}
