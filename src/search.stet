// Finds a shortest way through the heap, for the explanations.
import ./heap { Address, Heap }

// Returns the objects on a shortest walk from any of `starts` to `end`, with both ends. Of equally
// short walks, it's the one from the earliest start, and then the one that follows a first pointer
// before a second. The search is breadth first, so the queue is always in that order.
pub fn shortest_walk(heap: Heap, starts: [Address], end: Address) -> List<Address>? {
  var walks = Deque<List<Address>>(), seen = Set<Address>()
  for start in starts { walks.push_back([start]) }
  while walks.pop_front() is some(walk) {
    last = walk[walk.size - 1]
    if last == end { return walk }
    if not seen.add(last) { continue }
    for pointer in heap.object(last).fields {
      if pointer is some(target) { walks.push_back(walk + [target]) }
    }
  }

  none
}
