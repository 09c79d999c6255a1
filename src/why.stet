// Why an object would live or die, if a collection of either kind were started now.
import ./heap { Address, Heap, Root, is_young }
import ./search { shortest_walk }
import ./words { agreeing, names, walk_names }

// A walk ends at the object that was asked about.
pub type Reason =
  | reachable(root: Root, walk: List<Address>)
  | dead_and_old
  | kept_by_the_dead(walk: List<Address>)
  | garbage(holders: List<Address>)

// Returns the first of the reasons that's true.
pub fn reason_for(heap: Heap, address: Address) -> Reason {
  if shortest_walk(heap, heap.roots.filter_map(pointer => pointer), address) is some(walk) {
    return :reachable(heap.roots.find(walk[0]) else panic("the walk starts at a root"), walk)
  }

  if not is_young(address) { return :dead_and_old }

  // No root reaches the object, so any old one that does is dead.
  objects = heap.addresses()
  if shortest_walk(heap, objects.filter(other => not is_young(other)), address) is some(walk) {
    return :kept_by_the_dead(walk)
  }

  :garbage(objects.filter(holder => heap.object(holder).fields.has(address)))
}

// This is always two lines that fit the smallest terminal, so that a path isn't split, and the
// board doesn't lose a row.
pub fn in_words(heap: Heap, address: Address, reason: Reason) -> Text {
  name = heap.name(address)
  both = "Both a minor and a full collection would"
  only_full = "A full one would free it, since no root reaches it."
  match reason {
    :reachable(root, walk) =>
      "{both} keep {name}, because a root reaches it:\nroot {root + 1} → {walk_names(heap, walk)}"
    :dead_and_old => "A minor collection would keep {name}, because it's old.\n{only_full}"
    :kept_by_the_dead(walk) => "A minor collection would keep {name}, because the dead old object {heap.name(walk[0])} reaches it:\n{walk_names(heap, walk)}. {only_full}"
    :garbage(holders) => "{both} free {name}.\n{dead_holders(heap, holders)}"
  }
}

fn dead_holders(heap: Heap, holders: [Address]) -> Text {
  if holders.is_empty() { return "Nothing points to it." }
  "Only {names(heap, holders)}, which {agreeing(holders.size, "is garbage, points", "are garbage, point")} to it."
}
