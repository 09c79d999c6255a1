// Why an object would live or die, if a collection of either kind were started now.
import ./collector { Collection }
import ./heap {
  Address, Field, Heap, Path, Root, follow, has_object, is_reachable, is_young, young_size,
}
import ./marking {
  Chain, Kind, follow_chain, is_held_by_old, old_survives, should_survive, target_survives,
}
import ./search {
  chain_starts_at_an_object, is_walk, path_is_chain, points_to, shortest_walk, walk_survives,
}
import ./words { agreeing, names, walk_names }

// A walk ends at the object that was asked about.
pub type Reason =
  | reachable(root: Root, walk: List<Address>)
  | dead_and_old
  | kept_by_the_dead(walk: List<Address>)
  | garbage(holders: List<Address>)

// Whether the student is told that this kind of collection would keep the object.
spec fn says_kept(reason: Reason, kind: Kind) -> Bool {
  match reason {
    :reachable(_, _) => true
    :dead_and_old | :kept_by_the_dead(_) => kind is :minor
    :garbage(_) => false
  }
}

// Whether all that a reason says is true, and no earlier reason is.
pub spec fn is_first_true(reason: Reason, heap: Heap, address: Address) -> Bool {
  match reason {
    :reachable(root, walk) => is_walk(heap, walk)
      and heap.roots[root] == walk[0]
      and walk.last() == address
      and is_reachable(heap, address)
      and every path: Path {
        if follow(heap, path.root, path.fields) == address { walk.size <= path.fields.size + 1 }
      }
    :dead_and_old => address >= young_size and not is_reachable(heap, address)
    :kept_by_the_dead(walk) => address < young_size
      and not is_reachable(heap, address)
      and is_walk(heap, walk)
      and walk[0] >= young_size
      and not is_reachable(heap, walk[0])
      and walk.last() == address
      and is_held_by_old(heap, address)
      and every chain: Chain {
        if chain.first >= young_size and follow_chain(heap, chain.first, chain.fields) == address {
          walk.size <= chain.fields.size + 1
        }
      }
    :garbage(holders) => not should_survive(heap, :minor, address)
      and (every holder: Address { holders.has(holder) == points_to(heap, holder, address) })
      and every holder in holders { not should_survive(heap, :minor, holder) }
  }
}

// What's said of an object is what any collection of that heap does to it.
pub proof fn agrees_with_the_collector(reason: Reason, address: Address, collection: Collection) {
  require collection.before.is_used(address) and is_first_true(reason, collection.before, address)
  claim says_kept(reason, collection.kind)
    == has_object(collection.after, collection.before.name(address))
}

pub fn reason_for(heap: Heap, address: Address) -> Reason {
  require heap.is_used(address)
  claim is_first_true(result, heap, address)

  from_a_root = shortest_walk(heap, heap.roots.filter_map(pointer => pointer), address)
  prove every path: Path {
    if follow(heap, path.root, path.fields) == address {
      from_a_root is some(walk) and walk.size <= path.fields.size + 1
    }
  } by {
    path_is_chain(heap, path.root, path.fields)
  }

  if from_a_root is some(walk) {
    root = heap.roots.find(walk[0]) else panic("the walk starts at a root")
    proof target_survives(heap, :full, :root(root), walk[0])
    proof walk_survives(heap, :full, walk)
    return :reachable(root, walk)
  }

  if not is_young(address) { return :dead_and_old }

  // No root reaches the object, so any old one that does is dead.
  objects = heap.addresses()
  from_old_space = shortest_walk(heap, objects.filter(other => not is_young(other)), address)
  prove every chain: Chain {
    if chain.first >= young_size and follow_chain(heap, chain.first, chain.fields) == address {
      from_old_space is some(walk) and walk.size <= chain.fields.size + 1
    }
  } by {
    chain_starts_at_an_object(heap, chain.first, chain.fields)
  }

  if from_old_space is some(walk) {
    prove if is_reachable(heap, walk[0]) { is_reachable(heap, address) } by {
      walk_survives(heap, :full, walk)
    }

    proof old_survives(heap, :minor, walk[0])
    proof walk_survives(heap, :minor, walk)
    return :kept_by_the_dead(walk)
  }

  prove every holder: Address, field: Field {
    if should_survive(heap, :minor, holder) and heap.target(:field(holder, field)) == address {
      should_survive(heap, :minor, address)
    }
  } by {
    target_survives(heap, :minor, :field(holder, field), address)
  }

  :garbage(objects.filter(holder => heap.object(holder).fields.has(address)))
}

// This is always two lines that fit the smallest terminal, so that a path isn't split, and the
// board doesn't lose a row.
pub fn in_words(heap: Heap, address: Address, reason: Reason) -> Text {
  name = heap.name(address)
  both = "Both a minor and a full collection would"
  only_full = "A full one would free it, since no root reaches it."
  match reason {
    :reachable(root, walk) =>
      "{both} keep {name}, because a root reaches it:\nroot {root + 1} → {walk_names(heap, walk)}"
    :dead_and_old => "A minor collection would keep {name}, because it's old.\n{only_full}"
    :kept_by_the_dead(walk) => "A minor collection would keep {name}, because the dead old object {heap.name(walk[0])} reaches it:\n{walk_names(heap, walk)}. {only_full}"
    :garbage(holders) => "{both} free {name}.\n{dead_holders(heap, holders)}"
  }
}

fn dead_holders(heap: Heap, holders: [Address]) -> Text {
  if holders.is_empty() { return "Nothing points to it." }
  "Only {names(heap, holders)}, which {agreeing(holders.size, "is garbage, points", "are garbage, point")} to it."
}
