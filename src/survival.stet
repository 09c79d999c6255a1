// Which objects should survive a collection, in terms of paths, and the lemmas that show that
// marking finds exactly those. None of this runs.
part of marking

pub spec fn is_spared(marking: Marking, kind: Kind, address: Address) -> Bool {
  marking.is_marked(address) or not kind.collects(address)
}

// A minor collection has to assume that every old object is alive.
pub spec fn should_survive(heap: Heap, kind: Kind, address: Address) -> Bool {
  is_reachable(heap, address) or (kind is :minor and is_held_by_old(heap, address))
}

// A marking spares exactly what should survive, and marks only objects that could have been freed.
pub spec fn is_exact(marking: Marking, heap: Heap, kind: Kind) -> Bool {
  every address: Address {
    is_spared(marking, kind, address) == should_survive(heap, kind, address)
      and if marking.is_marked(address) { heap.is_used(address) and kind.collects(address) }
  }
}

// Every object that should survive is there, and points to the objects that it did.
pub spec fn leaves_survivors_whole(before: Heap, kind: Kind, after: Heap) -> Bool {
  opaque

  every from: Address {
    if before.cells[from] is some(object) and should_survive(before, kind, from) {
      has_object(after, object.name) and every to: Address, field: Field {
        if is_same_object(before, from, after, to) {
          link_of(after, to, field) == link_of(before, from, field)
        }
      }
    }
  }
}

// A link is only cleared when its target is freed, and a survivor's targets survive too.
pub proof fn survivors_are_whole(before: Heap, kind: Kind, after: Heap) {
  require keeps_links(before, after)
  require every address: Address {
    if before.cells[address] is some(object) and should_survive(before, kind, address) {
      has_object(after, object.name)
    }
  }

  claim leaves_survivors_whole(before, kind, after)

  prove every holder: Address, field: Field, target: Address {
    if should_survive(before, kind, holder) and before.target(:field(holder, field)) == target {
      should_survive(before, kind, target)
    }
  } by {
    target_survives(before, kind, :field(holder, field), target)
  }
}

// A way to get from an object to another, by following one field after another.
pub spec data Chain { first: Address, fields: List<Field> }

pub spec fn follow_chain(heap: Heap, first: Address, fields: [Field]) -> Address? {
  last = fields.last() else return first
  holder = follow_chain(heap, first, fields[..fields.size - 1]) else return none
  heap.target(:field(holder, last))
}

// Whether an address is in old space, or can be reached from there.
pub spec fn is_held_by_old(heap: Heap, address: Address) -> Bool {
  any chain: Chain {
    chain.first >= young_size and follow_chain(heap, chain.first, chain.fields) == address
  }
}

// Whether marking has nothing left to do for a slot: a root or a spared object mustn't point to
// an object that isn't spared.
spec fn is_settled(heap: Heap, marking: Marking, kind: Kind, slot: Slot) -> Bool {
  if slot is :field(holder, _) and not is_spared(marking, kind, holder) { return true }
  target = heap.target(slot) else return true
  is_spared(marking, kind, target)
}

pub proof fn old_survives(heap: Heap, kind: Kind, address: Address) {
  require not kind.collects(address)
  claim should_survive(heap, kind, address)

  spec chain = Chain { first: address, fields: [] }
  prove follow_chain(heap, chain.first, chain.fields) == address
}

pub proof fn target_survives(heap: Heap, kind: Kind, slot: Slot, target: Address) {
  require heap.target(slot) == target
  require if slot is :field(holder, _) { should_survive(heap, kind, holder) }
  claim should_survive(heap, kind, target)

  match slot {
    :root(root) => {
      spec path = Path { root, fields: [] }
      prove follow(heap, path.root, path.fields) == target
    }
    :field(holder, field) => {
      prove every path: Path {
        if follow(heap, path.root, path.fields) == holder { is_reachable(heap, target) }
      } by {
        spec longer = Path { root: path.root, fields: path.fields + [field] }
        prove follow(heap, longer.root, longer.fields) == target
      }

      prove every chain: Chain {
        if chain.first >= young_size and follow_chain(heap, chain.first, chain.fields) == holder {
          is_held_by_old(heap, target)
        }
      } by {
        spec longer = Chain { first: chain.first, fields: chain.fields + [field] }
        prove follow_chain(heap, longer.first, longer.fields) == target
      }
    }
  }
}

proof fn survivor_is_spared(heap: Heap, marking: Marking, kind: Kind, address: Address) {
  require every slot: Slot { is_settled(heap, marking, kind, slot) }
  require should_survive(heap, kind, address)
  claim is_spared(marking, kind, address)

  prove every path: Path {
    if follow(heap, path.root, path.fields) == address { is_spared(marking, kind, address) }
  } by {
    path_is_spared(heap, marking, kind, path.root, path.fields)
  }

  prove every chain: Chain {
    if not kind.collects(chain.first) and follow_chain(heap, chain.first, chain.fields) == address {
      is_spared(marking, kind, address)
    }
  } by {
    chain_is_spared(heap, marking, kind, chain.first, chain.fields)
  }
}

proof fn path_is_spared(heap: Heap, marking: Marking, kind: Kind, root: Root, fields: [Field]) {
  require every slot: Slot { is_settled(heap, marking, kind, slot) }
  claim if follow(heap, root, fields) is some(end) { is_spared(marking, kind, end) }

  prove is_settled(heap, marking, kind, :root(root))

  if fields.last() is some(last) {
    path_is_spared(heap, marking, kind, root, fields[..fields.size - 1])
  }
}

proof fn chain_is_spared(
  heap: Heap,
  marking: Marking,
  kind: Kind,
  first: Address,
  fields: [Field],
) {
  require every slot: Slot { is_settled(heap, marking, kind, slot) }
  require is_spared(marking, kind, first)
  claim if follow_chain(heap, first, fields) is some(end) { is_spared(marking, kind, end) }

  if fields.last() is some(last) {
    chain_is_spared(heap, marking, kind, first, fields[..fields.size - 1])
  }
}
