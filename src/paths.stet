// What the claims mean by "reachable" and "the same object". None of this runs.
part of heap

// A way to get to an object: start at a root, and then follow one field after another.
pub spec data Path { root: Root, fields: List<Field> }

// Where a path leads, or none if it meets a slot that has no pointer.
pub spec fn follow(heap: Heap, root: Root, fields: [Field]) -> Address? {
  last = fields.last() else return heap.roots[root]
  holder = follow(heap, root, fields[..fields.size - 1]) else return none
  heap.target(:field(holder, last))
}

pub spec fn is_reachable(heap: Heap, address: Address) -> Bool {
  any path: Path { follow(heap, path.root, path.fields) == address }
}

// The name of the object that a pointer leads to.
pub spec fn name_at(heap: Heap, pointer: Address?) -> Name? {
  address = pointer else return none
  heap.cells[address]?.name
}

pub spec fn age_at(heap: Heap, address: Address) -> Int { heap.cells[address]?.age else 0 }

pub spec fn has_object(heap: Heap, name: Name) -> Bool {
  any address: Address { name_at(heap, address) == name }
}

pub spec fn name_at_end(heap: Heap, path: Path) -> Name? {
  name_at(heap, follow(heap, path.root, path.fields))
}

// A program can't tell two heaps apart if every path leads to the same object in both.
pub spec fn looks_the_same(before: Heap, after: Heap) -> Bool {
  every path: Path { name_at_end(after, path) == name_at_end(before, path) }
}

// The name of the object that a field leads to.
pub spec fn link_of(heap: Heap, holder: Address, field: Field) -> Name? {
  name_at(heap, heap.target(:field(holder, field)))
}

// Whether two cells, of an earlier and a later heap, hold the same object.
pub spec fn is_same_object(before: Heap, from: Address, after: Heap, to: Address) -> Bool {
  before.is_used(from) and name_at(after, to) == name_at(before, from)
}

// No object is new, and those that are left, even in garbage, point to the objects that they did.
// A pointer is cleared only if its target is gone.
pub spec fn keeps_links(before: Heap, after: Heap) -> Bool {
  opaque

  (every name: Name {
    if has_object(after, name) { has_object(before, name) }
  })
    and every from: Address, to: Address, field: Field {
      link = link_of(before, from, field)
      if is_same_object(before, from, after, to) {
        link_of(after, to, field)
          == if link is some(name) and has_object(after, name) { link } else { none }
      }
    }
}

pub proof fn links_are_still_kept(first: Heap, second: Heap, third: Heap) {
  require keeps_links(first, second) and keeps_links(second, third)
  claim keeps_links(first, third)
}

// One object is gone, with the pointers to it, and the other objects and pointers are as they were.
pub spec fn is_freed(before: Heap, after: Heap, freed: Address) -> Bool {
  after.cells[freed] is none
    and (every root: Root {
      after.roots[root] == if before.roots[root] == freed { none } else { before.roots[root] }
    })
    and (every holder: Address {
      holder == freed
        or (name_at(after, holder) == name_at(before, holder)
          and age_at(after, holder) == age_at(before, holder))
    })
    and every holder: Address, field: Field {
      pointer = before.target(:field(holder, field))
      holder == freed
        or after.target(:field(holder, field)) == if pointer == freed { none } else { pointer }
    }
}

// One object has a new address, and every pointer, even one in garbage, leads to the same object.
pub spec fn is_moved(before: Heap, after: Heap, from: Address, to: Address) -> Bool {
  after.cells[from] is none
    and (every root: Root {
      name_at(after, after.roots[root]) == name_at(before, before.roots[root])
    })
    and (every holder: Address {
      holder == to
        or name_at(after, if holder == from { to } else { holder }) == name_at(before, holder)
    })
    and every holder: Address, field: Field {
      new_holder = if holder == from { to } else { holder }
      holder == to
        or name_at(after, after.target(:field(new_holder, field)))
          == name_at(before, before.target(:field(holder, field)))
    }
}

proof fn paths_after_moving(
  before: Heap,
  after: Heap,
  from: Address,
  to: Address,
  root: Root,
  fields: [Field],
) {
  require is_moved(before, after, from, to) and not before.is_used(to)
  claim name_at(after, follow(after, root, fields)) == name_at(before, follow(before, root, fields))

  if fields.size > 0 {
    paths_after_moving(before, after, from, to, root, fields[..fields.size - 1])
  }
}
