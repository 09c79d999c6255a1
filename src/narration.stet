// Explains each step of a collection. The narrator knows more than the collector does: it knows
// what's really reachable, so it can say when a minor collection keeps garbage.
import ./collector { Collection }
import ./heap {
  Address, Field, Heap, Slot, is_reachable, is_young, label, promotion_age, young_size,
}
import ./marking {
  Marking, Visit, is_exact, is_held_by_old, is_remembered, mark, remembered_links, target_survives,
}
import ./search { shortest_walk }
import ./words { agreeing, capitalized, holder_name, holder_names, links, names, walk_names }

// `warning` is empty unless a dead old object is keeping a young one alive.
pub data Explanation { text: Text, warning: Text = "" }

// Whether a young object owes its life to old space, though no root reaches it.
spec fn is_kept_by_the_dead(collection: Collection, address: Address) -> Bool {
  collection.kind is :minor
    and address < young_size
    and is_held_by_old(collection.before, address)
    and not is_reachable(collection.before, address)
}

pub fn explain(collection: Collection, step: Size) -> Explanation {
  // There's a warning when such an object is marked, at its turn and at the end, and at no other
  // time.
  claim (result.warning.size > 0) == match collection.steps[step].event {
    :visited(visit) => visit.outcome is :marked and is_kept_by_the_dead(collection, visit.target)
    :kept(from, _) => is_kept_by_the_dead(collection, from)
    :ended => any address: Address { is_kept_by_the_dead(collection, address) }
    :began | :freed(_) => false
  }

  reachable = mark(collection.before, :full)
  match collection.steps[step].event {
    :began => Explanation { text: beginning(collection) }
    :visited(visit) => Explanation {
      text: visiting(collection, reachable, visit),
      warning: if visit.outcome is :marked {
        step_warning(collection, reachable, visit.target)
      } else {
        ""
      },
    }
    :freed(address) => Explanation { text: freeing(collection.before, address) }
    :kept(from, to) => Explanation {
      text: keeping(collection.steps[step - 1].heap, collection.steps[step].heap, from, to),
      // Each object moves only once, so `from` is also where it was when it was marked.
      warning: step_warning(collection, reachable, from),
    }
    :ended => Explanation {
      text: ending(collection),
      warning: final_warning(collection, reachable),
    }
  }
}

fn beginning(collection: Collection) -> Text {
  if collection.kind is :full {
    return "A full collection looks at both spaces. It starts from the roots alone, so a link out of old space counts only if its holder is reached."
  }

  remembered = remembered_links(collection.before)
  listing = if remembered.is_empty() {
    ", of which there are none"
  } else {
    ": {links(collection.before, remembered)}"
  }

  "A minor collection looks only at young space. It starts from the roots and the remembered links out of old space{listing}."
}

fn visiting(collection: Collection, reachable: Marking, visit: Visit) -> Text {
  heap = collection.before
  holder = holder_name(heap, visit.slot)
  name = heap.name(visit.target)
  uses_remembered = collection.kind is :minor and is_remembered(heap, visit.slot)
  lead = if uses_remembered {
    "The remembered link from old {holder} leads to {name}"
  } else {
    "{capitalized(holder)} points to {name}"
  }

  match visit.outcome {
    :not_followed => "{lead}, which is old. A minor collection assumes that old objects are alive, so it goes no further this way."
    :already_marked => "{lead}, which is already marked, so it isn't traced again."
    :marked if visit.slot is :root(_) => "{lead}, so {name} is marked, and will survive."
    :marked if not uses_remembered => "{lead}, so {name} is marked too. The path here is {route(heap, collection.marking, visit.target)}."
    :marked if reachable.is_marked(visit.target) => "{lead}, so {name} is marked. Without remembered links, the collector would miss {name} and free it, though it's in use: {route(heap, reachable, visit.target)}."
    :marked => "{lead}, so {name} is marked."
  }
}

// Returns the pointers that marking followed to get to an object, from the first to the last.
fn trail(marking: Marking, address: Address) -> List<Slot> {
  var slots = List<Slot>(), next = marking.marked_through[address]
  while next is some(slot) {
    slots.push(slot)
    next = if slot is :field(holder, _) { marking.marked_through[holder] } else { none }
  }

  slots.reversed()
}

fn route(heap: Heap, marking: Marking, address: Address) -> Text {
  holders = trail(marking, address).map(slot => holder_name(heap, slot))
  "{holders.join(" → ")} → {heap.name(address)}"
}

// An object that's kept by the dead is marked although no root can reach it. This is what runs, and
// it's kept apart from the spec function that checks it.
fn is_found_kept_by_the_dead(collection: Collection, reachable: Marking, address: Address) -> Bool {
  proved require is_exact(reachable, collection.before, :full)
  claim result == is_kept_by_the_dead(collection, address)

  collection.marking.is_marked(address) and not reachable.is_marked(address)
}

fn step_warning(collection: Collection, reachable: Marking, address: Address) -> Text {
  proved require is_exact(reachable, collection.before, :full)

  if not is_found_kept_by_the_dead(collection, reachable, address) { return "" }
  keeper = holder_name(collection.before, trail(collection.marking, address)[0])
  name = collection.before.name(address)
  "The dead old object {keeper} keeps {name} alive: no root reaches either, but a minor collection can't tell."
}

// `heap` is the heap before the sweep, which still has the links among the garbage.
fn freeing(heap: Heap, address: Address) -> Text {
  lead = "{heap.name(address)} was never marked, so it's freed."
  pointers = heap.pointers_to(address)
  if pointers.is_empty() { return "{lead} Nothing pointed to it." }
  if cycle_through(heap, address) is some(cycle) {
    return "{lead} It was in a cycle, {walk_names(heap, cycle)}, but a cycle that no root reaches is still garbage."
  }

  "{lead} Only {holder_names(heap, pointers)} pointed to it, and a pointer from unmarked garbage doesn't count."
}

// Returns a shortest walk from an object back to itself, which is at both ends of it.
fn cycle_through(heap: Heap, start: Address) -> List<Address>? {
  targets = heap.object(start).fields.filter_map(pointer => pointer)
  [start] + try shortest_walk(heap, targets, start)
}

fn keeping(before: Heap, after: Heap, from: Address, to: Address) -> Text {
  object = after.object(to)
  motion = if from == to {
    "stays at {label(from)}, since there's no gap before it"
  } else {
    "slides from {label(from)} to {label(to)} to close a gap"
  }

  lead = if not is_young(from) {
    "Old {object.name} {motion}."
  } else if not is_young(to) {
    "{object.name} has reached age {promotion_age}, so it's promoted from {label(from)} to {label(to)} in old space."
  } else if object.age == promotion_age {
    "{object.name} is due for promotion, but old space is full. It {motion}."
  } else {
    "{object.name} survives, and is now age {object.age}. It {motion}."
  }

  if from == to { return lead }
  pointers = after.pointers_to(to)
  rewritten = "The {agreeing(pointers.size, "pointer", "pointers")} in {holder_names(after, pointers)} now {agreeing(pointers.size, "holds", "hold")} {label(to)}."
  "{lead} {rewritten}{remembered_changes(before, after, from, to)}"
}

// A promotion can add links to the remembered set, and take others out.
fn remembered_changes(before: Heap, after: Heap, from: Address, to: Address) -> Text {
  if not is_young(from) or is_young(to) { return "" }
  added = remembered_links(after).filter(slot => slot is :field(holder, _) and holder == to)
  dropped = before.pointers_to(from).filter(slot => is_remembered(before, slot))
  var text = ""
  if not added.is_empty() {
    text.add(" Now remembered, as old to young: {links(after, added)}.")
  }

  if not dropped.is_empty() { text.add(" No longer remembered: {links(before, dropped)}.") }
  text
}

fn ending(collection: Collection) -> Text {
  heap = collection.before
  var freed = List<Address>(), promoted = List<Address>()
  for step in collection.steps {
    if step.event is :freed(address) { freed.push(address) }
    if step.event is :kept(from, to) and is_young(from) and not is_young(to) { promoted.push(from) }
  }

  var text = "The {collection.kind.name} collection freed {if freed.is_empty() { "nothing" } else { names(heap, freed) }}"
  text.add(if promoted.is_empty() { "." } else { ", and promoted {names(heap, promoted)}." })

  // This includes any garbage that has just been promoted.
  dead_old = dead_in_old_space(collection.after)
  if not dead_old.is_empty() {
    text.add(
      " Only a full collection can free {names(collection.after, dead_old)}, dead in old space."
    )
  }

  text
}

// Returns the garbage that's out of a minor collection's reach.
fn dead_in_old_space(heap: Heap) -> List<Address> {
  claim every address: Address {
    result.has(address)
      == (address >= young_size and heap.is_used(address) and not is_reachable(heap, address))
  }

  reachable = mark(heap, :full)
  heap.addresses().filter(address => not is_young(address) and not reachable.is_marked(address))
}

fn final_warning(collection: Collection, reachable: Marking) -> Text {
  proved require is_exact(reachable, collection.before, :full)
  claim (result.size > 0) == any address: Address { is_kept_by_the_dead(collection, address) }

  heap = collection.before
  kept_by_the_dead =
    heap.addresses().filter(address => is_found_kept_by_the_dead(collection, reachable, address))
  if kept_by_the_dead.is_empty() { return "" }
  keepers = old_holders(heap, kept_by_the_dead)
  "The dead old {agreeing(keepers.size, "object", "objects")} {names(heap, keepers)} kept {names(heap, kept_by_the_dead)} alive."
}

// Returns the old objects that point to any of this garbage.
fn old_holders(heap: Heap, garbage: [Address]) -> List<Address> {
  proved require every address in garbage { not is_reachable(heap, address) }

  // No living object is called dead.
  claim every holder in result { holder >= young_size and not is_reachable(heap, holder) }

  holders = heap.addresses().filter(
    holder => not is_young(holder)
      and heap.cells[holder] is some(object)
      and garbage.any(address => object.fields.has(address))
  )
  prove every holder: Address, field: Field, target: Address {
    if is_reachable(heap, holder) and heap.target(:field(holder, field)) == target {
      is_reachable(heap, target)
    }
  } by {
    target_survives(heap, :full, :field(holder, field), target)
  }

  holders
}
