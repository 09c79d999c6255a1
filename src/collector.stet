// A whole collection, worked out in advance as a list of steps: mark, sweep, and then move.
part stepping

import ./heap {
  Address, Heap, Space, heap_size, young_size, promotion_age, looks_the_same, name_at, has_object,
  Name, is_reachable, Path, follow, keeps_links, links_are_still_kept, is_freed, is_same_object,
  age_at,
}
import ./marking {
  Kind, Marking, Visit, is_exact, is_spared, leaves_survivors_whole, mark, should_survive,
  survivors_are_whole,
}

pub type Event =
  | began
  | visited(Visit)
  | freed(Address)
  // A survivor's turn. The addresses are the same if it stays where it is.
  | kept(from: Address, to: Address)
  | ended

// `heap` is the heap after the event.
pub data Step { event: Event, heap: Heap }

// Only `collect` makes one.
pub type Collection {
  pub readonly kind: Kind,
  pub readonly before: Heap,
  pub readonly after: Heap,
  pub readonly marking: Marking,
  pub readonly steps: List<Step>,
}
  claim is_exact(@marking, @before, @kind)
  // The objects that are left are exactly those that should survive.
  claim every address: Address {
    if @before.cells[address] is some(object) {
      has_object(@after, object.name) == should_survive(@before, @kind, address)
    }
  }

pub fn collect(before: Heap, kind: Kind) -> Collection {
  claim terminates
  claim never panics
  claim result.kind == kind and result.before == before
  claim result.steps.first()?.event == :began and result.steps.last()?.event == :ended
  claim result.steps.first()?.heap == before and result.steps.last()?.heap == result.after

  // Each step changes only what its event says, so no step runs ahead of its explanation.
  claim every at in 1..result.steps.size {
    is_next_step(result.steps[at - 1].heap, result.steps[at])
  }

  // At every step, every path from a root leads to the object that it did at the start.
  claim every step in result.steps { looks_the_same(before, step.heap) }

  // So does every pointer in garbage, until its target is freed.
  claim every step in result.steps { keeps_links(before, step.heap) }

  // No step frees a survivor or changes its links, even if only a dead old object keeps it alive.
  claim every step in result.steps { leaves_survivors_whole(before, kind, step.heap) }

  marking = mark(before, kind)
  var heap = before, steps: List<Step> = [Step { event: :began, heap: before }]
  for visit in marking.visits { steps.push(Step { event: :visited(visit), heap }) }
  sweep(edit heap, edit steps, marking, kind)
  prove every step in steps { keeps_links(before, step.heap) }

  // Old space goes first, so that promoted objects are put after the old survivors.
  if kind is :full {
    move_survivors(edit heap, edit steps, :old_space, proof_only(before))
  }

  move_survivors(edit heap, edit steps, :young_space, proof_only(before))
  prove every step in steps { keeps_links(before, step.heap) }
  steps.push(Step { event: :ended, heap })
  prove every step in steps { leaves_survivors_whole(before, kind, step.heap) } by {
    survivors_are_whole(before, kind, step.heap)
  }

  Collection { kind, before, after: heap, marking, steps }
}

fn sweep(edit heap: Heap, edit steps: List<Step>, marking: Marking, kind: Kind) {
  proved require leads_to(steps, heap)
  proved require every address: Address {
    if is_reachable(heap, address) { is_spared(marking, kind, address) }
  }

  claim looks_the_same(old heap, heap)
  claim every address: Address {
    if (old heap).cells[address] is some(object) {
      has_object(heap, object.name) == is_spared(marking, kind, address)
    }
  }

  claim (old steps).is_prefix_of(steps)
  claim leads_to(steps, heap)
  claim every at in (old steps).size..steps.size { looks_the_same(old heap, steps[at].heap) }
  claim keeps_links(old heap, heap)
  claim every at in (old steps).size..steps.size { keeps_links(old heap, steps[at].heap) }
  claim every at in (old steps).size..steps.size {
    every address: Address {
      if (old heap).cells[address] is some(object) and is_spared(marking, kind, address) {
        has_object(steps[at].heap, object.name)
      }
    }
  }

  for address in 0..heap_size {
    invariant every path: Path {
      follow(heap, path.root, path.fields) == follow(old heap, path.root, path.fields)
    }

    invariant every other: Address {
      name_at(heap, other)
        == if other < address and not is_spared(marking, kind, other) {
          none
        } else {
          name_at(old heap, other)
        }
    }

    if heap.is_used(address) and kind.collects(address) and not marking.is_marked(address) {
      spec previous = heap
      heap.free(address)
      proof links_are_still_kept(old heap, previous, heap)
      steps.push(Step { event: :freed(address), heap })
    }
  }
}

fn move_survivors(edit heap: Heap, edit steps: List<Step>, space: Space, start: ProofOnly<Heap>) {
  proved require leads_to(steps, heap)
  proved require keeps_links(start, heap)
  claim looks_the_same(old heap, heap)
  claim every name: Name { has_object(heap, name) == has_object(old heap, name) }
  claim (old steps).is_prefix_of(steps)
  claim leads_to(steps, heap)
  claim every at in (old steps).size..steps.size { looks_the_same(old heap, steps[at].heap) }
  claim keeps_links(start, heap)
  claim every at in (old steps).size..steps.size { keeps_links(start, steps[at].heap) }
  claim every at in (old steps).size..steps.size {
    every name: Name {
      has_object(steps[at].heap, name) == has_object(old heap, name)
    }
  }

  for from in space.start..space.end {
    if not heap.is_used(from) { continue }
    spec previous = heap
    to = keep(edit heap, from, space)
    proof links_are_still_kept(start, previous, heap)
    steps.push(Step { event: :kept(from, to), heap })
  }
}

// Gives a survivor its turn, and returns its new address.
fn keep(edit heap: Heap, from: Address, space: Space) -> Address {
  proved require space.start <= from < space.end
  claim is_kept(old heap, heap, from, result) and is_well_placed(old heap, from, result)
  claim looks_the_same(old heap, heap) and keeps_links(old heap, heap)
  claim every name: Name { has_object(heap, name) == has_object(old heap, name) }

  heap.grow_older(from)
  to = destination(heap, from, space)
  if to != from { heap.move(from, to) }
  to
}

// A young survivor that's old enough is promoted if there's room. Any other slides down to the
// first gap in its own space.
fn destination(heap: Heap, from: Address, space: Space) -> Address {
  is_due = space is :young_space and heap.object(from).age == promotion_age
  if is_due and heap.first_free(:old_space) is some(address) { return address }
  if heap.first_free(space) is some(gap) and gap < from { gap } else { from }
}
