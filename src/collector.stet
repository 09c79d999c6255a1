// A whole collection, worked out in advance as a list of steps: mark, sweep, and then move.
import ./heap {
  Address, Heap, Space, heap_size, is_young, promotion_age, looks_the_same, name_at, has_object,
  Name, is_reachable, Path, follow,
}
import ./marking { Kind, Marking, Visit, mark, should_survive, is_spared }

pub type Event =
  | began
  | visited(Visit)
  | freed(Address)
  // A survivor's turn. The addresses are the same if it stays where it is.
  | kept(from: Address, to: Address)
  | ended

// `heap` is the heap after the event.
pub data Step { event: Event, heap: Heap }

pub data Collection { kind: Kind, before: Heap, after: Heap, marking: Marking, steps: List<Step> }

pub fn collect(before: Heap, kind: Kind) -> Collection {
  claim result.kind == kind and result.before == before
  claim result.steps.first()?.heap == before and result.steps.last()?.heap == result.after

  // At every step, every path from a root leads to the object that it did at the start.
  claim every step in result.steps { looks_the_same(before, step.heap) }

  // The objects that are left are exactly those that should survive.
  claim every address: Address {
    if before.cells[address] is some(object) {
      has_object(result.after, object.name) == should_survive(before, kind, address)
    }
  }

  marking = mark(before, kind)
  var heap = before, steps: List<Step> = [Step { event: :began, heap: before }]
  for visit in marking.visits { steps.push(Step { event: :visited(visit), heap }) }
  sweep(edit heap, edit steps, marking, kind)

  // Old space goes first, so that promoted objects are put after the old survivors.
  if kind is :full { move_survivors(edit heap, edit steps, :tenured) }
  move_survivors(edit heap, edit steps, :young)
  steps.push(Step { event: :ended, heap })
  Collection { kind, before, after: heap, marking, steps }
}

fn sweep(edit heap: Heap, edit steps: List<Step>, marking: Marking, kind: Kind) {
  proved require every address: Address {
    if is_reachable(heap, address) { is_spared(marking, kind, address) }
  }

  claim looks_the_same(old heap, heap)
  claim every address: Address {
    if (old heap).cells[address] is some(object) {
      has_object(heap, object.name) == is_spared(marking, kind, address)
    }
  }

  claim (old steps).is_prefix_of(steps)
  claim every at in (old steps).size..steps.size { looks_the_same(old heap, steps[at].heap) }

  for address in 0..heap_size {
    invariant every path: Path {
      follow(heap, path.root, path.fields) == follow(old heap, path.root, path.fields)
    }

    invariant every other: Address {
      name_at(heap, other)
        == if other < address and not is_spared(marking, kind, other) {
          none
        } else {
          name_at(old heap, other)
        }
    }

    if heap.is_used(address) and kind.collects(address) and not marking.is_marked(address) {
      heap.free(address)
      steps.push(Step { event: :freed(address), heap })
    }
  }
}

fn move_survivors(edit heap: Heap, edit steps: List<Step>, space: Space) {
  claim looks_the_same(old heap, heap)
  claim every name: Name { has_object(heap, name) == has_object(old heap, name) }
  claim (old steps).is_prefix_of(steps)
  claim every at in (old steps).size..steps.size { looks_the_same(old heap, steps[at].heap) }

  for from in space.start..space.end {
    if not heap.is_used(from) { continue }
    heap.grow_older(from)
    to = destination(heap, from, space)
    if to != from { heap.move(from, to) }
    steps.push(Step { event: :kept(from, to), heap })
  }
}

// A young survivor that's old enough is promoted if there's room. Any other slides down to the
// first gap in its own space.
fn destination(heap: Heap, from: Address, space: Space) -> Address {
  is_due = space is :young and heap.object(from).age == promotion_age
  if is_due and heap.first_free(:tenured) is some(address) { return address }
  if heap.first_free(space) is some(gap) and gap < from { gap } else { from }
}
