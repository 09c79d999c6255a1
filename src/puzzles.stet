// The numbered puzzles. Each is drawn at random, from a seed that depends on its number alone.
//
// Teachers set puzzles by number, so any change to what's drawn here changes their homework. Only
// the methods of Rng that are promised to stay the same between releases are used.
import random { Rng }
import ./heap { Address, Age, Heap, Slot, field_count, is_young, root_count, young_size }
import ./marking { Kind, is_remembered, mark }
import ./sketch { sketch }

pub const last_number = 9999

pub type Number = Int where 1 <= it <= last_number

// Asks what this kind of collection will free. Only `numbered` makes one.
pub type Puzzle { pub readonly number: Number, pub readonly kind: Kind, pub readonly heap: Heap }

// The arrows to one object share a row of the board, and at 80×24 there are this many rows.
const max_targets = 7

const plan_seed = 1
const heap_seed = 2

// What a puzzle's heap is built around.
type Pattern = young_cycle | remembered_link | dead_old | cycle_across

data Plan { pattern: Pattern, kind: Kind, frees_nothing: Bool = false }

// Every ten has each of these.
const essential_plans: List<Plan> = [
  Plan { pattern: :young_cycle, kind: :minor },
  Plan { pattern: :remembered_link, kind: :minor },
  Plan { pattern: :dead_old, kind: :minor },
  Plan { pattern: :cycle_across, kind: :full },
]

// It has one or two of these.
const plans_that_free_nothing: List<Plan> = [
  Plan { pattern: :remembered_link, kind: :minor, frees_nothing: true },
  Plan { pattern: :remembered_link, kind: :full, frees_nothing: true },
  Plan { pattern: :dead_old, kind: :minor, frees_nothing: true },
  Plan { pattern: :cycle_across, kind: :minor, frees_nothing: true },
]

// The rest come from these and the essential ones, so that a pattern doesn't settle its own fate.
const other_plans: List<Plan> = [
  Plan { pattern: :young_cycle, kind: :full },
  Plan { pattern: :remembered_link, kind: :full },
  Plan { pattern: :dead_old, kind: :full },
  Plan { pattern: :cycle_across, kind: :minor },
]

// Draws heaps until one will do. A test shows that one does, for every number.
pub fn numbered(number: Number) -> Puzzle {
  plan = plan_for(number)
  var rng = random.stream(heap_seed, number)
  loop {
    (heap, subject) = propose(edit rng, plan.pattern)
    if is_well_sized(heap) and fits_plan(heap, subject, plan) {
      return Puzzle { number, kind: plan.kind, heap }
    }
  }
}

fn plan_for(number: Number) -> Plan {
  (ten, place) = ((number - 1) / 10, (number - 1) % 10)
  var rng = random.stream(plan_seed, ten)
  freeing_nothing = 1 + rng.below(2)
  var plans = essential_plans + rng.sample(plans_that_free_nothing, freeing_nothing)
  plans.append(rng.sample(essential_plans + other_plans, 10 - plans.size))

  // The last ten is one short, and mustn't lose a plan that it needs.
  plans.truncate(last_number - 10 * ten)
  rng.shuffle(edit plans)
  plans[place]
}

// Returns a heap that has the pattern's links among others, which may spoil it, and the young
// object that the pattern is about.
fn propose(edit rng: Rng, pattern: Pattern) -> (Heap, Address) {
  count = 7 + rng.below(4)
  young_count = 3 + rng.below(min(young_size, count - 2) - 2)
  ages = List.filled_by(young_count, _ => Age(rng.below(2)))
  var heap = sketch(ages, count - young_count, "")
  objects = heap.addresses()

  young = rng.sample(objects[..young_count], 3)
  old_holder = objects[young_count + rng.below(count - young_count)]
  tail = young[..1 + rng.below(2)]
  chain = match pattern {
    :young_cycle => [young[2]] + tail + [young[2]]
    :remembered_link | :dead_old => [old_holder] + tail
    :cycle_across => [old_holder] + tail + [old_holder]
  }

  for at in 1..chain.size { link(edit heap, chain[at - 1], chain[at]) }
  link_to_roots(edit heap, edit rng)
  for _ in 0..3 + rng.below(3) {
    ends = rng.sample(objects, 2)
    link(edit heap, ends[0], ends[1])
  }

  (heap, young[0])
}

// Makes some of the objects reachable, each from a root or from one that was chosen before it.
fn link_to_roots(edit heap: Heap, edit rng: Rng) {
  count = 2 + rng.below(max_targets - 1)
  chosen = rng.sample(heap.addresses(), count)
  for at, target in chosen {
    if at == 0 or rng.below(4) == 0 {
      heap.point(:root(rng.below(root_count)), target)
    } else {
      link(edit heap, chosen[rng.below(at)], target)
    }
  }
}

// Leaves out a link that the student couldn't make: a third, or a second to the same object.
fn link(edit heap: Heap, holder: Address, target: Address) {
  if heap.object(holder).fields.has(target) { return }
  if heap.empty_field(holder) is some(slot) { heap.point(slot, target) }
}

fn is_well_sized(heap: Heap) -> Bool {
  objects = heap.addresses()
  reachable = mark(heap, :full)
  objects.count(address => reachable.is_marked(address)) >= 2
    and objects.count(address => not heap.pointers_to(address).is_empty()) <= max_targets
}

// Whether the other links have left the pattern's lesson intact, and the collection frees something
// or nothing as planned.
fn fits_plan(heap: Heap, subject: Address, plan: Plan) -> Bool {
  marking = mark(heap, plan.kind)
  frees_nothing =
    heap.addresses().all(address => marking.is_marked(address) or not plan.kind.collects(address))
  frees_nothing == plan.frees_nothing and match plan.pattern {
    :young_cycle => not marking.is_marked(subject)
    :remembered_link => mark(heap, :full).is_marked(subject)
      and heap.pointers_to(subject).all(slot => is_remembered(heap, slot))
    :dead_old | :cycle_across => not mark(heap, :full).is_marked(subject)
  }
}
