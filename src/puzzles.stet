// The numbered puzzles. Each is drawn at random, from a seed that depends on its number alone.
//
// Teachers set puzzles by number, so any change to what's drawn here changes their homework. Only
// the methods of Rng that are promised to stay the same between releases are used.
import random { Rng }
import ./heap { Address, Age, Heap, promotion_age, root_count, young_size }
import ./marking { Kind, is_remembered, mark }
import ./sketch { sketch }

pub const last_number = 9999

pub type Number = Int where 1 <= it <= last_number

// Asks what this kind of collection will free. Only `numbered` makes one.
pub type Puzzle { pub readonly number: Number, pub readonly kind: Kind, pub readonly heap: Heap }

// A puzzle's size. The longest pattern is a cycle of three young objects.
const min_objects = 7
const max_objects = 10
const min_young = 3
const min_old = 2
const min_reachable = 2

// Links between any two objects are added to disguise the pattern.
const min_stray_links = 3
const max_stray_links = 5

// One in this many of the objects that are made reachable is linked straight from a root.
const root_odds = 4

// The arrows to one object share a row of the board, and at 80×24 there are this many rows.
const max_targets = 7

// The plans and the heaps are drawn from separate streams.
const plan_seed = 1
const heap_seed = 2

// What a puzzle's heap is built around.
type Pattern = young_cycle | remembered_link | dead_old | cycle_across

data Plan { pattern: Pattern, kind: Kind, frees_nothing: Bool = false }

// Every ten has each of these.
const essential_plans: List<Plan> = [
  Plan { pattern: :young_cycle, kind: :minor },
  Plan { pattern: :remembered_link, kind: :minor },
  Plan { pattern: :dead_old, kind: :minor },
  Plan { pattern: :cycle_across, kind: :full },
]

// It has one or two of these.
const plans_that_free_nothing: List<Plan> = [
  Plan { pattern: :remembered_link, kind: :minor, frees_nothing: true },
  Plan { pattern: :remembered_link, kind: :full, frees_nothing: true },
  Plan { pattern: :dead_old, kind: :minor, frees_nothing: true },
  Plan { pattern: :cycle_across, kind: :minor, frees_nothing: true },
]

// The rest come from these and the essential ones, so that a pattern doesn't settle its own fate.
const other_plans: List<Plan> = [
  Plan { pattern: :young_cycle, kind: :full },
  Plan { pattern: :remembered_link, kind: :full },
  Plan { pattern: :dead_old, kind: :full },
  Plan { pattern: :cycle_across, kind: :minor },
]

// Draws heaps until one will do. A test shows that one does, for every number.
pub fn numbered(number: Number) -> Puzzle {
  plan = plan_for(number)
  var rng = random.stream(heap_seed, number)
  loop {
    (heap, subject) = propose(edit rng, plan.pattern)
    if is_well_sized(heap) and fits_plan(heap, subject, plan) {
      return Puzzle { number, kind: plan.kind, heap }
    }
  }
}

fn plan_for(number: Number) -> Plan {
  (ten, place) = ((number - 1) / 10, (number - 1) % 10)
  var rng = random.stream(plan_seed, ten)
  freeing_nothing = between(edit rng, 1, 2)
  var plans = essential_plans + rng.sample(plans_that_free_nothing, freeing_nothing)
  plans.append(rng.sample(essential_plans + other_plans, 10 - plans.size))

  // The last ten is one short, and mustn't lose a plan that it needs.
  plans.truncate(last_number - 10 * ten)
  rng.shuffle(edit plans)
  plans[place]
}

// Returns a heap that has the pattern's links among others, which may spoil it, and the young
// object that the pattern is about.
fn propose(edit rng: Rng, pattern: Pattern) -> (Heap, Address) {
  count = between(edit rng, min_objects, max_objects)
  young_count = between(edit rng, min_young, min(young_size, count - min_old))
  ages = List.filled_by(young_count, _ => Age(rng.below(promotion_age)))
  var heap = sketch(ages, count - young_count, "")
  objects = heap.addresses()

  // A pattern is a chain from a holder through one or two young objects, and in a cycle back again.
  // Both holders are drawn whichever is used, and the later draws depend on that.
  young = rng.sample(objects[..young_count], min_young)
  young_holder = young[2]
  old_holder = objects[between(edit rng, young_count, count - 1)]
  tail = young[..between(edit rng, 1, 2)]
  chain = match pattern {
    :young_cycle => [young_holder] + tail + [young_holder]
    :remembered_link | :dead_old => [old_holder] + tail
    :cycle_across => [old_holder] + tail + [old_holder]
  }

  for at in 1..chain.size { link(edit heap, chain[at - 1], chain[at]) }
  link_to_roots(edit heap, edit rng)
  stray_links = between(edit rng, min_stray_links, max_stray_links)
  for _ in 0..stray_links {
    ends = rng.sample(objects, 2)
    link(edit heap, ends[0], ends[1])
  }

  (heap, young[0])
}

// Draws a number from `low` to `high`, including both.
fn between(edit rng: Rng, low: Int, high: Int) -> Int { low + rng.below(high - low + 1) }

// Makes some of the objects reachable, each from a root or from one that was chosen before it.
fn link_to_roots(edit heap: Heap, edit rng: Rng) {
  count = between(edit rng, min_reachable, max_targets)
  chosen = rng.sample(heap.addresses(), count)
  for at, target in chosen {
    if at == 0 or rng.below(root_odds) == 0 {
      heap.point(:root(rng.below(root_count)), target)
    } else {
      link(edit heap, chosen[rng.below(at)], target)
    }
  }
}

// Leaves out a link that the student couldn't make: a third, or a second to the same object.
fn link(edit heap: Heap, holder: Address, target: Address) {
  if heap.object(holder).fields.has(target) { return }
  if heap.empty_field(holder) is some(slot) { heap.point(slot, target) }
}

fn is_well_sized(heap: Heap) -> Bool {
  objects = heap.addresses()
  reachable = mark(heap, :full)
  objects.count(address => reachable.is_marked(address)) >= min_reachable
    and objects.count(address => not heap.pointers_to(address).is_empty()) <= max_targets
}

// Whether the other links have left the pattern's lesson intact, and the collection frees something
// or nothing as planned.
fn fits_plan(heap: Heap, subject: Address, plan: Plan) -> Bool {
  marking = mark(heap, plan.kind)
  frees_nothing =
    heap.addresses().all(address => marking.is_marked(address) or not plan.kind.collects(address))
  frees_nothing == plan.frees_nothing and match plan.pattern {
    :young_cycle => not marking.is_marked(subject)
    :remembered_link => mark(heap, :full).is_marked(subject)
      and heap.pointers_to(subject).all(slot => is_remembered(heap, slot))
    :dead_old | :cycle_across => not mark(heap, :full).is_marked(subject)
  }
}
