import ./collector { collect }
import ./helpers { Recipe }
import ./marking { Kind }
import ./sketch { sketch }

fn story(heap: Heap, kind: Kind) -> List<Text> {
  collection = collect(heap, kind)
  List.filled_by(collection.steps.size, step => {
    explanation = explain(collection, step)
    "{explanation.text} {explanation.warning}".trim()
  })
}

test "a dead cycle is explained as one, even after half of it is freed" {
  expect story(sketch([0, 0, 0, 0, 0], 0, "1>E A>B B>A B>C"), :minor)[1..] == [
    "Root 1 points to E, so E is marked, and will survive.",
    "A was never marked, so it's freed. It was in a cycle, A → B → A, but a cycle that no root reaches is still garbage.",
    "B was never marked, so it's freed. It was in a cycle, B → A → B, but a cycle that no root reaches is still garbage.",
    "C was never marked, so it's freed. Only B pointed to it, and a pointer from unmarked garbage doesn't count.",
    "D was never marked, so it's freed. Nothing pointed to it.",
    "E survives, and is now age 1. It slides from y5 to y1 to close a gap. The pointer in root 1 now holds y1.",
    "The minor collection freed A, B, C and D.",
  ]
}

test "a dead old object is blamed for each young one that it keeps" {
  expect story(sketch([0, 0], 1, "C>A A>B"), :minor) == [
    "A minor collection looks only at young space. It starts from the roots and the remembered links out of old space: C→A.",
    "The remembered link from old C leads to A, so A is marked. The dead old object C keeps A alive: no root reaches either, but a minor collection can't tell.",
    "A points to B, so B is marked too. The path here is C → A → B. The dead old object C keeps B alive: no root reaches either, but a minor collection can't tell.",
    "A survives, and is now age 1. It stays at y1, since there's no gap before it. The dead old object C keeps A alive: no root reaches either, but a minor collection can't tell.",
    "B survives, and is now age 1. It stays at y2, since there's no gap before it. The dead old object C keeps B alive: no root reaches either, but a minor collection can't tell.",
    "The minor collection freed nothing. Only a full collection can free C, dead in old space. The dead old object C kept A and B alive.",
  ]
}

test "a dead old object isn't blamed for a young one that a live one also holds" {
  lines = story(sketch([0], 2, "B>A 1>C C>A"), :minor)
  expect lines[1].starts_with("Root 1 points to C, which is old.")
  expect lines[2].starts_with("The remembered link from old B leads to A, so A is marked.")
  expect lines[2].ends_with("it's in use: root 1 → C → A.")
  expect lines[3]
    == "The remembered link from old C leads to A, which is already marked, so it isn't traced again."
  expect not lines.any(line => line.contains("dead old"))
}

test "a promotion says how the remembered set changes" {
  expect story(sketch([1, 0], 1, "1>A 2>C C>A A>B"), :minor).has(
    "A has reached age 2, so it's promoted from y1 to o2 in old space. The pointers in root 1 and C now hold o2. Now remembered, as old to young: A→B. No longer remembered: C→A."
  )
}

test "a full old space is given as the reason for not promoting" {
  expect story(sketch([1], 8, "1>A"), :minor)[2]
    .starts_with("A is due for promotion, but old space is full.")
}

test "a full collection explains old objects too" {
  lines = story(sketch([], 2, "1>B"), :full)
  expect lines[2] == "A was never marked, so it's freed. Nothing pointed to it."
  expect lines[3]
    == "Old B slides from o2 to o1 to close a gap. The pointer in root 1 now holds o1."
}

test "every step has a sentence, and a warning just when garbage is kept" (
  recipe: Recipe,
  kind: Kind,
) {
  heap = recipe.heap()
  collection = collect(heap, kind)
  after_full = collect(heap, :full).after
  dead_old =
    heap.addresses().filter(address => address >= 6 and after_full.find(heap.name(address)) is none)
  var keeps_garbage = false
  for at, step in collection.steps {
    explanation = explain(collection, at)
    expect explanation.text.ends_with(".") and not explanation.text.contains("  ")
    survivor: Address? = match step.event {
      :visited(Visit { target, outcome: :marked, .. }) => target
      :kept(from, _) => from
      else => none
    }

    if survivor is some(address) and after_full.find(heap.name(address)) is none {
      keeps_garbage = true
      expect dead_old.any(
        keeper => explanation.warning.starts_with(
          "The dead old object {heap.name(keeper)} keeps {heap.name(address)} alive"
        )
      )
    } else {
      expect explanation.warning.is_empty() != (step.event is :ended and keeps_garbage)
    }
  }
}
