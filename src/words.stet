// The phrases that explanations have in common.
import ./heap { Address, Heap, Slot }
import ./marking { Kind }

// Returns "A", "A and B" or "A, B and C".
pub fn listed(items: [Text]) -> Text {
  if items.size <= 1 { return items.join("") }
  "{items[..items.size - 1].join(", ")} and {items[items.size - 1]}"
}

pub fn names(heap: Heap, addresses: [Address]) -> Text {
  listed(addresses.map(address => "{heap.name(address)}"))
}

// Returns "A → C → D".
pub fn walk_names(heap: Heap, walk: [Address]) -> Text {
  walk.map(address => "{heap.name(address)}").join(" → ")
}

// Picks the singular or the plural.
pub fn agreeing(count: Size, one: Str, many: Str) -> Text {
  if count == 1 { one } else { many }
}

// Returns "root 1", or the name of the object that the slot is in.
pub fn holder_name(heap: Heap, slot: Slot) -> Text {
  match slot {
    :root(root) => "root {root + 1}"
    :field(holder, _) => "{heap.name(holder)}"
  }
}

// Names each root or object once, even if both of its fields are among the slots.
pub fn holder_names(heap: Heap, slots: [Slot]) -> Text {
  var holders = List<Text>()
  for slot in slots { holders.push_unique(holder_name(heap, slot)) }
  listed(holders)
}

// Returns links as in "C→A D→A,B". They're grouped, so that all of old space's fit on one line.
pub fn links(heap: Heap, slots: [Slot]) -> Text {
  groups = slots.group_by(slot => holder_name(heap, slot)).map((holder, group) => {
    targets = group.filter_map(slot => "{heap.name(try heap.target(slot))}")
    "{holder}→{targets.join(",")}"
  })

  groups.join(" ")
}

// The key that starts this kind of collection.
pub table collection_key(kind: Kind) -> Str {
  :minor => "m"
  :full  => "f"
}

pub fn capitalized(phrase: Str) -> Text { phrase[..1].upper_ascii() + phrase[1..] }

expect listed([]) == "" and listed(["A"]) == "A" and listed(["A", "B", "C"]) == "A, B and C"
