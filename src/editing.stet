// The student's edits to the heap. Each returns a sentence that says what it did.
import ./cursor { Place }
import ./heap { Address, Heap, Slot, field_count, label }
import ./marking { is_remembered }
import ./words { capitalized, holder_name }

// An action that can't be done now fails with this, and changes nothing. The reason has to fit on
// one line of the screen.
pub data Refusal { reason: Text }

pub fn create(edit heap: Heap) -> (Address, Text) {
  address = heap.allocate(:young_space) else fail Refusal {
    reason: "Young space is full. A real program would start a minor collection now: m.",
  }

  (
    address,
    "{heap.name(address)} is born at {label(address)} in young space. Nothing points to it yet.",
  )
}

// Returns the object at a place, or refuses if there isn't one.
pub fn object_at(heap: Heap, place: Place) -> Address {
  :cell(address) = place else fail Refusal { reason: "That's a root. Choose an object." }
  if not heap.is_used(address) {
    fail Refusal { reason: "There's no object at {label(address)}." }
  }

  address
}

// Returns the slot that a new link from this place would go in. A root is simply overwritten.
pub fn slot_for_link(heap: Heap, from: Place) -> Slot {
  if from is :root(root) { return :root(root) }
  holder = object_at(heap, from)
  heap.empty_field(holder) else fail Refusal {
    reason: "Both of {heap.name(holder)}'s fields are in use. Cut a link with x first.",
  }
}

// Returns the slots of a root or an object that hold pointers.
pub fn links_from(heap: Heap, from: Place) -> List<Slot> {
  slots: List<Slot> = match from {
    :root(root) => [:root(root)]
    :cell(holder) => List.filled_by(field_count, field => :field(holder, field))
  }

  slots.filter(slot => heap.target(slot) is not none)
}

pub fn link(edit heap: Heap, from: Place, to: Place) -> Text {
  slot = slot_for_link(heap, from)
  target = object_at(heap, to)
  holder = capitalized(holder_name(heap, slot))
  name = heap.name(target)
  if links_from(heap, from).any(other => heap.target(other) == target) {
    fail Refusal { reason: "{holder} already points to {name}." }
  }

  var caption = "{holder} now points to {name}"
  caption.add(
    if heap.target(slot) is some(previous) { " instead of {heap.name(previous)}." } else { "." }
  )
  heap.point(slot, target)
  if is_remembered(heap, slot) {
    caption.add(
      " This link goes from old space to young space, so it's remembered for the next minor collection."
    )
  }

  caption
}

pub fn cut(edit heap: Heap, slot: Slot) -> Text {
  target = heap.target(slot) else panic("the slot comes from links_from")
  var caption = "The link from {holder_name(heap, slot)} to {heap.name(target)} is cut"
  caption.add(if is_remembered(heap, slot) { ", and is no longer remembered." } else { "." })
  heap.point(slot, none)
  caption + " Nothing is freed until a collection runs."
}
