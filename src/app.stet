// The state of the interface, and what the student can do to it. This module knows nothing about
// the screen or the keys.
import ./cursor { Direction, Place }
import ./heap { Heap, Root, label }

pub type App {
  pub readonly heap: Heap,
  pub readonly cursor: Place = :root(0),
  // Says what the last edit did.
  pub readonly caption: Text = "The heap is empty. Press n to make an object.",
}

// An action that can't be done now fails with this, and changes nothing.
pub data Refusal { reason: Text }

pub fn App.new() -> App { App { heap: Heap.new() } }

pub fn App.move_cursor(edit self, direction: Direction) { @cursor = @cursor.moved(direction) }

// Goes to a root by its number, or to an object by its name in either case.
pub fn App.jump_to(edit self, key: Char) {
  if key.to_digit(10) is some(number) {
    @cursor = :root(Root.of(number - 1) else fail Refusal { reason: "There's no root {number}." })
    return
  }

  name = key.upper_ascii()
  @cursor = :cell(@heap.find(name) else fail Refusal { reason: "There's no object {name}." })
}

pub fn App.create(edit self) {
  address = @heap.allocate(:young) else fail Refusal {
    reason: "Young space is full. This is when a real program would start a minor collection.",
  }

  @cursor = :cell(address)
  @caption =
    "{@heap.name(address)} is born at {label(address)} in young space. Nothing points to it yet."
}
