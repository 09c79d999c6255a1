// The state of the interface, and what the student can do to it. This module knows nothing about
// the screen or the keys.
import ./cursor { Direction, Place }
import ./editing { Refusal }
import ./heap { Heap, Root }

// What the program is waiting for.
pub type Mode =
  | command
  | link_target(from: Place)
  // The cursor is on an object that has two links.
  | link_to_cut

pub type App {
  pub readonly heap: Heap,
  pub readonly cursor: Place = :root(0),
  pub readonly mode: Mode = :command,
  // Says what the last edit did.
  pub readonly caption: Text = "The heap is empty. Press n to make an object.",
}

pub fn App.new() -> App { App { heap: Heap.new() } }

pub fn App.move_cursor(edit self, direction: Direction) { @cursor = @cursor.moved(direction) }

// Finds a root by its number, or an object by its name in either case.
pub fn App.place_named(self, key: Char) -> Place {
  if key.to_digit(10) is some(number) {
    return :root(Root.of(number - 1) else fail Refusal { reason: "There's no root {number}." })
  }

  name = key.upper_ascii()
  :cell(@heap.find(name) else fail Refusal { reason: "There's no object {name}." })
}

pub fn App.jump_to(edit self, key: Char) { @cursor = @place_named(key) }

pub fn App.cancel(edit self) {
  if @mode is :link_target(from) { @cursor = from }
  @mode = :command
}

pub fn App.create(edit self) {
  (address, caption) = editing.create(edit @heap)
  @cursor = :cell(address)
  @caption = caption
}

pub fn App.begin_link(edit self) {
  _ = editing.slot_for_link(@heap, @cursor)
  if @heap.addresses().is_empty() {
    fail Refusal { reason: "There's nothing to link to. Press n to make an object." }
  }

  @mode = :link_target(@cursor)
}

// The cursor ends on the target, so that a chain can be linked in one go.
pub fn App.finish_link(edit self, from: Place, to: Place) {
  @caption = editing.link(edit @heap, from, to)
  @cursor = to
  @mode = :command
}

pub fn App.begin_cut(edit self) {
  match editing.links_from(@heap, @cursor) {
    [] => fail Refusal {
      reason: "There's no link to cut here. Select the root or object that the link starts from.",
    }
    [only] => @caption = editing.cut(edit @heap, only)
    else => @mode = :link_to_cut
  }
}

pub fn App.finish_cut(edit self, to: Place) {
  target = editing.object_at(@heap, to)
  slot = editing.links_from(@heap, @cursor).first_where(slot => @heap.target(slot) == target)
    else fail Refusal { reason: "Neither link leads to {@heap.name(target)}." }
  @caption = editing.cut(edit @heap, slot)
  @mode = :command
}
