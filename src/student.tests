// A generated student. Random keys are mostly refused, so this one types whole actions, which name
// objects that exist.
import extra/tui { Key }
import ./heap { Address, Heap, Root }
import ./helpers { objects_in }
import ./marking { Kind }
import ./scenes { Scene }

// An object's number wraps round to the objects that exist.
pub type Holder = root(Root) | object(Address)

pub type Action =
  | make
  | link(Holder, Address)
  | cut(Holder, Address)
  | flag(Address)
  | all_survive
  | start(Kind)
  | forward
  | back
  | finish
  | rewind
  | open(Scene)

pub type Actions = List<Action> where it.size <= 60

// In an empty heap, this is the name of an object that doesn't exist.
pub fn picked(heap: Heap, number: Address) -> Text {
  names = objects_in(heap)
  if names.is_empty() { "Z" } else { names[number % names.size] }
}

// Returns "root 1", or an object's letter.
pub fn Holder.name(self, heap: Heap) -> Text {
  match self {
    :root(root) => "root {root + 1}"
    :object(number) => picked(heap, number)
  }
}

// A capital letter only moves the cursor if no question was asked, and Esc takes back one that's
// left.
pub fn Action.keys(self, heap: Heap) -> List<Key> {
  typed = match self {
    :make => "n"
    :link(holder, target) => "{holder.name(heap).trim_prefix("root ")}l{picked(heap, target)}"
    :cut(holder, target) => "{holder.name(heap).trim_prefix("root ")}x{picked(heap, target)}"
    :flag(object) => "{picked(heap, object)}d"
    :all_survive => "a"
    :start(:minor) => "m"
    :start(:full) => "f"
    :forward => " "
    :back => "b"
    :finish => return [:enter]
    :rewind => "r"
    :open(scene) => "s{Int(scene) + 1}"
  }

  typed.char_list().map(char => Key.char(char)) + [Key.escape]
}
