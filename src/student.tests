// A generated student. Random keys are mostly refused, so this one types whole actions, which name
// objects that exist.
import ./heap { Address, Heap, Name, Root }
import ./helpers { objects_in, survivors_in }
import ./marking { Kind }
import ./scenes { Scene }

// An object's number wraps round to the objects that exist.
pub type Holder = root(Root) | object(Address)

pub type Action =
  | make
  | link(Holder, Address)
  | cut(Holder, Address)
  | cut_by_enter(Holder)
  | flag(Address)
  | all_survive
  | start(Kind)
  | forward
  | back
  | finish
  | rewind
  | open(Scene)

pub type Actions = List<Action> where it.size <= 60

// The puzzles that the student opens by number. They're few, so that one is often opened again, and
// they ask about both kinds of collection.
pub type RepeatedPuzzle = Int where 6 <= it <= 7

// What a student who also tries the puzzles does. With no number, it's the next puzzle.
pub type Move = act(Action) | open_puzzle(RepeatedPuzzle?) | predict_and_start(Kind)

pub type Moves = List<Move> where it.size <= 60

pub fn keys_to_open(number: RepeatedPuzzle?) -> Text {
  digits = if number is some(chosen) { "{chosen}" } else { "" }

  // In the middle of a collection p is refused, and the Enter then finishes the collection.
  "p{digits}⏎"
}

// Predicts just what a collection would free, and starts it. If all were already expected to
// survive and they do, this withdraws that instead.
pub fn right_answer(heap: Heap, kind: Kind) -> List<Action> {
  survivors = survivors_in(heap, kind is :minor)
  var actions: List<Action> = [:all_survive]
  for at, name in objects_in(heap) {
    if not survivors.has(name) { actions.push(:flag(at)) }
  }

  actions + [Action.start(kind)]
}

// In an empty heap, this is the name of an object that doesn't exist.
pub fn picked(heap: Heap, number: Address) -> Text {
  names = objects_in(heap)
  if names.is_empty() { "Z" } else { names[number % names.size] }
}

// Returns "root 1", or an object's letter.
pub fn Holder.name(self, heap: Heap) -> Text {
  match self {
    :root(root) => "root {root + 1}"
    :object(number) => picked(heap, number)
  }
}

// A capital letter only moves the cursor if no question was asked, and Esc takes back one that's
// left.
pub fn Action.keys(self, heap: Heap) -> Text {
  typed = match self {
    :make => "n"
    :link(holder, target) => "{holder.name(heap).trim_prefix("root ")}l{picked(heap, target)}"
    :cut(holder, target) => "{holder.name(heap).trim_prefix("root ")}x{picked(heap, target)}"
    :cut_by_enter(holder) => "{holder.name(heap).trim_prefix("root ")}x⏎"
    :flag(object) => "{picked(heap, object)}d"
    :all_survive => "a"
    :start(:minor) => "m"
    :start(:full) => "f"
    :forward => " "
    :back => "b"
    :finish => "⏎"
    :rewind => "r"
    :open(scene) => "s{Int(scene) + 1}"
  }

  "{typed}⎋"
}

pub fn Move.keys(self, heap: Heap) -> Text {
  match self {
    :act(action) => action.keys(heap)
    :open_puzzle(number) => keys_to_open(number)
    :predict_and_start(kind) => right_answer(heap, kind).map(action => action.keys(heap)).join("")
  }
}

// Puzzle 7 asks about a full collection, which frees C, D, E, G and H. Root 4 has its only link.
pub const right_for_7 = "CdDdEdGdHdf"

// New objects are named in turn round the alphabet. These keys use up each name from `next` on, by
// making an object and collecting it, so that the one that's made after them is called `wanted`.
pub fn skip_names(next: Name, wanted: Name) -> Text {
  "nm⏎".repeat((Int(wanted) - Int(next)).floor_mod(26))
}
