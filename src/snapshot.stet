// One entry in the history.
import ./collector { Collection }
import ./heap { Heap, Name }
import ./prediction { Prediction }
import ./puzzles { Puzzle }
import ./scenes { Scene }

// What has just happened.
pub type Story =
  | opened(Scene)
  | opened_puzzle
  | edited(caption: Text)
  // A prediction was made, changed or withdrawn.
  | predicted(caption: Text)
  // Any step of a collection, including the summary. `prediction` is the one that it started with.
  | collection_step(Frozen<Collection>, step: Size, prediction: Prediction?)

// `prediction` is for the collection that's under way, or else for the next one. `puzzle` is the
// one that the heap came from, however it has changed since.
pub data Snapshot {
  heap: Heap,
  prediction: Prediction? = none,
  story: Story,
  puzzle: Frozen<Puzzle>?,
}

// The objects that the student expects to die.
pub fn Snapshot.flags(self) -> Set<Name> { @prediction?.flags else Set<Name>() }

pub fn Snapshot.expects_all_to_survive(self) -> Bool {
  @prediction is some(prediction) and prediction.flags.is_empty()
}

// A collection's last step only sums it up. By then the collector has stopped, and the heap can be
// edited again, so "collecting" never includes the summary.
pub type Stage = editing | collecting(Frozen<Collection>, step: Size) | summary

pub fn Snapshot.stage(self) -> Stage {
  :collection_step(collection, step, _) = @story else return :editing
  if step + 1 < collection.steps.size { :collecting(collection, step) } else { :summary }
}

pub fn Snapshot.is_collecting(self) -> Bool { @stage() is :collecting(_, _) }
