// Compares the objects that the student flagged to die with those that the collector freed.
import ./collector { Collection }
import ./heap { Address, Name, has_object }
import ./words { names }

// The objects that the student expects a collection to free. With no flags, it says that all will
// survive.
pub data Prediction { flags: Set<Name> }

// `text` is empty if a step has no bearing on the prediction.
pub data Verdict { text: Text = "", is_right: Bool = true }

// Whether the flags are on just the objects that the collection freed.
pub spec fn is_foreseen(collection: Collection, flags: Set<Name>) -> Bool {
  every address: Address {
    if collection.before.cells[address] is some(object) {
      flags.has(object.name) == not has_object(collection.after, object.name)
    }
  }
}

// A student who has made no prediction is only watching, and isn't judged.
pub fn judge(collection: Collection, step: Size, prediction: Prediction?) -> Verdict {
  claim if prediction is none { result.text.size == 0 }
  claim if prediction is some(made) and collection.steps.get(step)?.event == :ended {
    result.text.size > 0 and result.is_right == is_foreseen(collection, made.flags)
  }

  Prediction { flags } = prediction else return Verdict {}
  heap = collection.before
  match collection.steps[step].event {
    :visited(visit) if visit.outcome is :marked and flags.has(heap.name(visit.target)) => Verdict {
      text: "You expected {heap.name(visit.target)} to die.",
      is_right: false,
    }
    :freed(address) if flags.has(heap.name(address)) => Verdict { text: "You predicted that." }
    :freed(_) => Verdict { text: "You hadn't flagged it.", is_right: false }
    :ended => final_verdict(collection, flags)
    else => Verdict {}
  }
}

fn final_verdict(collection: Collection, flags: Set<Name>) -> Verdict {
  claim result.text.size > 0 and result.is_right == is_foreseen(collection, flags)

  heap = collection.before
  objects = heap.addresses()
  wrong = objects.filter(
    address => flags.has(heap.name(address)) != (collection.after.find(heap.name(address)) is none)
  )
  if wrong.is_empty() {
    return Verdict { text: "Your prediction was exactly right." }
  }

  var text = "You were right about {objects.size - wrong.size} of {objects.size.with_noun("object", "objects")}."
  survivors = wrong.filter(address => flags.has(heap.name(address)))
  if not survivors.is_empty() {
    text.add(" {names(heap, survivors)} survived, though flagged.")
  }

  missed = wrong.filter(address => not flags.has(heap.name(address)))
  if not missed.is_empty() { text.add(" {names(heap, missed)} died unflagged.") }
  Verdict { text, is_right: false }
}
