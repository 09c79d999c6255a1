// What App's claims mean by their terms, and a lemma about the history. None of this runs.
part of app

// If this snapshot is a step, the collection is of the heap that was saved just before its first
// step, when no other was under way, and the snapshot has that step's heap. Unless it's the last
// step, the next one follows it.
spec fn is_faithful(history: [Frozen<Snapshot>], at: Int) -> Bool {
  snapshot = history.get(at) else return false
  :collection_step(collection, step, prediction) = snapshot.story else return true
  step < at
    and collection.before == history[at - step - 1].heap
    and not history[at - step - 1].is_collecting()
    and step < collection.steps.size
    and snapshot.heap == collection.steps[step].heap
    and (step + 1 == collection.steps.size
      or (history.get(at + 1) is some(next)
        and is_step(next.story, collection.value, step + 1, prediction)))
}

spec fn is_step(story: Story, collection: Collection, step: Int, prediction: Prediction?) -> Bool {
  story is :collection_step(its_collection, its_step, its_prediction)
    and identical(its_collection.value, collection)
    and its_step == step
    and identical(its_prediction, prediction)
}

// Each step is followed by the next, so a collection's summary is as far ahead as it has steps
// left.
proof fn summary_is_ahead(history: [Frozen<Snapshot>], at: Size) {
  require at < history.size and every other in 0..history.size { is_faithful(history, other) }
  claim if history[at].story is :collection_step(collection, step, prediction) {
    last = collection.steps.size - 1
    history.get(at + last - step) is some(summary)
      and is_step(summary.story, collection.value, last, prediction)
  }

  decreases history.size - at

  if history[at].is_collecting() { summary_is_ahead(history, at + 1) }
}

// The history is as it was, and the heap that's shown is the one that was saved at this position.
spec fn is_at(app: App, before: App, position: Int) -> Bool {
  identical(app.timeline.snapshots, before.timeline.snapshots)
    and app.timeline.position == position
    and app.heap() == before.timeline.snapshots[position].heap
}

// Whether the selection has kept to its object, or gone to root 1 because that's gone. A root or an
// empty cell stays selected.
spec fn keeps_selection(app: App, before: App) -> Bool {
  :cell(from) = before.cursor else return app.cursor == before.cursor
  object = before.heap().cells[from] else return app.cursor == before.cursor
  match app.cursor {
    :cell(to) => name_at(app.heap(), to) == object.name
    :root(root) => root == 0 and not has_object(app.heap(), object.name)
  }
}

// Only opening a puzzle or a scene changes which puzzle a heap belongs to, and a puzzle opens with
// no prediction.
spec fn keeps_its_puzzle(history: [Frozen<Snapshot>], at: Int) -> Bool {
  snapshot = history.get(at) else return false
  match snapshot.story {
    :opened(_) => snapshot.puzzle is none
    :opened_puzzle => snapshot.puzzle is not none and snapshot.prediction is none
    else => history.get(at - 1) is some(previous) and identical(snapshot.puzzle, previous.puzzle)
  }
}

// A puzzle that has no answer yet is neither edited nor collected.
spec fn is_unspoiled(snapshot: Snapshot, score: Score) -> Bool {
  puzzle = snapshot.puzzle else return true
  score.has_answer(puzzle.number)
    or (snapshot.heap == puzzle.heap and snapshot.story is not :collection_step(_, _, _))
}

// Whether going from one snapshot to the other starts the collection that this puzzle asks about,
// with a prediction that's right or wrong as given.
spec fn is_answer(before: Snapshot, after: Snapshot, number: Number, is_right: Bool) -> Bool {
  before.puzzle is some(puzzle)
    and puzzle.number == number
    and before.prediction is some(made)
    and after.story is :collection_step(collection, 0, _)
    and collection.kind == puzzle.kind
    and collection.before == puzzle.heap
    and is_right == is_foreseen(collection.value, made.flags)
}
