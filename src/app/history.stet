// Adding to the history, and stepping through it.
part of app

pub fn App.has_past(self) -> Bool { @timeline.has_past() }

pub fn App.has_future(self) -> Bool { @timeline.has_future() }

// This replaces the steps ahead, so it's refused if they're the rest of a collection.
fn App.record(edit self, take snapshot: Snapshot) {
  proved require snapshot.story is not :collection_step(_, _, _)
  proved require keeps_its_puzzle([@timeline.snapshots[@timeline.position], Frozen.of(snapshot)], 1)
  proved require is_unspoiled(snapshot, @score)

  @require_idle()
  @timeline.record([Frozen.of(snapshot)])
  @mode = :command
}

// Puts all of a collection's steps on the timeline, and goes to the first. In a puzzle that's
// waiting for its answer, this is the answer.
pub fn App.start_collection(edit self, kind: Kind) {
  claim fails
    == (old @is_collecting()
      or ((old self).unanswered() is some(puzzle)
        and (kind != puzzle.kind or (old self).present().prediction is none)))
  claim @cursor == old @cursor and @heap() == (old self).heap()
  claim if succeeds { @unanswered() is none }

  // The steps come from the heap alone, so the student's prediction can't change what's freed.
  spec expected = collect(old @heap(), kind)
  claim if succeeds {
    @timeline.position == old @timeline.position + 1
      and @timeline.snapshots.size == @timeline.position + expected.steps.size
  }

  claim if succeeds {
    every at in 0..expected.steps.size {
      snapshot = @timeline.snapshots[@timeline.position + at]
      snapshot.heap == expected.steps[at].heap
        and is_step(snapshot.story, expected, at, old @present().prediction)
        and if at + 1 == expected.steps.size { snapshot.prediction is none }
    }
  }

  @require_idle()
  @require_answer(kind)
  collection = Frozen.of(collect(@heap(), kind))
  prediction = @present().prediction
  var snapshots = List<Frozen<Snapshot>>()
  for at, step in collection.steps {
    snapshots.push(Frozen.of(Snapshot {
      heap: step.heap,
      // A prediction is for one collection, so it's gone when that ends.
      prediction: if step.event is :ended { none } else { prediction },
      story: :collection_step(collection, at, prediction),
      puzzle: @present().puzzle,
    }))
  }

  prove snapshots[0].heap == @heap()
  if @unanswered() is some(puzzle) {
    verdict = judge(collection.value, collection.steps.size - 1, prediction)
    @score.record(puzzle.number, verdict.is_right)
  }

  @timeline.record(snapshots)
}

pub fn App.step_forward(edit self) {
  claim succeeds == old @has_future()
  claim if succeeds { is_at(self, old self, old @timeline.position + 1) }
  claim if succeeds and @present().story is :collection_step(_, _, _) {
    keeps_selection(self, old self)
  } else {
    @cursor == old @cursor
  }

  if not @has_future() {
    advice = if @unanswered() is none {
      "Press m for a minor collection, or f for a full one."
    } else {
      "To answer, predict with d or a, and then press {@collection_keys()}."
    }

    fail Refusal { reason: "There's no next step. {advice}" }
  }

  @go_to(@timeline.position + 1)
}

pub fn App.step_back(edit self) {
  claim succeeds == (old @timeline.position > 0)
  claim if succeeds { is_at(self, old self, old @timeline.position - 1) }
  claim if (old self).present().story is :collection_step(_, _, _) {
    keeps_selection(self, old self)
  } else {
    @cursor == old @cursor
  }

  if not @has_past() { fail Refusal { reason: "There's no earlier step." } }
  @go_to(@timeline.position - 1)
}

pub fn App.finish_collection(edit self) {
  claim never panics
  claim terminates
  claim identical(@timeline.snapshots, old @timeline.snapshots) and not @is_collecting()
  claim keeps_selection(self, old self)
  claim if (old self).present().story is :collection_step(collection, _, prediction) {
    is_step(@present().story, collection.value, collection.steps.size - 1, prediction)
  }

  :collecting(collection, step) = @present().stage() else return
  steps_left = collection.steps.size - step - 1
  proof summary_is_ahead(@timeline.snapshots, @timeline.position)
  @go_to(@timeline.position + steps_left)
}

// Goes back to just before the collection that's on the screen.
pub fn App.rewind(edit self) {
  claim never panics
  claim keeps_selection(self, old self)
  claim if succeeds { not @is_collecting() }
  claim match (old self).present().story {
    :collection_step(collection, step, _) => succeeds
      and is_at(self, old self, old @timeline.position - step - 1)
      and @heap() == collection.before
    else => fails
  }

  :collection_step(_, step, _) = @present().story else {
    advice = if @has_past() { " Press b to step back." } else { "" }
    fail Refusal { reason: "There's no collection to rewind here.{advice}" }
  }

  @go_to(@timeline.position - step - 1)
}

// Every way of stepping comes here, so they all treat the score and the selection alike. A move
// crosses either one entry of the history or several steps of one collection, so the latest entry
// that it crosses says whether the collector is involved.
fn App.go_to(edit self, position: Size) {
  destination = @timeline.snapshots[position]
  if not destination.is_collecting() { @score.release() }

  // Only the collector moves objects. In another scene, the same letter is another object.
  crossed = @timeline.snapshots[max(position, @timeline.position)]
  if crossed.story is :collection_step(_, _, _) {
    @cursor = @cursor.followed(@heap(), destination.heap)
  }

  @timeline.go_to(position)
}
