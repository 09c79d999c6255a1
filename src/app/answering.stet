// Opening a puzzle, and what counts as its answer. start_collection scores it.
part of app

pub fn App.ask_for_puzzle(edit self, digits: Str) { @mode = :puzzle_number(digits) }

pub fn App.open_puzzle(edit self, number: Number) {
  claim fails == old @is_collecting()
  claim if succeeds {
    @present().puzzle is some(opened) and opened.number == number and @heap() == opened.heap
  }

  puzzle = puzzles.numbered(number)
  @record(Snapshot { heap: puzzle.heap, story: :opened_puzzle, puzzle: Frozen.of(puzzle) })
  @cursor = :root(0)
  @next_puzzle = number % last_number + 1
}

// The puzzle that's on the screen, if it's still waiting for its answer.
pub fn App.unanswered(self) -> Frozen<Puzzle>? {
  puzzle = try @present().puzzle
  if @score.has_answer(puzzle.number) { none } else { puzzle }
}

// The keys that start a collection, once there's a prediction.
fn App.collection_keys(self) -> Str {
  if @unanswered() is some(puzzle) { collection_key(puzzle.kind) } else { "m or f" }
}

// Any collection of a puzzle's heap would show some of its answer, so the first has to be the one
// that's asked about, with a prediction.
fn App.require_answer(self, kind: Kind) {
  puzzle = @unanswered() else return
  if kind != puzzle.kind {
    fail Refusal {
      reason: "This puzzle asks about a {puzzle.kind.name} collection, {collection_key(puzzle.kind)}. Answer that first.",
    }
  }

  if @present().prediction is none {
    fail Refusal {
      reason: "Predict first: flag what will die with d, or press a if all will survive.",
    }
  }
}
