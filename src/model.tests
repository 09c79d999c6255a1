// A model of the whole app: its history, edits, predictions, puzzles and score. A generated student
// acts on both, and they have to agree after each action.
import ./app { App }
import ./collector { collect }
import ./heap { Heap }
import ./helpers { Link, links_in, objects_in, survivors_in }
import ./puzzles
import ./scenes { Scene }
import ./student { Action, Actions, Moves, RepeatedPuzzle, keys_to_open, picked, right_answer }
import ./typing { type_ignoring_refusals, type_into, type_key }

test "edits, predictions and the history agree with a model" (scene: Scene, actions: Actions) {
  var app = App.new(scene), model = Model { history: [Entry { heap: scene.heap() }] }
  for action in actions { model.act(edit app, action) }
}

test "puzzles and the score agree with the model" (scene: Scene, moves: Moves) {
  var app = App.new(scene), model = Model { history: [Entry { heap: scene.heap() }] }
  for move in moves {
    match move {
      :act(action) => model.act(edit app, action)
      :open_puzzle(number) => model.open_puzzle(edit app, number)
      :predict_and_start(kind) => for action in right_answer(app.heap(), kind) {
        model.act(edit app, action)
      }
    }
  }
}

data Model {
  history: List<Entry>,
  at: Int = 0,
  last_opened: Int = 0,
  answers: Map<Int, Bool> = Map(),
  // The answers that the score on the screen counts.
  shown: Map<Int, Bool> = Map(),
}

// One entry in a model of the history. Outside a collection, both counts are 0.
data Entry {
  heap: Heap,
  flags: Set<Text> = Set(),
  all_survive: Bool = false,
  steps_taken: Int = 0,
  steps_left: Int = 0,
  puzzle: Int? = none,
}

// Takes an action in both the app and the model.
fn Model.act(edit self, edit app: App, action: Action) {
  present = copy @history[@at]
  type_ignoring_refusals(edit app, action.keys(present.heap))

  if @submit(action) {
    puzzle = if action is :open(_) { none } else { present.puzzle }
    @record(recorded(present, action, app.heap()), puzzle)
  }

  match action {
    :forward => @at = min(@at + 1, @history.size - 1)
    :back => @at = max(@at - 1, 0)
    // In the middle of a collection x is refused, and the Enter then finishes the collection.
    :finish | :cut_by_enter(_) => while @history[@at].steps_left > 0 { @at += 1 }
    :rewind => @at -= @history[@at].steps_taken
    else => {}
  }

  if @history[@at].steps_left == 0 { @shown = @answers }
  @check(app)
}

fn Model.open_puzzle(edit self, edit app: App, number: RepeatedPuzzle?) {
  if @history[@at].steps_left > 0 {
    expect type_key(edit app, 'p') fails _
    return
  }

  type_into(edit app, keys_to_open(number))
  @last_opened = if number is some(chosen) { chosen } else { @last_opened + 1 }
  @record([Entry { heap: puzzles.numbered(@last_opened).heap }], @last_opened)
  @check(app)
}

// Scores an action if it answers a puzzle, and returns false if the puzzle forbids it.
fn Model.submit(edit self, action: Action) -> Bool {
  present = @history[@at]
  number = present.puzzle else return true
  if @answers.has(number) { return true }
  if action is :make | :link(_, _) | :cut(_, _) | :cut_by_enter(_) { return false }
  :start(kind) = action else return true
  puzzle = puzzles.numbered(number)
  if kind != puzzle.kind or (present.flags.is_empty() and not present.all_survive) { return false }
  survivors = survivors_in(puzzle.heap, kind is :minor)
  @answers[number] =
    present.flags == Set.of(objects_in(puzzle.heap).filter(name => not survivors.has(name)))
  true
}

fn Model.record(edit self, entries: [Entry], puzzle: Int?) {
  if entries.is_empty() { return }
  @at += 1
  @history.truncate(@at)
  for entry in entries { @history.push(Entry { ..entry, puzzle }) }
}

fn Model.check(self, app: App) {
  present = @history[@at]
  expect app.heap() == present.heap and app.has_future() == (@at + 1 < @history.size)
  expect Set.of(app.present().flags().map(name => "{name}")) == present.flags
  expect (app.present().prediction is not none)
    == (present.all_survive or not present.flags.is_empty())
  expect app.is_collecting() == (present.steps_left > 0)
  expect app.present().puzzle.map(puzzle => Int(puzzle.number)) == present.puzzle
  expect "{app.score.shown()}" == score_of(@shown)

  var missed = ""
  for number in 1..=70 {
    if @answers.get(number) == false { missed.add(", {number}") }
  }

  ending = if missed.is_empty() { "" } else { " Missed:{missed[1..]}." }
  expect (app.score.report() else "Puzzles: 0 of 0 right.")
    == "Puzzles: {score_of(@answers)}.{ending}"
  expect (app.score.report() is none) == @answers.is_empty()
}

fn score_of(answers: Map<Int, Bool>) -> Text {
  "{answers.values().count(is_right => is_right)} of {answers.size} right"
}

// Returns the entries that an action should record. For an edit, it checks that `shown`, which is
// the heap on the screen afterward, differs in just the right way.
fn recorded(present: Entry, action: Action, shown: Heap) -> List<Entry> {
  heap = present.heap
  var next = Entry { heap: shown, flags: present.flags, all_survive: present.all_survive }
  match action {
    :forward | :back | :finish | :rewind => return []
    _ if present.steps_left > 0 => return []
    :open(scene) => return [Entry { heap: scene.heap() }]
    :start(kind) => {
      steps = collect(heap, kind).steps
      return List.filled_by(steps.size, at => Entry {
        heap: steps[at].heap,
        flags: if at + 1 < steps.size { present.flags } else { Set<Text>() },
        all_survive: present.all_survive and at + 1 < steps.size,
        steps_taken: at + 1,
        steps_left: steps.size - at - 1,
      })
    }
    :make => {
      address = heap.cells[..6].find(none) else return []
      var expected = names_and_ages(heap)
      expected[address] = (shown.name(address), 0)
      expect names_and_ages(shown) == expected and links_in(shown) == links_in(heap)
    }
    :link(_, _) | :cut(_, _) | :cut_by_enter(_) => {
      links = links_after(heap, action) else return []
      expect names_and_ages(shown) == names_and_ages(heap)
        and links_in(shown).sorted() == links.sorted()
    }
    :flag(object) => {
      if objects_in(heap).is_empty() { return [] }
      name = picked(heap, object)
      if not next.flags.add(name) { _ = next.flags.swap_remove(name) }
      next.all_survive = false
      expect shown == heap
    }
    :all_survive => {
      if objects_in(heap).is_empty() { return [] }
      next.flags.clear()
      next.all_survive = not present.all_survive
      expect shown == heap
    }
  }

  [next]
}

// Returns the links that an action should leave, or none if it should be refused.
fn links_after(heap: Heap, action: Action) -> List<Link>? {
  var links = links_in(heap)
  (holder, target) = match action {
    :link(holder, target) | :cut(holder, target) => (holder, target)
    :cut_by_enter(holder) => {
      [only] = links.filter(link => link.0 == holder.name(heap)) else return none
      return links.filter(link => link != only)
    }
    else => return none
  }

  chosen = (holder.name(heap), picked(heap, target))
  own = links.filter(link => link.0 == chosen.0)
  if action is :cut(_, _) {
    links.remove(try links.find(chosen))
    return links
  }

  if objects_in(heap).is_empty() or own.has(chosen) or own.size == 2 { return none }
  if holder is :root(_) { links.retain(link => link.0 != chosen.0) }
  links + [chosen]
}

fn names_and_ages(heap: Heap) -> List<(Char, Int)?> {
  heap.cells.map(cell => cell.map(object => (Char(object.name), Int(object.age))))
}
