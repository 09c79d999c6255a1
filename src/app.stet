// The state of the interface, and what the student can do to it. This module knows nothing about
// the screen or the keys.
import ./collector { Collection, collect }
import ./cursor { Direction, Place }
import ./editing { Refusal }
import ./heap { Address, Heap, Root, Slot, has_object, name_at }
import ./marking { Kind }
import ./prediction { Prediction, is_foreseen, judge }
import ./puzzles { Number, Puzzle, last_number }
import ./scenes { Scene }
import ./score { Score }
import ./snapshot { Snapshot, Story }
import ./timeline { Timeline }
import ./why { Reason, is_first_true, reason_for }
import ./words { agreeing, collection_key }

// What the program is waiting for.
pub type Mode =
  | command
  | link_target(from: Place)
  // The cursor is on a root or an object that has a link.
  | link_to_cut
  | scene_menu(selected: Scene)
  // The digits that have been typed so far.
  | puzzle_number(digits: Text)
  | help

// Edits and the steps of collections are on one timeline, so stepping back also undoes edits.
pub type App {
  timeline: Timeline<Snapshot>,
  pub readonly cursor: Place = :root(0),
  pub readonly mode: Mode = :command,
  // These two aren't part of the history, so stepping back doesn't change them.
  pub readonly next_puzzle: Number = 1,
  pub readonly score: Score = Score.new(),
}
  // What's saved as a step of a collection is the heap that the collector had at that step, and no
  // collection is ever cut short.
  claim every at in 0..@timeline.snapshots.size { is_faithful(@timeline.snapshots, at) }
  // Nothing that the student does alters the history up to where they are.
  claim every method {
    every at in 0..=old @timeline.position {
      at < @timeline.snapshots.size
        and identical(@timeline.snapshots[at], (old @timeline.snapshots)[at])
    }
  }
  // An action that's refused changes nothing.
  claim every method {
    if fails { identical(self, old self) }
  }
  // A puzzle stays with its heap, and nothing of its answer is in the history until it's answered.
  claim every at in 0..@timeline.snapshots.size {
    keeps_its_puzzle(@timeline.snapshots, at)
      and is_unspoiled(@timeline.snapshots[at].value, @score)
  }
  // An answer is never changed or taken back.
  claim every method {
    every number: Number {
      if (old @score).has_answer(number) {
        @score.answers.get(number) == (old @score).answers.get(number)
      }
    }
  }
  // An answer only ever comes from the prediction that was standing on that puzzle's own heap.
  claim every method {
    every number: Number {
      if not (old @score).has_answer(number) and @score.answers.get(number) is some(is_right) {
        is_answer((old self).present(), @present(), number, is_right)
      }
    }
  }
  // The score on the screen never changes in the middle of a collection, or as one starts, and at
  // any other time it has every answer.
  claim every method {
    if @is_collecting() { @score.shown() == (old @score).shown() }
  }
  claim @score.withheld is none or @is_collecting()

// Only opening a puzzle or a scene changes which puzzle a heap belongs to, and a puzzle opens with
// no prediction.
spec fn keeps_its_puzzle(history: [Frozen<Snapshot>], at: Int) -> Bool {
  snapshot = history.get(at) else return false
  match snapshot.story {
    :opened(_) => snapshot.puzzle is none
    :opened_puzzle => snapshot.puzzle is not none and snapshot.prediction is none
    else => history.get(at - 1) is some(previous) and identical(snapshot.puzzle, previous.puzzle)
  }
}

// A puzzle that has no answer yet is neither edited nor collected.
spec fn is_unspoiled(snapshot: Snapshot, score: Score) -> Bool {
  puzzle = snapshot.puzzle else return true
  score.has_answer(puzzle.number)
    or (snapshot.heap == puzzle.heap and snapshot.story is not :collection_step(_, _, _))
}

// Whether going from one snapshot to the other starts the collection that this puzzle asks about,
// with a prediction that's right or wrong as given.
spec fn is_answer(before: Snapshot, after: Snapshot, number: Number, is_right: Bool) -> Bool {
  before.puzzle is some(puzzle)
    and puzzle.number == number
    and before.prediction is some(made)
    and after.story is :collection_step(collection, 0, _)
    and collection.kind == puzzle.kind
    and collection.before == puzzle.heap
    and is_right == is_foreseen(collection.value, made.flags)
}

// If this snapshot is a step, the collection is of the heap that was saved just before its first
// step, when no other was under way, and the snapshot has that step's heap. Unless it's the last
// step, the next one follows it.
spec fn is_faithful(history: [Frozen<Snapshot>], at: Int) -> Bool {
  snapshot = history.get(at) else return false
  :collection_step(collection, step, prediction) = snapshot.story else return true
  step < at
    and collection.before == history[at - step - 1].heap
    and not history[at - step - 1].is_collecting()
    and step < collection.steps.size
    and snapshot.heap == collection.steps[step].heap
    and (step + 1 == collection.steps.size
      or (history.get(at + 1) is some(next)
        and is_step(next.story, collection.value, step + 1, prediction)))
}

spec fn is_step(story: Story, collection: Collection, step: Int, prediction: Prediction?) -> Bool {
  story is :collection_step(its_collection, its_step, its_prediction)
    and identical(its_collection.value, collection)
    and its_step == step
    and identical(its_prediction, prediction)
}

// Each step is followed by the next, so a collection's summary is as far ahead as it has steps
// left.
proof fn summary_is_ahead(history: [Frozen<Snapshot>], at: Size) {
  require at < history.size and every other in 0..history.size { is_faithful(history, other) }
  claim if history[at].story is :collection_step(collection, step, prediction) {
    last = collection.steps.size - 1
    history.get(at + last - step) is some(summary)
      and is_step(summary.story, collection.value, last, prediction)
  }

  decreases history.size - at

  if history[at].is_collecting() { summary_is_ahead(history, at + 1) }
}

pub fn App.new(scene: Scene) -> App { App { timeline: Timeline.new(opening(scene)) } }

fn opening(scene: Scene) -> Snapshot {
  Snapshot { heap: scene.heap(), story: :opened(scene), puzzle: none }
}

pub fn App.present(self) -> read Snapshot { @timeline.present() }

pub fn App.heap(self) -> read Heap { @present().heap }

pub fn App.has_past(self) -> Bool { @timeline.has_past() }

pub fn App.has_future(self) -> Bool { @timeline.has_future() }

pub fn App.is_collecting(self) -> Bool { @present().is_collecting() }

// Refuses whatever the student can't do in the middle of a collection.
pub fn App.require_idle(self) {
  if @is_collecting() {
    fail Refusal {
      reason: "The program is paused while the collector runs. Finish or rewind it first.",
    }
  }
}

// The puzzle that's on the screen, if it's still waiting for its answer.
pub fn App.unanswered(self) -> Frozen<Puzzle>? {
  puzzle = try @present().puzzle
  if @score.has_answer(puzzle.number) { none } else { puzzle }
}

// An edit would let the student answer for an easier heap. Each edit also begins with this, so that
// it isn't refused for a lesser reason, and doesn't ask a question in vain.
fn App.require_editable(self) {
  if @unanswered() is not none {
    fail Refusal { reason: "A puzzle's heap can't be edited until you've answered it." }
  }
}

// The keys that start a collection, once there's a prediction.
fn App.collection_keys(self) -> Str {
  if @unanswered() is some(puzzle) { collection_key(puzzle.kind) } else { "m or f" }
}

fn App.record_edit(edit self, heap: Heap, caption: Str) {
  @require_editable()
  @record(Snapshot { ..@present(), heap, story: :edited(caption) })
}

fn App.record_prediction(edit self, take prediction: Prediction?, caption: Str) {
  @record(Snapshot { ..@present(), prediction, story: :predicted(caption) })
}

// This replaces the steps ahead, so it's refused if they're the rest of a collection.
fn App.record(edit self, take snapshot: Snapshot) {
  proved require snapshot.story is not :collection_step(_, _, _)
  proved require keeps_its_puzzle([@timeline.snapshots[@timeline.position], Frozen.of(snapshot)], 1)
  proved require is_unspoiled(snapshot, @score)

  @require_idle()
  @timeline.record([Frozen.of(snapshot)])
  @mode = :command
}

pub fn App.move_cursor(edit self, direction: Direction) { @cursor = @cursor.moved(direction) }

// Finds a root by its number, or an object by its name in either case.
pub fn App.place_named(self, key: Char) -> Place {
  if key.to_digit(10) is some(number) {
    return :root(Root.of(number - 1) else fail Refusal { reason: "There's no root {number}." })
  }

  name = key.upper_ascii()
  :cell(@heap().find(name) else fail Refusal { reason: "There's no object {name}." })
}

pub fn App.jump_to(edit self, key: Char) { @cursor = @place_named(key) }

pub fn App.cancel(edit self) {
  if @mode is :link_target(from) { @cursor = from }
  @mode = :command
}

pub fn App.show_help(edit self) { @mode = :help }

pub fn App.show_scene_menu(edit self, selected: Scene) { @mode = :scene_menu(selected) }

// This goes on the timeline like any edit, so a heap that it replaces isn't lost.
pub fn App.open(edit self, scene: Scene) {
  @record(opening(scene))
  @cursor = :root(0)
}

pub fn App.ask_for_puzzle(edit self, digits: Str) { @mode = :puzzle_number(digits) }

pub fn App.open_puzzle(edit self, number: Number) {
  claim fails == old @is_collecting()
  claim if succeeds {
    @present().puzzle is some(opened) and opened.number == number and @heap() == opened.heap
  }

  puzzle = puzzles.numbered(number)
  @record(Snapshot { heap: puzzle.heap, story: :opened_puzzle, puzzle: Frozen.of(puzzle) })
  @cursor = :root(0)
  @next_puzzle = number % last_number + 1
}

pub fn App.create(edit self) {
  @require_editable()
  var heap = copy @heap()
  (address, caption) = editing.create(edit heap)
  @record_edit(heap, caption)
  @cursor = :cell(address)
}

pub fn App.begin_link(edit self) {
  @require_editable()
  _ = editing.slot_for_link(@heap(), @cursor)
  if @heap().addresses().is_empty() {
    fail Refusal { reason: "There's nothing to link to. Press n to make an object." }
  }

  @mode = :link_target(@cursor)
}

// The cursor ends on the target, so that a chain can be linked in one go.
pub fn App.finish_link(edit self, from: Place, to: Place) {
  var heap = copy @heap()
  caption = editing.link(edit heap, from, to)
  @record_edit(heap, caption)
  @cursor = to
}

pub fn App.begin_cut(edit self) {
  @require_editable()
  if @links_to_cut().is_empty() {
    fail Refusal {
      reason: "There's no link to cut here. Select the root or object that it starts from.",
    }
  }

  @mode = :link_to_cut
}

pub fn App.links_to_cut(self) -> List<Slot> { editing.links_from(@heap(), @cursor) }

// Does nothing if there's a choice of links.
pub fn App.cut_only_link(edit self) {
  if @links_to_cut() is [only] { @cut(only) }
}

pub fn App.finish_cut(edit self, to: Place) {
  heap = @heap()
  target = editing.object_at(heap, to)
  links = @links_to_cut()
  slot = links.first_where(slot => heap.target(slot) == target) else fail Refusal {
    reason: "{agreeing(links.size, "The link doesn't lead", "Neither link leads")} to {heap.name(target)}.",
  }

  @cut(slot)
}

fn App.cut(edit self, slot: Slot) {
  var heap = copy @heap()
  caption = editing.cut(edit heap, slot)
  @record_edit(heap, caption)
}

pub fn App.toggle_flag(edit self) {
  // The student is never taken to have said that all will survive.
  claim if succeeds and @present().prediction is some(made) { not made.flags.is_empty() }

  name = @heap().name(editing.object_at(@heap(), @cursor))
  var flags = @present().flags()
  caption = if flags.add(name) {
    "You expect {name} to die. Flag any others, and then press {@collection_keys()} to find out."
  } else {
    _ = flags.swap_remove(name)
    "You no longer expect {name} to die."
  }

  // Taking off the last flag doesn't predict that all will survive.
  @record_prediction(if flags.is_empty() { none } else { Prediction { flags } }, caption)
}

pub fn App.toggle_all_survive(edit self) {
  claim fails == (old @is_collecting() or every cell in (old self).heap().cells { cell is none })
  claim if succeeds {
    @heap() == (old self).heap() and match (old self).present().prediction {
      some(earlier) if earlier.flags.is_empty() => @present().prediction is none
      else => @present().prediction is some(made) and made.flags.is_empty()
    }
  }

  if @heap().addresses().is_empty() {
    fail Refusal { reason: "There's nothing to predict about. Press n to make an object." }
  }

  if @present().expects_all_to_survive() {
    @record_prediction(none, "You no longer expect every object to survive.")
  } else {
    @record_prediction(
      Prediction { flags: Set() },
      "You expect every object to survive. Press {@collection_keys()} to find out, or a to withdraw that.",
    )
  }
}

// Returns the selected object, and why it would live or die.
pub fn App.ask_why(self) -> (Address, Reason) {
  claim succeeds
    == (not @is_collecting()
      and @unanswered() is none
      and @cursor is :cell(selected)
      and @heap().is_used(selected))
  claim if succeeds {
    @cursor == :cell(result.0) and is_first_true(result.1, @heap(), result.0)
  }

  @require_idle()
  if @unanswered() is not none {
    fail Refusal { reason: "That would give the puzzle away. Answer it first, and then ask why." }
  }

  address = editing.object_at(@heap(), @cursor)
  (address, reason_for(@heap(), address))
}

// Any collection of a puzzle's heap would show some of its answer, so the first has to be the one
// that's asked about, with a prediction.
fn App.require_answer(self, kind: Kind) {
  puzzle = @unanswered() else return
  if kind != puzzle.kind {
    fail Refusal {
      reason: "This puzzle asks about a {puzzle.kind.name} collection, {collection_key(puzzle.kind)}. Answer that first.",
    }
  }

  if @present().prediction is none {
    fail Refusal {
      reason: "Predict first: flag what will die with d, or press a if all will survive.",
    }
  }
}

// Puts all of a collection's steps on the timeline, and goes to the first. In a puzzle that's
// waiting for its answer, this is the answer.
pub fn App.start_collection(edit self, kind: Kind) {
  claim fails
    == (old @is_collecting()
      or ((old self).unanswered() is some(puzzle)
        and (kind != puzzle.kind or (old self).present().prediction is none)))
  claim @cursor == old @cursor and @heap() == (old self).heap()
  claim if succeeds { @unanswered() is none }

  // The steps come from the heap alone, so the student's prediction can't change what's freed.
  spec expected = collect(old @heap(), kind)
  claim if succeeds {
    @timeline.position == old @timeline.position + 1
      and @timeline.snapshots.size == @timeline.position + expected.steps.size
  }

  claim if succeeds {
    every at in 0..expected.steps.size {
      snapshot = @timeline.snapshots[@timeline.position + at]
      snapshot.heap == expected.steps[at].heap
        and is_step(snapshot.story, expected, at, old @present().prediction)
        and if at + 1 == expected.steps.size { snapshot.prediction is none }
    }
  }

  @require_idle()
  @require_answer(kind)
  collection = Frozen.of(collect(@heap(), kind))
  prediction = @present().prediction
  var snapshots = List<Frozen<Snapshot>>()
  for at, step in collection.steps {
    snapshots.push(Frozen.of(Snapshot {
      heap: step.heap,
      // A prediction is for one collection, so it's gone when that ends.
      prediction: if step.event is :ended { none } else { prediction },
      story: :collection_step(collection, at, prediction),
      puzzle: @present().puzzle,
    }))
  }

  prove snapshots[0].heap == @heap()
  if @unanswered() is some(puzzle) {
    verdict = judge(collection.value, collection.steps.size - 1, prediction)
    @score.record(puzzle.number, verdict.is_right)
  }

  @timeline.record(snapshots)
}

// The history is as it was, and the heap that's shown is the one that was saved at this position.
spec fn is_at(app: App, before: App, position: Int) -> Bool {
  identical(app.timeline.snapshots, before.timeline.snapshots)
    and app.timeline.position == position
    and app.heap() == before.timeline.snapshots[position].heap
}

// Whether the selection has kept to its object, or gone to root 1 because that's gone. A root or an
// empty cell stays selected.
spec fn keeps_selection(app: App, before: App) -> Bool {
  :cell(from) = before.cursor else return app.cursor == before.cursor
  object = before.heap().cells[from] else return app.cursor == before.cursor
  match app.cursor {
    :cell(to) => name_at(app.heap(), to) == object.name
    :root(root) => root == 0 and not has_object(app.heap(), object.name)
  }
}

pub fn App.step_forward(edit self) {
  claim succeeds == old @has_future()
  claim if succeeds { is_at(self, old self, old @timeline.position + 1) }
  claim if succeeds and @present().story is :collection_step(_, _, _) {
    keeps_selection(self, old self)
  } else {
    @cursor == old @cursor
  }

  if not @has_future() {
    advice = if @unanswered() is none {
      "Press m for a minor collection, or f for a full one."
    } else {
      "To answer, predict with d or a, and then press {@collection_keys()}."
    }

    fail Refusal { reason: "There's no next step. {advice}" }
  }

  @go_to(@timeline.position + 1)
}

pub fn App.step_back(edit self) {
  claim succeeds == (old @timeline.position > 0)
  claim if succeeds { is_at(self, old self, old @timeline.position - 1) }
  claim if (old self).present().story is :collection_step(_, _, _) {
    keeps_selection(self, old self)
  } else {
    @cursor == old @cursor
  }

  if not @has_past() { fail Refusal { reason: "There's no earlier step." } }
  @go_to(@timeline.position - 1)
}

pub fn App.finish_collection(edit self) {
  claim never panics
  claim terminates
  claim identical(@timeline.snapshots, old @timeline.snapshots) and not @is_collecting()
  claim keeps_selection(self, old self)
  claim if (old self).present().story is :collection_step(collection, _, prediction) {
    is_step(@present().story, collection.value, collection.steps.size - 1, prediction)
  }

  :collecting(collection, step) = @present().stage() else return
  steps_left = collection.steps.size - step - 1
  proof summary_is_ahead(@timeline.snapshots, @timeline.position)
  @go_to(@timeline.position + steps_left)
}

// Goes back to just before the collection that's on the screen.
pub fn App.rewind(edit self) {
  claim never panics
  claim keeps_selection(self, old self)
  claim if succeeds { not @is_collecting() }
  claim match (old self).present().story {
    :collection_step(collection, step, _) => succeeds
      and is_at(self, old self, old @timeline.position - step - 1)
      and @heap() == collection.before
    else => fails
  }

  :collection_step(_, step, _) = @present().story else {
    advice = if @has_past() { " Press b to step back." } else { "" }
    fail Refusal { reason: "There's no collection to rewind here.{advice}" }
  }

  @go_to(@timeline.position - step - 1)
}

// Every way of stepping comes here, so they all treat the score and the selection alike. A move
// crosses either one entry of the history or several steps of one collection, so the latest entry
// that it crosses says whether the collector is involved.
fn App.go_to(edit self, position: Size) {
  destination = @timeline.snapshots[position]
  if not destination.is_collecting() { @score.release() }

  // Only the collector moves objects. In another scene, the same letter is another object.
  crossed = @timeline.snapshots[max(position, @timeline.position)]
  if crossed.story is :collection_step(_, _, _) {
    @cursor = @cursor.followed(@heap(), destination.heap)
  }

  @timeline.go_to(position)
}
