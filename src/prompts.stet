// What the student is told about the keys: the questions, the hints and the help.
import ./app { App }
import ./editing
import ./puzzles { last_number }
import ./scenes { Scene }
import ./words { collection_key, holder_name }

// The question that the program is waiting for an answer to.
pub fn question(app: App) -> Text? {
  heap = app.heap()
  match app.mode {
    :command | :scene_menu(_) | :help => none
    :link_target(from) => {
      slot = editing.slot_for_link(heap, from) catch _ { panic("begin_link found a slot") }
      "What should {holder_name(heap, slot)} point to? Type an object's letter, or move to it and press Enter."
    }
    :link_to_cut => {
      targets = app.links_to_cut().filter_map(slot => "{heap.name(try heap.target(slot))}")
      or_enter = if targets.size == 1 { ", or press Enter" } else { "" }
      "Cut which link? Type {targets.join(" or ")}{or_enter}."
    }
    :puzzle_number(digits) => "Open which puzzle, from 1 to {last_number}? {digits}_"
  }
}

pub data Hint { key: Text, action: Text }

fn hint(key: Str, action: Str) -> Hint { Hint { key, action } }

// Returns two rows of hints.
pub fn hints(app: App) -> [List<Hint>; 2] {
  select = hint("←↑↓→", "select")
  cancel = hint("Esc", "cancel")
  general: List<Hint> = [hint("?", "help"), hint("q", "quit")]
  match app.mode {
    :command if app.is_collecting() => [history_hints(app), general]
    :command => [
      [select] + heap_hints(app) + [hint("p", "puzzle")],
      prediction_hints(app) + history_hints(app) + [hint("s", "scenes")] + general,
    ]
    :link_target(_) => [
      [hint("a-z", "link to that object"), select, hint("Enter", "link")],
      [cancel],
    ]
    :link_to_cut => [cut_hints(app), [cancel]]
    :scene_menu(_) => [
      [hint("1-{Scene.all.size}", "open that scene"), hint("↑↓", "select"), hint("Enter", "open")],
      [cancel],
    ]
    :puzzle_number(digits) => [
      if digits.is_empty() {
        [hint("0-9", "type a number"), hint("Enter", "open puzzle {app.next_puzzle}")]
      } else {
        [hint("0-9", "type a number"), hint("Backspace", "delete a digit"), hint("Enter", "open")]
      },
      [cancel],
    ]
    :help => [[], []]
  }
}

fn cut_hints(app: App) -> List<Hint> {
  var shown: List<Hint> = [hint("a-z", "cut the link to that object")]
  if app.links_to_cut().size == 1 { shown.push(hint("Enter", "cut the only link")) }
  shown
}

fn heap_hints(app: App) -> List<Hint> {
  flag = hint("d", "flag to die")
  if app.unanswered() is some(puzzle) {
    return [flag, hint(collection_key(puzzle.kind), "answer with a {puzzle.kind.name} GC")]
  }

  [
    hint("n", "new"),
    hint("l", "link"),
    hint("x", "cut"),
    flag,
    hint("m", "minor"),
    hint("f", "full GC"),
  ]
}

fn prediction_hints(app: App) -> List<Hint> {
  var shown: List<Hint> = [hint("a", "all live")]
  if app.unanswered() is none { shown.push(hint("w", "why")) }
  shown
}

fn history_hints(app: App) -> List<Hint> {
  stage = app.present().stage()
  var shown = List<Hint>()
  if app.has_future() {
    // A summary's row can have every hint at once, and has to fit in 80 columns.
    shown.push(hint("Space", if stage is :summary { "step" } else { "step forward" }))
  }

  if app.has_past() { shown.push(hint("b", "step back")) }
  if stage is :collecting(_, _) { shown.push(hint("Enter", "finish")) }
  if stage is not :editing { shown.push(hint("r", "rewind")) }
  shown
}

pub const help = """
  The picture
   y1 to y6 are the addresses in young space, and o1 to o8 those in old.
   Each object has a letter and two pointers, and each arrow ends at ▲ or ▼.
   Arrows that join lead to the same object. Others just cross.
   ✓ is marked by the collector, and ⚑ is flagged by you to die.
   A link from old space to young space is remembered, and drawn in magenta.
   An object is promoted when it survives its second collection.

  Editing
   ←↑↓→  select         1-4  select a root     A-Z  select an object
   n     new object     l    link from here    x    cut a link from here
   d     flag to die    a    predict that all will survive
   w     ask why the selected object would live or die
   s     open a scene   p    open a puzzle     q    quit

  Collecting
   m      start a minor collection      f  start a full collection
   Space  step forward                  b  step back, even through edits
   Enter  finish the collection         r  rewind to just before it
   To answer a puzzle, predict and then collect. Only a first answer counts.

  Press any key to go back.
  """
