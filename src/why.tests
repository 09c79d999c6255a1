// Asking why: the reasons, what `w` shows, when it's refused, and how its answer is cleared.
import extra/tui
import ./app { App }
import ./collector { collect }
import ./heap { field_count, heap_size, root_count }
import ./helpers { Link, Recipe, links_in, name_in, objects_in, old_objects_in, root_names }
import ./main { alt, key_sequences, terminal_after }
import ./player { Player, player_after, said_after, screen_after }
import ./scenes { Scene }
import ./screen { Screen }
import ./sketch { sketch }
import ./student { Action, Actions, picked, skip_names }
import ./typing { after, refusal, type_key }
import ./view { act, all_survive_reminder }

with main

fn said_of(heap: Heap, name: Char) -> Text {
  address = heap.find(name) else panic("there's no such object")
  in_words(heap, address, reason_for(heap, address))
}

test "a root comes before any other reason, and old age before a dead old holder" {
  heap = sketch([0, 0], 3, "1>A A>B A>C D>B D>E")
  expect said_of(heap, 'B').ends_with("\nroot 1 → A → B")
  expect said_of(heap, 'C').ends_with("\nroot 1 → A → C")
  expect said_of(heap, 'E').contains("because it's old.")
}

test "a tie goes to the lowest old cell, but a shorter path beats it" {
  expect said_of(sketch([0, 0], 2, "C>B B>A D>B"), 'A').contains("\nC → B → A. ")
  expect said_of(sketch([0, 0], 2, "C>B B>A D>A"), 'A').contains("\nD → A. ")
}

test "an object that points to itself is among its own holders" {
  expect said_of(sketch([0], 0, "A>A"), 'A').ends_with("\nOnly A, which is garbage, points to it.")
}

test "the longest answers fit on their two lines" {
  (heap, name, line) = each(
    (
      sketch([0, 0, 0, 0, 0, 0], 8, "4>A A>B B>C C>D D>E E>F F>G G>H H>I I>J J>K K>L L>M M>N"),
      'N',
      "root 4 → A → B → C → D → E → F → G → H → I → J → K → L → M → N",
    ),
    (
      sketch([0, 0, 0, 0, 0, 0], 1, "G>A A>B B>C C>D D>E E>F"),
      'F',
      "G → A → B → C → D → E → F. A full one would free it, since no root reaches it.",
    ),
    (
      sketch([0, 0, 0, 0, 0, 0], 0, "A>A B>A C>A D>A E>A F>A"),
      'A',
      "Only A, B, C, D, E and F, which are garbage, point to it.",
    ),
  )
  lines = said_of(heap, name).lines()
  expect lines.size == 2 and lines[1] == line and lines.all(it => it.char_count() <= 78)
}

// Returns every way of going on from a path to `end` without a repeat, first pointers first.
fn all_paths(links: [Link], path: List<Text>, end: Str) -> List<List<Text>> {
  last = path[path.size - 1]
  if last == end { return [path] }
  links
    .filter(((holder, target)) => holder == last and not path.has(target))
    .flat_map(((_, target)) => all_paths(links, path + [target], end))
}

// A slow model of the choice of a path, which tries them all.
fn best_path(links: [Link], starts: [Text], end: Str) -> List<Text>? {
  paths = starts.flat_map(start => all_paths(links, [start], end))
  try paths.sorted_by(path => path.size).first()
}

// Checks an answer against the model, and against what the two collections really do.
fn check_answer(heap: Heap, address: Address) {
  name = name_in(heap, address)
  links = links_in(heap)
  said = in_words(heap, address, reason_for(heap, address))
  fate = (
    objects_in(collect(heap, :minor).after).has(name),
    objects_in(collect(heap, :full).after).has(name),
  )
  if best_path(links, root_names, name) is some(path) {
    expect fate == (true, true)
    expect said
      == "Both a minor and a full collection would keep {name}, because a root reaches it:\n{path.join(" → ")}"
  } else if old_objects_in(heap).has(name) {
    expect fate == (true, false)
    expect said
      == "A minor collection would keep {name}, because it's old.\nA full one would free it, since no root reaches it."
  } else if best_path(links, old_objects_in(heap), name) is some(path) {
    expect fate == (true, false) and best_path(links, root_names, path[0]) is none
    expect said
      == "A minor collection would keep {name}, because the dead old object {path[0]} reaches it:\n{path.join(" → ")}. A full one would free it, since no root reaches it."
  } else {
    holders = objects_in(heap).filter(holder => links.has((holder, name)))
    expect fate == (false, false)
      and not objects_in(collect(heap, :minor).after).any(it => holders.has(it))
    pointing = match holders {
      [] => "Nothing points"
      [only] => "Only {only}, which is garbage, points"
      else => "Only {holders[..holders.size - 1].join(", ")} and {holders[holders.size - 1]}, which are garbage, point"
    }

    expect said == "Both a minor and a full collection would free {name}.\n{pointing} to it."
  }
}

test "each object's answer agrees with a model, and with both collections" (recipe: Recipe) {
  heap = recipe.heap()
  for address in heap.addresses() { check_answer(heap, address) }
}

// A recipe seldom has enough links for two paths to tie.
test "so does each in a full heap with many links" (
  roots: [Address?; root_count],
  fields: [[Address; field_count]; heap_size],
) {
  var heap = sketch([0, 0, 0, 1, 1, 1], 8, "")
  for root, pointer in roots { heap.point(:root(root), pointer) }
  for holder, targets in fields {
    for field, target in targets { heap.point(:field(holder, field), target) }
  }

  for address in 0..heap_size { check_answer(heap, address) }
}

fn both_keep(name: Char, path: Str) -> Text {
  "Both a minor and a full collection would keep {name}, because a root reaches it: {path}"
}

fn both_free(name: Char, pointing: Str) -> Text {
  "Both a minor and a full collection would free {name}. {pointing} to it."
}

const only_full = "A full one would free it, since no root reaches it."

test "w says that both collections keep or free an object, until Esc" {
  expect said_after("s1Cw") == both_keep('C', "root 1 → A → C")
  expect said_after("s1CwDw") == both_free('D', "Only B, which is garbage, points")
  expect said_after("s1CwDwBw") == both_free('B', "Nothing points")
  expect screen_after("s1CwDwBw⎋") == screen_after("s1B")
}

test "w says why only a full collection frees an object" {
  expect said_after("s4Aw") == both_keep('A', "root 1 → E → A")
  expect said_after("s4AwDw")
    == "A minor collection would keep D, because the dead old object F reaches it: F → C → D. {only_full}"
  expect said_after("s4AwDwFw") == "A minor collection would keep F, because it's old. {only_full}"
  expect said_after("s4AwDwFwm⏎m⏎Dw")
    == "A minor collection would keep D, because it's old. {only_full}"
}

test "w names all the garbage that points to an object" {
  expect said_after("s2Cw") == both_free('C', "Only E, which is garbage, points")
  expect said_after("s2Cwlcw") == both_free('C', "Only C and E, which are garbage, point")
}

test "w shows the shortest path, from the lowest root, by a first pointer" {
  expect said_after("s13lcw") == both_keep('C', "root 3 → C")
  expect said_after("s13lcw2lcw") == both_keep('C', "root 2 → C")
  expect said_after("s8nnnn1lalcldAlbldw") == both_keep('D', "root 1 → A → C → D")
}

test "asking why keeps the prediction, and the steps ahead" {
  expect said_after("s1BdDdbw") == both_free('D', "Only B, which is garbage, points")
  expect screen_after("s1BdDdbw ") == screen_after("s1BdDd")
  expect said_after("s1BdDdbw m⏎").ends_with("Your prediction was exactly right.")
}

test "at a summary, w speaks of the heap as it now is, and r still rewinds" {
  expect screen_after("s1wCmw").contains("The program is paused")
  expect said_after("s1wCmw⏎w") == both_keep('C', "root 1 → A → C")
  expect screen_after("s1wCmw⏎wr") == screen_after("s1Cm⏎r")
}

test "the longest path is shown whole, with the prediction and the same board" {
  typed = "s7nnnn2x⏎AldlfGlilhBlklllmlna"
  text = screen_after("{typed}w")
  expect text.contains("root 1 → C → E → A → D → F → G → I → H → J → B → K → L → M → N")
  expect text.contains(all_survive_reminder)
    and text.lines()[..18] == screen_after(typed).lines()[..18]
}

test "in an answered puzzle, the answer goes between the puzzle's row and the prediction" {
  expect said_after("p7⏎afrAw")
    == "Puzzle 7. Score: 0 of 1 right. You've answered this one. {both_keep('A', "root 4 → A")} {all_survive_reminder}"
}

test "w is refused on a root, on an empty cell and in the middle of a collection" {
  expect refusal("s1", 'w') == "That's a root. Choose an object."
  expect refusal("s1E→", 'w') == "There's no object at y6."
  expect refusal("s1Cm{each("", "  ", "⏎b")}", 'w').starts_with("The program is paused")
}

test "w means object W while a link or a cut is waiting" {
  expect refusal(each("s11l", "s1Bx"), 'w') == "There's no object W."
  with_w = "s8{skip_names('A', 'W')}nnlwXlx"
  expect links_in(after(with_w).heap()) == [("X", "W"), ("X", "X")]
  expect links_in(after("{with_w}xw").heap()) == [("X", "X")]
}

test "w doesn't give a puzzle away, wherever that is in the history" {
  expect refusal("p7⏎{each("", "A", "Cd", "aC", "s1bC", "p3⏎am⏎rbbC")}", 'w')
    == "That would give the puzzle away. Answer it first, and then ask why."
  var app = after("p7⏎p7⏎af{each("⏎", "r", "rbb", "⏎p7⏎")}A")
  expect type_key(edit app, 'w') is :tell_why(_, _)
}

test "the hints offer w, except during a collection or an unanswered puzzle, and the help has it" {
  expect screen_after(each("", "s1C", "s1Cw", "s1m⏎", "p7⏎af⏎")).contains("w why")
  expect not screen_after(each("s1m", "s1l", "p7⏎", "p7⏎Ad")).contains("w why")
  expect screen_after("s8?").contains("w     ask why the selected object would live or die")
}

test "whatever was going on, the key after w does just what it would have done" (
  scene: Scene,
  actions: Actions,
  object: Address,
  key: tui.Key,
  mods: tui.Mods,
) {
  var player = Player.new(App.new(scene))
  for action in actions + [Action.finish] { act(edit player, action) }
  player.press(picked(player.app().heap(), object))
  var expected = copy player
  player.press("w")
  text = player.text()
  expect player.app() == expected.app()
  if player.app().heap().addresses().is_empty() { return }
  said = player.screen.why else panic("w was refused")
  expect said.lines().all(line => text.contains(line))

  player.press_key(key, mods)
  expected.press_key(key, mods)
  expect player.screen == expected.screen
}

// Generated keys seldom include any one letter, so the next tests try all of these.
fn every_key() -> List<tui.Key> {
  named: List<tui.Key> = [
    :enter,
    :tab,
    :backspace,
    :escape,
    :up,
    :down,
    :left,
    :right,
    :home,
    :end,
    :page_up,
    :page_down,
    :insert,
    :delete,
    :function(1),
    :char('é'),
  ]
  named + List.filled_by(95, at => tui.Key.char(Char(u8(32 + at))))
}

// Returns what's drawn after these keys and one more, the state, and whether the program has quit.
fn outcome(typed: Str, key: tui.Key, mods: tui.Mods = :plain) -> (Text, Screen, Bool) {
  var player = player_after(typed)
  player.press_key(key, mods)
  (player.text(), player.screen, player.has_quit())
}

test "every key clears the answer to w, whether it works there or is refused" {
  before = each("C", "BdDdb", "nA", "Cm⏎", "p7⏎afrA")
  for key in every_key() { expect outcome("{before}w", key) == outcome(before, key) }
}

test "every key with any modifiers clears the answer to w" {
  before = each("C", "s1C")  // Ctrl-H is refused in the first, and steps back in the second.
  mods = each(tui.Mods.all)
  for key in every_key() {
    expect outcome("{before}w", key, mods) == outcome(before, key, mods)
  }
}

test "Alt-n brings the explanation back after w, and makes no object" {
  expect terminal_after(["Cw", alt("n")]) == terminal_after(["C"])
  expect terminal_after(["Cw", alt("n"), "wn"]) == terminal_after(["n"])
  expect terminal_after(["Cw", alt("n"), "wn"]).contains("F is born at y6")
}

test "any key's sequence clears the answer to w" {
  for key in key_sequences() {
    expect terminal_after(["Cw", key]) == terminal_after(["C", key])
  }
}
