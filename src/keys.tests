// What's true of keys wherever they're pressed, including those with a modifier or with no name,
// and those pressed in a terminal that's too small. Each command is tested with its subject.
import ./main { alt, keys_with_alt, terminal_after }
import ./player { Player, RandomKeys, player_after, screen_after }
import ./typing { after, refusal, type_key }

with main

test "q quits, except where it would name an object" {
  var app = after("s8n")
  expect type_key(edit app, 'q') == :quit
  expect refusal("s8nl", 'q') == "There's no object Q."
}

test "the other keys for stepping do the same" {
  expect after("s8nm.") == after("s8nm ") and after(each("s8nm ,", "s8nm ⌫")) == after("s8nm b")
}

test "Ctrl-H, which some terminals send for Backspace, steps back" {
  expect screen_after("s1m  \x08").contains("step 2 of 10")
}

test "whatever was going on, both of the codes for Backspace do the same" (
  scene: Scene,
  choices: RandomKeys,
) {
  var player = Player.new(App.new(scene))
  player.press_at_random(choices)
  var expected = copy player
  expected.press("⌫")
  player.press("\x08")
  expect player.screen == expected.screen
}

test "a refusal is shown until the next key" {
  expect screen_after("s8nnnnnnn").contains("Young space is full.")
  expect screen_after("s8Q").contains("There's no object Q.")
  expect screen_after("s85").contains("There's no root 5.")
  expect not screen_after("s8Q1").contains("There's no")
}

test "with no collection to finish, Enter only clears a refusal" {
  expect screen_after("Q").contains("There's no object Q.")
  expect screen_after("Q⏎") == screen_after("") and after("⏎") == after("")
}

test "no keys can crash the screen" (scene: Scene, choices: RandomKeys) {
  var player = Player.new(App.new(scene))
  player.press_at_random(choices)
}

test "Esc on its own takes back a question, and the next key is a command" {
  expect terminal_after([each("1l", "Ax", "s", "p1", "?", "Cw"), "⎋", "n"]) == terminal_after(["n"])
}

test "Alt-q leaves a link waiting" {
  expect terminal_after(["1l", alt("q"), "e"]).contains("Root 1 now points to E instead of A.")
}

test "every key with Alt closes the help or clears the answer to w, and does nothing else" {
  (before, opening) = each(("BdDdb", "?"), ("p3⏎a", "?"), ("m ", "?"), ("BdDdb", "w"))
  expected = terminal_after([before])
  for key in keys_with_alt() { expect terminal_after([before + opening, key]) == expected }
}

test "anywhere else, every key with Alt does nothing" {
  before = each("BdDdb", "p3⏎a", "m ", "1l↓", "Ax", "s", "p1", "Q")
  expected = terminal_after([before])
  for key in keys_with_alt() { expect terminal_after([before, key]) == expected }
}

test "keypad 5 with Num Lock off closes the help, and clears the answer to w" {
  expect terminal_after([each("C?", "Cw"), "\x1b[E"]) == terminal_after(["C"])
}

test "anywhere else, a key that has no name does nothing" {
  before = each("BdDdb", "p3⏎a", "m ", "1l↓", "Ax", "s", "p1", "Q")
  expect terminal_after([before, "\x1b[E", "\x1bOE", "\x1b[1;3E"]) == terminal_after([before])
}

test "a small terminal says that q quits, so it does even if a question was waiting" {
  var player = Player.new()
  player.press("l")
  player.resize((60, 20))
  expect player.text().contains("press q to quit")
  player.press("q")
  expect player.has_quit()
}

test "keys don't edit a heap that a small terminal is hiding" {
  var player = Player.new(size: (60, 20))
  player.press("xn")
  expect player.app().heap() == Scene.neighbors.heap()
}

test "whatever was going on, only q does anything while the heap can't be seen" (
  scene: Scene,
  seen: RandomKeys,
  unseen: RandomKeys,
  is_narrow: Bool,
) {
  var player = Player.new(App.new(scene))
  player.press_at_random(seen)
  before = player.screen
  player.resize(if is_narrow { (79, 24) } else { (80, 23) })
  player.press_at_random(unseen)
  expect player.screen == before and not player.has_quit()
  player.press("q")
  expect player.has_quit()
}

test "no key with Alt quits while the terminal is too small" {
  Terminal.columns = 79
  expect terminal_after(keys_with_alt()).contains("at least 80×24")
}

test "a question waits while the terminal is too small" {
  var player = player_after("1l")
  player.resize((79, 24))
  player.press("e")
  player.resize((80, 24))
  expect player.app().heap() == Scene.neighbors.heap() and player.text() == screen_after("1l")
  player.press("d")
  expect player.said() == "Root 1 now points to D instead of A."
}
