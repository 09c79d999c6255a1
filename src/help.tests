// The help, which any key closes.
import extra/tui
import ./app { App }
import ./main { alt, key_sequences, terminal_after }
import ./player { Player, RandomKeys, screen_after }
import ./prompts
import ./scenes { Scene }

with main

test "? shows all of the help, and the next key only closes it" {
  text = screen_after("s8?")
  expect prompts.help.lines().all(line => text.contains(line))
  expect screen_after("s8?n") == screen_after("s8")
}

test "the help says that any key goes back, so q doesn't throw the heap away" {
  var player = Player.new()
  player.press("s8n?q")
  expect player.text() == screen_after("s8n") and not player.has_quit()
}

test "Ctrl-A and Ctrl-H close the help too, and do nothing else" {
  expect screen_after("s1m ?{each("\x01", "\x08")}") == screen_after("s1m ")
}

test "whatever was going on, any key with any modifiers only closes the help" (
  scene: Scene,
  choices: RandomKeys,
  key: tui.Key,
  mods: tui.Mods,
) {
  var player = Player.new(App.new(scene))
  player.press_at_random(choices)
  player.press("⎋")
  before = player.screen
  player.press("?")
  expect player.text().contains("Press any key")
  player.press_key(key, mods)
  expect player.screen == before and not player.has_quit()
}

test "Alt and a key only closes the help" {
  expect terminal_after(["Bd?", alt(each("q", "n", "f", "⌫"))]) == terminal_after(["Bd"])
}

test "any key's sequence closes the help, and does nothing else" {
  before = each("BdDdb", "m ")
  expected = terminal_after([before])
  for key in key_sequences() { expect terminal_after(["{before}?", key]) == expected }
}
