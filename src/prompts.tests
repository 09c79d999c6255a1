// The hints, and the keys that refusals suggest.
import ./player { screen_after }
import ./student { Actions, Move, Moves }
import ./typing { type_key }

test "the hints fit, and offer only the steps that can be taken" {
  expect screen_after("s8").contains("f full GC")
    and not screen_after("s8").contains("step forward")
  expect screen_after("s8m").contains("Enter finish")
    and not screen_after("s8m⏎").contains("finish")
  expect screen_after("s8").contains("a all live")
    and not screen_after("s8m").contains("a all live")
  expect screen_after("s8").contains("s scenes") and not screen_after("s8m").contains("s scenes")
  expect screen_after("s8m⏎nb")
    .contains("a all live  w why  Space step  b step back  r rewind  s scenes  ? help  q quit")
  expect screen_after("s8nnb")
    .contains("a all live  w why  Space step forward  b step back  s scenes  ? help  q quit")
}

test "b isn't suggested when there's no earlier step" {
  typed = each("", "nb", "m  r")
  expect not screen_after(typed).contains("step back")
  expect screen_after("{typed}r").contains("no collection to rewind")
  expect not screen_after("{typed}r").contains("Press b")
}

fn has_effect(app: App, key: Char) -> Bool {
  var tried = copy app
  _ = type_key(edit tried, key) catch _ { return false }
  tried != app
}

fn check_suggestions(scene: Scene, moves: [Move]) {
  var app = App.new(scene)
  for move in moves {
    offered = hints(app).flat_map(row => row.map(shown => shown.key))
    for (name, key) in [("Space", ' '), ("b", 'b'), ("Enter", '⏎'), ("r", 'r'), ("p", 'p')] {
      expect offered.has(name) == has_effect(app, key)
    }

    for key in move.keys(app.heap()).chars {
      _ = type_key(edit app, key) catch refused {
        expect refused.reason.char_count() < 80
        if refused.reason.cut_text("Press ").1 is some(advice) {
          expect has_effect(app, advice.char_list()[0])
        }
      }
    }
  }
}

test "a key for stepping is offered just when it works, and a refusal suggests only keys that do" (
  scene: Scene,
  actions: Actions,
) {
  check_suggestions(scene, actions.map(action => Move.act(action)))
}

test "hints and refusals suggest only keys that work among puzzles too" (
  scene: Scene,
  moves: Moves,
) {
  check_suggestions(scene, moves)
}
