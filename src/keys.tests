import ./app { Snapshot, Story }
import ./helpers { links_in }
import ./student { Action, Actions, Move, Moves, right_for_7, skip_names }
import ./typing { after, refusal, type_ignoring_refusals, type_into, type_key }

test "q quits, except where it would name an object" {
  var app = after("s8n")
  expect type_key(edit app, 'q') == :quit
  expect refusal("s8nl", 'q') == "There's no object Q."
}

test "the other keys for stepping do the same" {
  expect after("s8nm.") == after("s8nm ") and after(each("s8nm ,", "s8nm ⌫")) == after("s8nm b")
}

test "every letter can be selected and linked to" {
  letter = each("ABCDEFGHIJKLMNOPQRSTUVWXYZ".char_list())
  name = "{letter}"
  born = "s8{skip_names('A', letter)}n"
  expect after("{born}1{name}").cursor == :cell(0)
  expect links_in(after("{born}1l{each(name, name.lower_ascii())}").heap()) == [("root 1", name)]
}

fn has_effect(app: App, key: Char) -> Bool {
  var tried = copy app
  _ = type_key(edit tried, key) catch _ { return false }
  tried != app
}

fn check_suggestions(scene: Scene, moves: [Move]) {
  var app = App.new(scene)
  for move in moves {
    offered = hints(app).flat_map(row => row.map(shown => shown.key))
    for (name, key) in [("Space", ' '), ("b", 'b'), ("Enter", '⏎'), ("r", 'r'), ("p", 'p')] {
      expect offered.has(name) == has_effect(app, key)
    }

    for key in move.keys(app.heap()).chars {
      _ = type_key(edit app, key) catch refused {
        expect refused.reason.char_count() < 80
        if refused.reason.cut_text("Press ").1 is some(advice) {
          expect has_effect(app, advice.char_list()[0])
        }
      }
    }
  }
}

test "a key for stepping is offered just when it works, and a refusal suggests only keys that do" (
  scene: Scene,
  actions: Actions,
) {
  check_suggestions(scene, actions.map(action => Move.act(action)))
}

test "hints and refusals suggest only keys that work among puzzles too" (
  scene: Scene,
  moves: Moves,
) {
  check_suggestions(scene, moves)
}
