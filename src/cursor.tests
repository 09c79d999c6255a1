// Selecting, and how the selection follows its object.
import ./app { App }
import ./helpers { old_objects_in }
import ./marking { Kind }
import ./player { player_after, screen_after }
import ./scenes { Scene }
import ./snapshot { Story }
import ./student { Action, Actions }
import ./typing { after, type_ignoring_refusals, type_into }

test "arrows, names and numbers move the cursor" {
  expect screen_after("s8nnA").contains("┃A age 0┃ │B age 0│")
  expect screen_after("s8n3").contains("│2 │┃3 ┃│4 │")
  expect screen_after("s8n↓").contains("┗o3━")
}

test "the arrow keys move the cursor each way" {
  expect after("s8→→↓").cursor == :cell(7) and after("s8→→↓←↑").cursor == :root(0)
}

test "a selected object stays selected when it's moved or promoted, and when that's taken back" {
  finish = each("⏎", " ".repeat(9))
  expect after("s1Cm{finish}").cursor == :cell(1)
  expect after("s1Cm{finish}d").present().flags() == Set.of(['C'])
  expect after("s1Cm{finish}{each("r", "b".repeat(4))}").cursor == :cell(2)
  expect after("s5Am⏎").cursor == :cell(6) and after("s5Am⏎r").cursor == :cell(0)
}

test "when the selected object is freed, the selection goes to root 1 and stays there" {
  expect after("s1Bm⏎{each("", "r", "bbbbbbbbb", "r     ")}").cursor == :root(0)
}

test "a selected root or empty cell stays selected, and an object that arrives is then followed" {
  expect after("s13m⏎{each("", "r")}").cursor == :root(2)
  expect after("s1E→m⏎{each("", "r")}").cursor == :cell(5)
  expect after("s5↓m⏎").cursor == :cell(6) and after("s5↓m⏎r").cursor == :cell(0)
  expect after("s1m⏎E→→r").cursor == :cell(4) and after("s1m⏎E→→rm⏎").cursor == :cell(2)
}

test "the selection stays on its cell through edits and scenes" {
  expect after("s8nn{each("b", "b ")}").cursor == :cell(1)

  // E is at y5 in the first scene, and at o2 in the third.
  expect after("s1s3Eb").cursor == :cell(7) and after("s1s3bE ").cursor == :cell(4)
}

// A model of the cursor over one step of the history, which goes by the collector's event, and not
// by names.
fn cursor_after(cursor: Place, crossed: Story, is_forward: Bool) -> Place {
  :collection_step(collection, step, _) = crossed else return cursor
  match collection.steps[step].event {
    :freed(address) if is_forward and cursor == :cell(address) => :root(0)
    :kept(from, to) if is_forward and cursor == :cell(from) => :cell(to)
    :kept(from, to) if not is_forward and cursor == :cell(to) => :cell(from)
    else => cursor
  }
}

// Checks the cursor after each way of stepping, against the model's, which takes a step at a time.
fn check_selection(app: App) {
  to_start = if app.present().story is :collection_step(_, step, _) { step + 1 } else { 0 }
  to_end = if app.present().story is :collection_step(collection, step, _) {
    collection.steps.size - step - 1
  } else {
    0
  }

  for (key, steps, is_forward) in [
    (" ", Int(app.has_future()), true),
    ("b", Int(app.has_past()), false),
    ("⏎", to_end, true),
    ("r", to_start, false),
  ] {
    if steps == 0 { continue }
    var walked = copy app, expected = app.cursor
    for _ in 0..steps {
      if is_forward { walked.step_forward() }
      expected = cursor_after(expected, walked.present().story, is_forward)
      if not is_forward { walked.step_back() }
    }

    var pressed = copy app
    type_into(edit pressed, key)
    expect pressed.cursor == expected
  }
}

test "the selection agrees with a model, at each step of a collection and of the way back" (
  scene: Scene,
  actions: Actions,
  arrows: [Direction; 8],
  kind: Kind,
) {
  var app = App.new(scene)
  for action in actions + [Action.finish] {
    type_ignoring_refusals(edit app, action.keys(app.heap()))

    check_selection(app)
  }

  for arrow in arrows[..4] { app.move_cursor(arrow) }
  app.start_collection(kind)
  while app.is_collecting() {
    check_selection(app)
    app.step_forward()
  }

  for arrow in arrows[4..] { app.move_cursor(arrow) }
  while app.has_past() {
    check_selection(app)
    app.step_back()
  }
}

test "the selection follows an old object that a full collection slides down, and back again" {
  var player = player_after("s7Jf⏎")
  expect player.said() == "The full collection freed D, F, G and I, and promoted A and B."
  expect old_objects_in(player.app().heap()) == ["C", "E", "H", "J", "A", "B"]
  expect player.text().contains("┃J   old┃") and player.text().contains("┗o4━")
  player.press("w")
  expect player.said().ends_with("root 2 → H → J")
  player.press("r")
  expect player.text().contains("┃J   old┃") and player.text().contains("┗o8━")
  expect player.text().lines().any(line => line.trim() == "OLD SPACE  remembered: E→A J→B")
}
