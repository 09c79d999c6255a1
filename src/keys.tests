import ./app { Snapshot, Story }
import ./collector { collect }
import ./cursor { Place }
import ./helpers { links_in }
import ./marking { Kind }
import ./student { Action, Actions, Move, Moves, right_for_7, skip_names }
import ./typing { after, refusal, type_ignoring_refusals, type_into, type_key }

test "q quits, except where it would name an object" {
  var app = after("s8n")
  expect type_key(edit app, 'q') == :quit
  expect refusal("s8nl", 'q') == "There's no object Q."
}

test "a collection is stepped through, finished and rewound" {
  expect after("s8nn1lbm").is_collecting() and after("s8nn1lbm ").heap() == after("s8nn1lb").heap()
  expect after("s8nn1lbm  ").heap().find('A') is none
  expect after("s8nn1lbm    ") == after("s8nn1lbm⏎") and not after("s8nn1lbm⏎").is_collecting()
  expect after("s8nn1lbm{each("", "  ", "⏎")}r").present() == after("s8nn1lb").present()
}

test "Space shows each of the collector's steps in turn, and b shows them again" {
  var app = App.new(each(Scene.all))
  (key, kind) = each(("m", Kind.minor), ("f", Kind.full))
  start = copy app.heap()
  steps = collect(start, kind).steps
  for at, step in steps {
    type_into(edit app, if at == 0 { key } else { " " })
    expect app.heap() == step.heap and app.is_collecting() == (step.event is not :ended)
  }

  expect not app.has_future()
  for step in reverse steps {
    expect app.heap() == step.heap
    type_into(edit app, "b")
  }

  expect app.heap() == start
}

test "a rewind goes back one collection only" {
  expect after("s8n1lam⏎f⏎r").present() == after("s8n1lam⏎").present()
}

test "stepping back undoes edits too, and an edit replaces what was ahead" {
  expect after("s8nnb").heap() == after("s8n").heap()
    and after("s8nnb ").heap() == after("s8nn").heap()
  expect not after("s8nm⏎rn").has_future()
}

test "making, changing or withdrawing a prediction also replaces what was ahead" {
  before = "s8n{each("", "d", "a")}nbA"
  expect after(before).has_future() and not after("{before}{each("d", "a")}").has_future()
}

test "the heap can't be edited or replaced in the middle of a collection" {
  expect refusal("s8n1lam ", each('n', 'l', 'x', 'd', 'a', 'm', 'f', 's', 'p'))
    .starts_with("The program is paused")
}

test "stepping past either end is refused" {
  expect refusal("", 'b') == "There's no earlier step."
  expect refusal("s8n", ' ').starts_with("There's no next step.")
  expect refusal("s8n", 'r') == "There's no collection to rewind here. Press b to step back."
}

test "the other keys for stepping do the same" {
  expect after("s8nm.") == after("s8nm ") and after(each("s8nm ,", "s8nm ⌫")) == after("s8nm b")
}

test "the arrow keys move the cursor each way" {
  expect after("s8→→↓").cursor == :cell(7) and after("s8→→↓←↑").cursor == :root(0)
}

test "a selected object stays selected when it's moved or promoted, and when that's taken back" {
  finish = each("⏎", " ".repeat(9))
  expect after("s1Cm{finish}").cursor == :cell(1)
  expect after("s1Cm{finish}d").present().flags() == Set.of(['C'])
  expect after("s1Cm{finish}{each("r", "b".repeat(4))}").cursor == :cell(2)
  expect after("s5Am⏎").cursor == :cell(6) and after("s5Am⏎r").cursor == :cell(0)
}

test "when the selected object is freed, the selection goes to root 1 and stays there" {
  expect after("s1Bm⏎{each("", "r", "bbbbbbbbb", "r     ")}").cursor == :root(0)
}

test "a selected root or empty cell stays selected, and an object that arrives is then followed" {
  expect after("s13m⏎{each("", "r")}").cursor == :root(2)
  expect after("s1E→m⏎{each("", "r")}").cursor == :cell(5)
  expect after("s5↓m⏎").cursor == :cell(6) and after("s5↓m⏎r").cursor == :cell(0)
  expect after("s1m⏎E→→r").cursor == :cell(4) and after("s1m⏎E→→rm⏎").cursor == :cell(2)
}

test "the selection stays on its cell through edits and scenes" {
  expect after("s8nn{each("b", "b ")}").cursor == :cell(1)

  // E is at y5 in the first scene, and at o2 in the third.
  expect after("s1s3Eb").cursor == :cell(7) and after("s1s3bE ").cursor == :cell(4)
}

test "every letter can be selected and linked to" {
  letter = each("ABCDEFGHIJKLMNOPQRSTUVWXYZ".char_list())
  name = "{letter}"
  born = "s8{skip_names('A', letter)}n"
  expect after("{born}1{name}").cursor == :cell(0)
  expect links_in(after("{born}1l{each(name, name.lower_ascii())}").heap()) == [("root 1", name)]
}

const session_keys = "nnnlllxxddmf   ⏎⏎⎋←→↓12ABCabc".char_list()

test "after any session, stepping back shows every heap again, exactly" (choices: List<u8>) {
  var app = App.new(:empty), seen: List<Snapshot> = [app.present()]
  for choice in choices {
    // Going back, or skipping ahead, would leave `seen` out of step.
    key = session_keys[choice % session_keys.size]
    if (app.mode is :command and key == 'b') or (app.is_collecting() and key == '⏎') { continue }
    before = app
    _ = type_key(edit app, key) catch _ {
      expect app == before
      continue
    }

    if app.present() != before.present() { seen.push(app.present()) }
  }

  type_into(edit app, "⎋")
  for at in reverse 0..seen.size - 1 {
    type_into(edit app, "b")
    expect app.present() == seen[at]
  }

  for snapshot in seen[1..] {
    type_into(edit app, " ")
    expect app.present() == snapshot
  }
}

fn has_effect(app: App, key: Char) -> Bool {
  var tried = copy app
  _ = type_key(edit tried, key) catch _ { return false }
  tried != app
}

fn check_suggestions(scene: Scene, moves: [Move]) {
  var app = App.new(scene)
  for move in moves {
    offered = hints(app).flat_map(row => row.map(shown => shown.key))
    for (name, key) in [("Space", ' '), ("b", 'b'), ("Enter", '⏎'), ("r", 'r'), ("p", 'p')] {
      expect offered.has(name) == has_effect(app, key)
    }

    for key in move.keys(app.heap()).chars {
      _ = type_key(edit app, key) catch refused {
        expect refused.reason.char_count() < 80
        if refused.reason.cut_text("Press ").1 is some(advice) {
          expect has_effect(app, advice.char_list()[0])
        }
      }
    }
  }
}

test "a key for stepping is offered just when it works, and a refusal suggests only keys that do" (
  scene: Scene,
  actions: Actions,
) {
  check_suggestions(scene, actions.map(action => Move.act(action)))
}

test "hints and refusals suggest only keys that work among puzzles too" (
  scene: Scene,
  moves: Moves,
) {
  check_suggestions(scene, moves)
}

// A model of the cursor over one step of the history, which goes by the collector's event, and not
// by names.
fn cursor_after(cursor: Place, crossed: Story, is_forward: Bool) -> Place {
  :collecting(collection, step, _) = crossed else return cursor
  match collection.steps[step].event {
    :freed(address) if is_forward and cursor == :cell(address) => :root(0)
    :kept(from, to) if is_forward and cursor == :cell(from) => :cell(to)
    :kept(from, to) if not is_forward and cursor == :cell(to) => :cell(from)
    else => cursor
  }
}

// Checks the cursor after each way of stepping, against the model's, which takes a step at a time.
fn check_selection(app: App) {
  to_start = if app.present().story is :collecting(_, step, _) { step + 1 } else { 0 }
  to_end = if app.present().story is :collecting(collection, step, _) {
    collection.steps.size - step - 1
  } else {
    0
  }

  for (key, steps, is_forward) in [
    (" ", Int(app.has_future()), true),
    ("b", Int(app.has_past()), false),
    ("⏎", to_end, true),
    ("r", to_start, false),
  ] {
    if steps == 0 { continue }
    var walked = copy app, expected = app.cursor
    for _ in 0..steps {
      if is_forward { walked.step_forward() }
      expected = cursor_after(expected, walked.present().story, is_forward)
      if not is_forward { walked.step_back() }
    }

    var pressed = copy app
    type_into(edit pressed, key)
    expect pressed.cursor == expected
  }
}

test "the selection agrees with a model, at each step of a collection and of the way back" (
  scene: Scene,
  actions: Actions,
  arrows: [Direction; 8],
  kind: Kind,
) {
  var app = App.new(scene)
  for action in actions + [Action.finish] {
    type_ignoring_refusals(edit app, action.keys(app.heap()))

    check_selection(app)
  }

  for arrow in arrows[..4] { app.move_cursor(arrow) }
  app.start_collection(kind)
  while app.is_collecting() {
    check_selection(app)
    app.step_forward()
  }

  for arrow in arrows[4..] { app.move_cursor(arrow) }
  while app.has_past() {
    check_selection(app)
    app.step_back()
  }
}
