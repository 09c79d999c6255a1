import ./app { Snapshot, Story }
import ./collector { collect }
import ./cursor { Place }
import ./helpers { links_in }
import ./marking { Kind }
import ./sketch { sketch }
import ./student { Action, Actions, Move, Moves, right_for_7, skip_names }
import ./typing { after, refusal, type_ignoring_refusals, type_into, type_key }

test "a link's target is chosen by its letter, or with the cursor" {
  expect after(each("s8nn1lalb", "s8nn1lAlB", "s8nn1l→→→→⏎l→⏎")).heap()
    == sketch([0, 0], 0, "1>A A>B")
}

test "an object can point to itself" { expect after("s8nl⏎").heap() == sketch([0], 0, "A>A") }

test "a root that's linked again is overwritten" {
  app = after("s8nn1la1lb")
  expect app.heap() == sketch([0, 0], 0, "1>B")
    and app.present().story == :edited("Root 1 now points to B instead of A.")
}

test "x asks which link, and Enter cuts an only link but neither of two" {
  expect question(after("s8n1la1x")) == "Cut which link? Type A, or press Enter."
  expect after("s8n1la1x{each("⏎", "a", "A")}").heap() == sketch([0], 0, "")
  expect after("s8nnnAlbAlcAxbx⏎").heap() == sketch([0, 0, 0], 0, "")
  expect after("s8nnnAlbAlcAx⏎") == after("s8nnnAlbAlcAx")
  expect question(after("s8nnnAlbAlcAx")) == "Cut which link? Type B or C."
  expect after("s8nnnAlbAlcAxc").heap() == sketch([0, 0, 0], 0, "A>B")
}

test "the letter after x cuts an only link, and doesn't also step back" {
  expect links_in(after("s2Ax").heap()).has(("A", "B")) and question(after("s2Ax")) is not none
  cut = links_in(after("s2Axb").heap())
  expect not cut.has(("A", "B")) and cut.has(("B", "A"))
  expect after("s2Axbb").heap() == Scene.cycle.heap()
}

test "the letter after x doesn't replace the flags" {
  app = after("s1BdDd1xa")
  expect app.heap().roots[0] is none and app.present().flags() == Set.of(['B', 'D'])
}

test "the letter after x doesn't quit" {
  var app = after("s8{skip_names('A', 'Q')}n1lq1x")
  expect type_key(edit app, 'q') == :carry_on and links_in(app.heap()).is_empty()
}

test "any other letter after x is refused, and the question stays until Esc" {
  expect refusal("s1Ax", 'q') == "There's no object Q."
  expect refusal("s1Ax", 'd') == "The link doesn't lead to D."
  expect after("s1Ax⎋") == after("s1A")
  expect refusal("s1C", 'x').starts_with("There's no link to cut here.")
}

test "Esc takes back a question" {
  expect after("s8nnl←←⎋") == after("s8nn")
  expect after("s8nnlaBlbx⎋") == after("s8nnlaBlb")
}

test "q quits, except where it would name an object" {
  var app = after("s8n")
  expect type_key(edit app, 'q') == :quit
  expect refusal("s8nl", 'q') == "There's no object Q."
}

test "an edit that makes no sense is refused" {
  expect refusal("s8", 'l').starts_with("There's nothing to link to.")
  expect refusal("s8nnnnnn", 'n').starts_with("Young space is full.")
  expect refusal("s8n→", 'l') == "There's no object at y2."
  expect refusal("s8nl→", '⏎') == "There's no object at y2."
  expect refusal("s8nl", '1') == "That's a root. Choose an object."
  expect refusal("s8nlal", 'a') == "A already points to A."
  expect refusal("s8nnlaBlb", 'l').starts_with("Both of B's fields are in use.")
  expect refusal("s8n", 'x').starts_with("There's no link to cut here.")
  expect refusal("s8nnnAlbAlcAx", 'a') == "Neither link leads to A."
}

test "a collection is stepped through, finished and rewound" {
  expect after("s8nn1lbm").is_collecting() and after("s8nn1lbm ").heap() == after("s8nn1lb").heap()
  expect after("s8nn1lbm  ").heap().find('A') is none
  expect after("s8nn1lbm    ") == after("s8nn1lbm⏎") and not after("s8nn1lbm⏎").is_collecting()
  expect after("s8nn1lbm{each("", "  ", "⏎")}r").present() == after("s8nn1lb").present()
}

test "Space shows each of the collector's steps in turn, and b shows them again" {
  var app = App.new(each(Scene.all))
  (key, kind) = each(("m", Kind.minor), ("f", Kind.full))
  start = copy app.heap()
  steps = collect(start, kind).steps
  for at, step in steps {
    type_into(edit app, if at == 0 { key } else { " " })
    expect app.heap() == step.heap and app.is_collecting() == (step.event is not :ended)
  }

  expect not app.has_future()
  for step in reverse steps {
    expect app.heap() == step.heap
    type_into(edit app, "b")
  }

  expect app.heap() == start
}

test "a scene can be opened once a collection is finished or rewound" {
  before = "s8nn1lbm {each("⏎", "r")}"
  expect after("{before}s2").heap() == Scene.cycle.heap()
  expect after("{before}s2b").present() == after(before).present()
}

test "a rewind goes back one collection only" {
  expect after("s8n1lam⏎f⏎r").present() == after("s8n1lam⏎").present()
}

test "stepping back undoes edits too, and an edit replaces what was ahead" {
  expect after("s8nnb").heap() == after("s8n").heap()
    and after("s8nnb ").heap() == after("s8nn").heap()
  expect not after("s8nm⏎rn").has_future()
}

test "making, changing or withdrawing a prediction also replaces what was ahead" {
  before = "s8n{each("", "d", "a")}nbA"
  expect after(before).has_future() and not after("{before}{each("d", "a")}").has_future()
}

test "the heap can't be edited or replaced in the middle of a collection" {
  expect refusal("s8n1lam ", each('n', 'l', 'x', 'd', 'a', 'm', 'f', 's', 'p'))
    .starts_with("The program is paused")
}

test "stepping past either end is refused" {
  expect refusal("", 'b') == "There's no earlier step."
  expect refusal("s8n", ' ').starts_with("There's no next step.")
  expect refusal("s8n", 'r') == "There's no collection to rewind here. Press b to step back."
}

test "d flags an object and unflags it, and flags last through other edits" {
  expect after("s8ndn1lb").present().flags() == Set.of(['A'])
  expect after("s8ndd").present().flags().is_empty()
  expect refusal("s8", 'd') == "That's a root. Choose an object."
}

test "flags don't change a collection, are cleared by it, and come back with a rewind" {
  expect after("s8ndnd1lbm⏎").heap() == after("s8nn1lbm⏎").heap()
  expect after("s8ndnd1lbm⏎").present().flags().is_empty()
  expect after("s8ndnd1lbm⏎r").present() == after("s8ndnd1lb").present()
}

test "a clears the flags, and withdrawing it doesn't bring them back, but stepping back does" {
  expect after("s1Bda").present().expects_all_to_survive()
  expect after("s1Bdab").present().flags() == Set.of(['B'])
  expect after("s1Bdaa").present().prediction is none
}

test "a flag replaces a, and taking it off leaves no prediction" {
  expect after("s1aBd").present().flags() == Set.of(['B'])
  expect after("s1aBdd").present().prediction is none
}

test "a stays through edits, lasts for one collection, and is dropped by a scene" {
  expect after("s1a{each("n", "3lb", "1x⏎", "m  ", "m⏎r", "s2b")}")
    .present()
    .expects_all_to_survive()
  expect after("s1a{each("m⏎", "s1", "b")}").present().prediction is none
}

test "a is refused on a heap with no objects" {
  expect refusal(each("s8", "s8nm⏎"), 'a').starts_with("There's nothing to predict about.")
}

test "a means object A while a link or a cut is waiting" {
  linked = after("s8nnlaBlb")
  cut = after("s8nnlaBlbxa")
  expect linked.heap() == sketch([0, 0], 0, "B>A B>B") and linked.present().prediction is none
  expect links_in(cut.heap()) == [("B", "B")] and cut.present().prediction is none
}

test "a scene is opened by its number, or with the cursor" {
  expect after(each("s2", "s↓⏎", "s9↓⏎", "m⏎s2")).heap() == Scene.cycle.heap()
  expect after("s↓⎋") == after("")
}

test "the cursor in the list of scenes goes round at both ends" {
  expect after("s8ns↑⏎").present().story == :opened(:empty)
  expect after("s8s↑↓⏎").present().story == :opened(:neighbors)
}

test "the other keys for stepping do the same" {
  expect after("s8nm.") == after("s8nm ") and after(each("s8nm ,", "s8nm ⌫")) == after("s8nm b")
}

test "the arrow keys move the cursor each way" {
  expect after("s8→→↓").cursor == :cell(7) and after("s8→→↓←↑").cursor == :root(0)
}

test "opening a scene puts the cursor on the first root" {
  expect after("s8ns2").cursor == :root(0)
}

test "a selected object stays selected when it's moved or promoted, and when that's taken back" {
  finish = each("⏎", " ".repeat(9))
  expect after("s1Cm{finish}").cursor == :cell(1)
  expect after("s1Cm{finish}d").present().flags() == Set.of(['C'])
  expect after("s1Cm{finish}{each("r", "b".repeat(4))}").cursor == :cell(2)
  expect after("s5Am⏎").cursor == :cell(6) and after("s5Am⏎r").cursor == :cell(0)
}

test "when the selected object is freed, the selection goes to root 1 and stays there" {
  expect after("s1Bm⏎{each("", "r", "bbbbbbbbb", "r     ")}").cursor == :root(0)
}

test "a selected root or empty cell stays selected, and an object that arrives is then followed" {
  expect after("s13m⏎{each("", "r")}").cursor == :root(2)
  expect after("s1E→m⏎{each("", "r")}").cursor == :cell(5)
  expect after("s5↓m⏎").cursor == :cell(6) and after("s5↓m⏎r").cursor == :cell(0)
  expect after("s1m⏎E→→r").cursor == :cell(4) and after("s1m⏎E→→rm⏎").cursor == :cell(2)
}

test "the selection stays on its cell through edits and scenes" {
  expect after("s8nn{each("b", "b ")}").cursor == :cell(1)

  // E is at y5 in the first scene, and at o2 in the third.
  expect after("s1s3Eb").cursor == :cell(7) and after("s1s3bE ").cursor == :cell(4)
}

test "every letter can be selected and linked to" {
  letter = each("ABCDEFGHIJKLMNOPQRSTUVWXYZ".char_list())
  name = "{letter}"
  born = "s8{skip_names('A', letter)}n"
  expect after("{born}1{name}").cursor == :cell(0)
  expect links_in(after("{born}1l{each(name, name.lower_ascii())}").heap()) == [("root 1", name)]
}

test "stepping back from a scene returns to the heap that it replaced" {
  expect after("s8nd1las2b").present() == after("s8nd1la").present()
}

const session_keys = "nnnlllxxddmf   ⏎⏎⎋←→↓12ABCabc".char_list()

test "after any session, stepping back shows every heap again, exactly" (choices: List<u8>) {
  var app = App.new(:empty), seen: List<Snapshot> = [app.present()]
  for choice in choices {
    // Going back, or skipping ahead, would leave `seen` out of step.
    key = session_keys[choice % session_keys.size]
    if (app.mode is :command and key == 'b') or (app.is_collecting() and key == '⏎') { continue }
    before = app
    _ = type_key(edit app, key) catch _ {
      expect app == before
      continue
    }

    if app.present() != before.present() { seen.push(app.present()) }
  }

  type_into(edit app, "⎋")
  for at in reverse 0..seen.size - 1 {
    type_into(edit app, "b")
    expect app.present() == seen[at]
  }

  for snapshot in seen[1..] {
    type_into(edit app, " ")
    expect app.present() == snapshot
  }
}

fn has_effect(app: App, key: Char) -> Bool {
  var tried = copy app
  _ = type_key(edit tried, key) catch _ { return false }
  tried != app
}

fn check_suggestions(scene: Scene, moves: [Move]) {
  var app = App.new(scene)
  for move in moves {
    offered = hints(app).flat_map(row => row.map(shown => shown.key))
    for (name, key) in [("Space", ' '), ("b", 'b'), ("Enter", '⏎'), ("r", 'r'), ("p", 'p')] {
      expect offered.has(name) == has_effect(app, key)
    }

    for key in move.keys(app.heap()).chars {
      _ = type_key(edit app, key) catch refused {
        expect refused.reason.char_count() < 80
        if refused.reason.cut_text("Press ").1 is some(advice) {
          expect has_effect(app, advice.char_list()[0])
        }
      }
    }
  }
}

test "a key for stepping is offered just when it works, and a refusal suggests only keys that do" (
  scene: Scene,
  actions: Actions,
) {
  check_suggestions(scene, actions.map(action => Move.act(action)))
}

test "hints and refusals suggest only keys that work among puzzles too" (
  scene: Scene,
  moves: Moves,
) {
  check_suggestions(scene, moves)
}

// A model of the cursor over one step of the history, which goes by the collector's event, and not
// by names.
fn cursor_after(cursor: Place, crossed: Story, is_forward: Bool) -> Place {
  :collecting(collection, step, _) = crossed else return cursor
  match collection.steps[step].event {
    :freed(address) if is_forward and cursor == :cell(address) => :root(0)
    :kept(from, to) if is_forward and cursor == :cell(from) => :cell(to)
    :kept(from, to) if not is_forward and cursor == :cell(to) => :cell(from)
    else => cursor
  }
}

// Checks the cursor after each way of stepping, against the model's, which takes a step at a time.
fn check_selection(app: App) {
  to_start = if app.present().story is :collecting(_, step, _) { step + 1 } else { 0 }
  to_end = if app.present().story is :collecting(collection, step, _) {
    collection.steps.size - step - 1
  } else {
    0
  }

  for (key, steps, is_forward) in [
    (" ", Int(app.has_future()), true),
    ("b", Int(app.has_past()), false),
    ("⏎", to_end, true),
    ("r", to_start, false),
  ] {
    if steps == 0 { continue }
    var walked = copy app, expected = app.cursor
    for _ in 0..steps {
      if is_forward { walked.step_forward() }
      expected = cursor_after(expected, walked.present().story, is_forward)
      if not is_forward { walked.step_back() }
    }

    var pressed = copy app
    type_into(edit pressed, key)
    expect pressed.cursor == expected
  }
}

test "the selection agrees with a model, at each step of a collection and of the way back" (
  scene: Scene,
  actions: Actions,
  arrows: [Direction; 8],
  kind: Kind,
) {
  var app = App.new(scene)
  for action in actions + [Action.finish] {
    type_ignoring_refusals(edit app, action.keys(app.heap()))

    check_selection(app)
  }

  for arrow in arrows[..4] { app.move_cursor(arrow) }
  app.start_collection(kind)
  while app.is_collecting() {
    check_selection(app)
    app.step_forward()
  }

  for arrow in arrows[4..] { app.move_cursor(arrow) }
  while app.has_past() {
    check_selection(app)
    app.step_back()
  }
}
