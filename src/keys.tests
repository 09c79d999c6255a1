import ./app { Snapshot }
import ./collector { collect }
import ./marking { Kind }
import ./sketch { sketch }

table key_for(char: Char) -> Key {
  '⏎'  => :enter
  '⎋'  => :escape
  '←'  => :left
  '→'  => :right
  '↓'  => :down
  else => :char(char)
}

fn type_into(edit app: App, typed: Str) {
  for char in typed.chars { _ = press(edit app, key_for(char)) }
}

fn after(typed: Str) -> App {
  var app = App.new(:empty)
  type_into(edit app, typed)
  app
}

// Returns why the last key is refused, and checks that it changes nothing.
fn refusal(typed: Str, last: Char) -> Text {
  before = after(typed)
  var app = copy before
  _ = press(edit app, key_for(last)) catch refused {
    expect app == before and refused.reason.char_count() < 80
    return refused.reason
  }

  "it wasn't refused"
}

test "a link's target is chosen by its letter, or with the cursor" {
  expect after(each("nn1lalb", "nn1lAlB", "nn1l→→→→⏎l→⏎")).heap() == sketch([0, 0], 0, "1>A A>B")
}

test "an object can point to itself" { expect after("nl⏎").heap() == sketch([0], 0, "A>A") }

test "a root that's linked again is overwritten" {
  app = after("nn1la1lb")
  expect app.heap() == sketch([0, 0], 0, "1>B")
    and app.present().story == :edited("Root 1 now points to B instead of A.")
}

test "x cuts an only link at once, and asks which of two" {
  expect after("n1la1x").heap() == sketch([0], 0, "")
  expect question(after("nnnAlbAlcAx")) == "Cut which link? Type B or C."
  expect after("nnnAlbAlcAxc").heap() == sketch([0, 0, 0], 0, "A>B")
}

test "Esc takes back a question" {
  expect after("nnl←←⎋") == after("nn")
  expect after("nnlaBlbx⎋") == after("nnlaBlb")
}

test "q quits, except where it would name an object" {
  var app = after("n")
  expect press(edit app, :char('q')) == :quit
  expect refusal("nl", 'q') == "There's no object Q."
}

test "an edit that makes no sense is refused" {
  expect refusal("", 'l').starts_with("There's nothing to link to.")
  expect refusal("nnnnnn", 'n').starts_with("Young space is full.")
  expect refusal("n→", 'l') == "There's no object at y2."
  expect refusal("nl→", '⏎') == "There's no object at y2."
  expect refusal("nl", '1') == "That's a root. Choose an object."
  expect refusal("nlal", 'a') == "A already points to A."
  expect refusal("nnlaBlb", 'l').starts_with("Both of B's fields are in use.")
  expect refusal("n", 'x').starts_with("There's no link to cut here.")
  expect refusal("nnnAlbAlcAx", 'a') == "Neither link leads to A."
}

test "a collection is stepped through, finished and rewound" {
  expect after("nn1lbm").is_collecting() and after("nn1lbm ").heap() == after("nn1lb").heap()
  expect after("nn1lbm  ").heap().find('A') is none
  expect after("nn1lbm    ") == after("nn1lbm⏎") and not after("nn1lbm⏎").is_collecting()
  expect after(each("nn1lbmr", "nn1lbm  r", "nn1lbm⏎r")).present() == after("nn1lb").present()
}

test "Space shows each of the collector's steps in turn, and b shows them again" {
  var app = App.new(each(Scene.all))
  (key, kind) = each(("m", Kind.minor), ("f", Kind.full))
  start = copy app.heap()
  steps = collect(start, kind).steps
  for at, step in steps {
    type_into(edit app, if at == 0 { key } else { " " })
    expect app.heap() == step.heap and app.is_collecting() == (step.event is not :ended)
  }

  expect not app.has_future()
  for step in reverse steps {
    expect app.heap() == step.heap
    type_into(edit app, "b")
  }

  expect app.heap() == start
}

test "a scene that's opened during a collection takes the place of its other steps" {
  expect after("nn1lbm s2b").present() == after("nn1lbm ").present()
  expect after(each("nn1lbm s2b ", "nn1lbm s2b⏎")).heap() == Scene.cycle.heap()
  expect after("nn1lbm s2br").present() == after("nn1lb").present()
}

test "a rewind goes back one collection only" {
  expect after("n1lam⏎f⏎r").present() == after("n1lam⏎").present()
}

test "stepping back undoes edits too, and an edit replaces what was ahead" {
  expect after("nnb").heap() == after("n").heap() and after("nnb ").heap() == after("nn").heap()
  expect not after("nm⏎rn").has_future()
}

test "the heap can't be edited in the middle of a collection" {
  expect refusal("n1lam ", each('n', 'l', 'x', 'd', 'm', 'f')).starts_with("The program is paused")
}

test "stepping past either end is refused" {
  expect refusal("", 'b') == "There's no earlier step."
  expect refusal("n", ' ').starts_with("There's no next step.")
  expect refusal("n", 'r').starts_with("There's no collection to rewind")
}

test "d flags an object and unflags it, and flags last through other edits" {
  expect after("ndn1lb").present().flags == Set.of(['A'])
  expect after("ndd").present().flags.is_empty()
  expect refusal("", 'd') == "That's a root. Choose an object."
}

test "flags don't change a collection, are cleared by it, and come back with a rewind" {
  expect after("ndnd1lbm⏎").heap() == after("nn1lbm⏎").heap()
  expect after("ndnd1lbm⏎").present().flags.is_empty()
  expect after("ndnd1lbm⏎r").present() == after("ndnd1lb").present()
}

test "a scene is opened by its number, or with the cursor" {
  expect after(each("s2", "s↓⏎", "s9↓⏎", "ms2")).heap() == Scene.cycle.heap()
  expect after("s↓⎋") == after("")
}

test "stepping back from a scene returns to the heap that it replaced" {
  expect after("nd1las2b").present() == after("nd1la").present()
}

const session_keys = "nnnlllxxddmf   ⏎⏎⎋←→↓12ABCabc".char_list()

test "after any session, stepping back shows every heap again, exactly" (choices: List<u8>) {
  var app = App.new(:empty), seen: List<Snapshot> = [app.present()]
  for choice in choices {
    // Going back, or skipping ahead, would leave `seen` out of step.
    key = session_keys[choice % session_keys.size]
    if (app.mode is :command and key == 'b') or (app.is_collecting() and key == '⏎') { continue }
    before = app
    _ = press(edit app, key_for(key)) catch _ {
      expect app == before
      continue
    }

    if app.present() != before.present() { seen.push(app.present()) }
  }

  type_into(edit app, "⎋")
  for at in reverse 0..seen.size - 1 {
    type_into(edit app, "b")
    expect app.present() == seen[at]
  }

  for snapshot in seen[1..] {
    type_into(edit app, " ")
    expect app.present() == snapshot
  }
}
