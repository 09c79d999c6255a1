import ./sketch { sketch }

table key_for(char: Char) -> Key {
  '⏎'  => :enter
  '⎋'  => :escape
  '←'  => :left
  '→'  => :right
  '↓'  => :down
  else => :char(char)
}

fn type_into(edit app: App, typed: Str) {
  for char in typed.chars { _ = press(edit app, key_for(char)) }
}

fn after(typed: Str) -> App {
  var app = App.new()
  type_into(edit app, typed)
  app
}

// Returns why the last key is refused, and checks that it changes nothing.
fn refusal(typed: Str, last: Char) -> Text {
  before = after(typed)
  var app = copy before
  _ = press(edit app, key_for(last)) catch refused {
    expect app == before
    return refused.reason
  }

  "it wasn't refused"
}

test "a link's target is chosen by its letter, or with the cursor" {
  expect after(each("nn1lalb", "nn1lAlB", "nn1l→→→→⏎l→⏎")).heap == sketch([0, 0], 0, "1>A A>B")
}

test "an object can point to itself" { expect after("nl⏎").heap == sketch([0], 0, "A>A") }

test "a root that's linked again is overwritten" {
  app = after("nn1la1lb")
  expect app.heap == sketch([0, 0], 0, "1>B")
    and app.caption == "Root 1 now points to B instead of A."
}

test "x cuts an only link at once, and asks which of two" {
  expect after("n1la1x").heap == sketch([0], 0, "")
  expect question(after("nnnAlbAlcAx")) == "Cut which link? Type B or C."
  expect after("nnnAlbAlcAxc").heap == sketch([0, 0, 0], 0, "A>B")
}

test "Esc takes back a question" {
  expect after("nnl←←⎋") == after("nn")
  expect after("nnlaBlbx⎋") == after("nnlaBlb")
}

test "q quits, except where it would name an object" {
  var app = after("n")
  expect press(edit app, :char('q')) == :quit
  expect refusal("nl", 'q') == "There's no object Q."
}

test "an edit that makes no sense is refused" {
  expect refusal("", 'l').starts_with("There's nothing to link to.")
  expect refusal("n→", 'l') == "There's no object at y2."
  expect refusal("nl→", '⏎') == "There's no object at y2."
  expect refusal("nl", '1') == "That's a root. Choose an object."
  expect refusal("nlal", 'a') == "A already points to A."
  expect refusal("nnlaBlb", 'l').starts_with("Both of B's fields are in use.")
  expect refusal("n", 'x').starts_with("There's no link to cut here.")
  expect refusal("nnnAlbAlcAx", 'a') == "Neither link leads to A."
}
