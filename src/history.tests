// Stepping forward and back, through collections and edits.
import ./app { App }
import ./collector { collect }
import ./marking { Kind }
import ./player { player_after, said_after, screen_after }
import ./scenes { Scene }
import ./snapshot { Snapshot }
import ./typing { after, refusal, type_into, type_key }

test "a collection is stepped through, finished and rewound" {
  expect after("s8nn1lbm").is_collecting() and after("s8nn1lbm ").heap() == after("s8nn1lb").heap()
  expect after("s8nn1lbm  ").heap().find('A') is none
  expect after("s8nn1lbm    ") == after("s8nn1lbm⏎") and not after("s8nn1lbm⏎").is_collecting()
  expect after("s8nn1lbm{each("", "  ", "⏎")}r").present() == after("s8nn1lb").present()
}

test "Space shows each of the collector's steps in turn, and b shows them again" {
  var app = App.new(each(Scene.all))
  (key, kind) = each(("m", Kind.minor), ("f", Kind.full))
  start = copy app.heap()
  steps = collect(start, kind).steps
  for at, step in steps {
    type_into(edit app, if at == 0 { key } else { " " })
    expect app.heap() == step.heap and app.is_collecting() == (step.event is not :ended)
  }

  expect not app.has_future()
  for step in reverse steps {
    expect app.heap() == step.heap
    type_into(edit app, "b")
  }

  expect app.heap() == start
}

test "a rewind goes back one collection only" {
  expect after("s8n1lam⏎f⏎r").present() == after("s8n1lam⏎").present()
}

test "stepping back undoes edits too, and an edit replaces what was ahead" {
  expect after("s8nnb").heap() == after("s8n").heap()
    and after("s8nnb ").heap() == after("s8nn").heap()
  expect not after("s8nm⏎rn").has_future()
}

test "making, changing or withdrawing a prediction also replaces what was ahead" {
  before = "s8n{each("", "d", "a")}nbA"
  expect after(before).has_future() and not after("{before}{each("d", "a")}").has_future()
}

test "the heap can't be edited or replaced in the middle of a collection" {
  expect refusal("s8n1lam ", each('n', 'l', 'x', 'd', 'a', 'm', 'f', 's', 'p'))
    .starts_with("The program is paused")
}

test "stepping past either end is refused" {
  expect refusal("", 'b') == "There's no earlier step."
  expect refusal("s8n", ' ').starts_with("There's no next step.")
  expect refusal("s8n", 'r') == "There's no collection to rewind here. Press b to step back."
}

test "one Space too many doesn't hide a collection's summary" {
  text = screen_after("s8nm⏎ ")
  expect text.contains("freed A.") and text.contains("There's no next step.")
}

test "stepping back draws the same screen again" {
  typed = "s8nnn1lblcm" + " ".repeat(each(0..6))
  expect screen_after("{typed} b") == screen_after(typed)
}

const session_keys = "nnnlllxxddmf   ⏎⏎⎋←→↓12ABCabc".char_list()

test "after any session, stepping back shows every heap again, exactly" (choices: List<u8>) {
  var app = App.new(:empty), seen: List<Snapshot> = [app.present()]
  for choice in choices {
    // Going back, or skipping ahead, would leave `seen` out of step.
    key = session_keys[choice % session_keys.size]
    if (app.mode is :command and key == 'b') or (app.is_collecting() and key == '⏎') { continue }
    before = app
    _ = type_key(edit app, key) catch _ {
      expect app == before
      continue
    }

    if app.present() != before.present() { seen.push(app.present()) }
  }

  type_into(edit app, "⎋")
  for at in reverse 0..seen.size - 1 {
    type_into(edit app, "b")
    expect app.present() == seen[at]
  }

  for snapshot in seen[1..] {
    type_into(edit app, " ")
    expect app.present() == snapshot
  }
}

test "after an edit, r is refused until b has gone back to the summary" {
  expect said_after("m⏎n").starts_with("F is born at y4")
  expect screen_after("m⏎nr")
    .contains("There's no collection to rewind here. Press b to step back.")
  rewound = player_after("m⏎nrbr")
  expect rewound.app().heap() == Scene.neighbors.heap() and rewound.app().cursor == :cell(3)
  expect rewound.text().contains("┃D age 0┃") and rewound.text().contains("┏y4━")
  expect screen_after("m⏎nrbr ").contains("Minor collection, step 1 of 10")
  expect screen_after("m⏎nrbr ") == screen_after("m")
}
