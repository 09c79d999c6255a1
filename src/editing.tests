// Making objects, and linking and cutting them.
import ./helpers { links_in }
import ./player { Player, player_after, said_after, screen_after }
import ./prompts { question }
import ./scenes { Scene }
import ./sketch { sketch }
import ./student { skip_names }
import ./typing { after, refusal, type_key }

test "only a link from old space to young space is said to be remembered" {
  var heap = sketch([0], 2, "")
  expect link(edit heap, :cell(6), :cell(0)).contains("so it's remembered")
  expect link(edit heap, :cell(6), :cell(7)) == "B now points to C."
  expect link(edit heap, :cell(0), :cell(6)) == "A now points to B."
  expect cut(edit heap, :field(6, 0)).contains("no longer remembered")
  expect not cut(edit heap, :field(6, 1)).contains("remembered")
}

test "n makes an object, and puts the cursor on it" {
  text = screen_after("s8nn")
  expect text.contains("│A age 0│ ┃B age 0┃") and text.contains("B is born at y2")
}

test "a link's target is chosen by its letter, or with the cursor" {
  expect after(each("s8nn1lalb", "s8nn1lAlB", "s8nn1l→→→→⏎l→⏎")).heap()
    == sketch([0, 0], 0, "1>A A>B")
}

test "an object can point to itself" { expect after("s8nl⏎").heap() == sketch([0], 0, "A>A") }

test "a root that's linked again is overwritten" {
  app = after("s8nn1la1lb")
  expect app.heap() == sketch([0, 0], 0, "1>B")
    and app.present().story == :edited("Root 1 now points to B instead of A.")
}

test "x asks which link, and Enter cuts an only link but neither of two" {
  expect question(after("s8n1la1x")) == "Cut which link? Type A, or press Enter."
  expect after("s8n1la1x{each("⏎", "a", "A")}").heap() == sketch([0], 0, "")
  expect after("s8nnnAlbAlcAxbx⏎").heap() == sketch([0, 0, 0], 0, "")
  expect after("s8nnnAlbAlcAx⏎") == after("s8nnnAlbAlcAx")
  expect question(after("s8nnnAlbAlcAx")) == "Cut which link? Type B or C."
  expect after("s8nnnAlbAlcAxc").heap() == sketch([0, 0, 0], 0, "A>B")
}

test "the letter after x cuts an only link, and doesn't also step back" {
  expect links_in(after("s2Ax").heap()).has(("A", "B")) and question(after("s2Ax")) is not none
  cut = links_in(after("s2Axb").heap())
  expect not cut.has(("A", "B")) and cut.has(("B", "A"))
  expect after("s2Axbb").heap() == Scene.cycle.heap()
}

test "the letter after x doesn't replace the flags" {
  app = after("s1BdDd1xa")
  expect app.heap().roots[0] is none and app.present().flags() == Set.of(['B', 'D'])
}

test "a cut leaves the flags to be judged" {
  expect said_after("s1BdDd1xam⏎")
    .starts_with("The minor collection freed A, B, C and D. You were right about 3 of 5 objects.")
}

test "the letter after x doesn't quit" {
  var app = after("s8{skip_names('A', 'Q')}n1lq1x")
  expect type_key(edit app, 'q') == :carry_on and links_in(app.heap()).is_empty()
}

test "any other letter after x is refused, and the question stays until Esc" {
  expect refusal("s1Ax", 'q') == "There's no object Q."
  expect refusal("s1Ax", 'd') == "The link doesn't lead to D."
  expect after("s1Ax⎋") == after("s1A")
  expect refusal("s1C", 'x').starts_with("There's no link to cut here.")
}

test "a cut that's refused and then canceled leaves no step in the history" {
  var player = Player.new()
  for (typed, shown) in [
    ("Axq", ["There's no object Q.", "Cut which link? Type C, or press Enter."]),
    ("d", ["The link doesn't lead to D.", "Cut which link? Type C, or press Enter."]),
    ("⎋", ["┃y3   ··┃", "w why  s scenes"]),
    ("x⏎", ["The link from A to C is cut.", "b step back"]),
    ("Bx⏎", ["Cut which link? Type C or D.", "┃y3   y4┃"]),
    ("⎋", ["The link from A to C is cut.", "┃y3   y4┃"]),
    ("Cx", ["There's no link to cut here.", "The link from A to C is cut."]),
  ] {
    player.press(typed)
    text = player.text()
    expect shown.all(words => text.contains(words)) and not text.contains("⚑")
  }
}

test "a question is shown with the keys that answer it" {
  linking = screen_after("s8nl")
  expect linking.contains("What should A point to?") and linking.contains("a-z link to that object")
  cutting = screen_after("s8nnlaBlbx")
  expect cutting.contains("Cut which link? Type A or B.") and cutting.contains("a-z cut the link")
  expect not cutting.contains("Enter")
  only = screen_after("s8nlax")
  expect only.contains("Cut which link? Type A, or press Enter.")
    and only.contains("a-z cut the link to that object  Enter cut the only link")
}

test "Esc takes back a question" {
  expect after("s8nnl←←⎋") == after("s8nn")
  expect after("s8nnlaBlbx⎋") == after("s8nnlaBlb")
}

test "an edit that makes no sense is refused" {
  expect refusal("s8", 'l').starts_with("There's nothing to link to.")
  expect refusal("s8nnnnnn", 'n').starts_with("Young space is full.")
  expect refusal("s8n→", 'l') == "There's no object at y2."
  expect refusal("s8nl→", '⏎') == "There's no object at y2."
  expect refusal("s8nl", '1') == "That's a root. Choose an object."
  expect refusal("s8nlal", 'a') == "A already points to A."
  expect refusal("s8nnlaBlb", 'l').starts_with("Both of B's fields are in use.")
  expect refusal("s8n", 'x').starts_with("There's no link to cut here.")
  expect refusal("s8nnnAlbAlcAx", 'a') == "Neither link leads to A."
}

test "every letter can be selected and linked to" {
  letter = each("ABCDEFGHIJKLMNOPQRSTUVWXYZ".char_list())
  name = "{letter}"
  born = "s8{skip_names('A', letter)}n"
  expect after("{born}1{name}").cursor == :cell(0)
  expect links_in(after("{born}1l{each(name, name.lower_ascii())}").heap()) == [("root 1", name)]
}

test "a remembered link that's cut no longer saves anything" {
  expect said_after("s3Ex⏎")
    .starts_with("The link from E to B is cut, and is no longer remembered.")
  expect screen_after("s3Ex⏎").contains("remembered: none")
  expect said_after("s3Ex⏎m⏎") == "The minor collection freed A, B and C."
  expect screen_after("s3Ex⏎m⏎").contains("step 6 of 6")
}

test "while a cut is waiting, a digit is refused, and a key that names nothing only clears that" {
  expect screen_after("Ax2").contains("That's a root. Choose an object.")
  expect screen_after("Ax27").contains("There's no root 7.")
  expect player_after("Ax27{each("→", " ", "?", "→ ?")}").screen == player_after("Ax").screen
  expect said_after("Ax27→ ?⏎").starts_with("The link from A to C is cut.")
}
