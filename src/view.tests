// A Session runs the view with no terminal.

import ./heap { heap_size }

const down = "\x1b[B"

fn render(edit session: ui.Session, edit screen: Screen) -> tui.Frame {
  session.render((edit provider) => with ui.View = edit provider { show(edit screen) })
}

// Returns the text on the screen after these keys are typed.
fn screen_after(typed: Str, size: (Int, Int) = (80, 24)) -> Text {
  var screen = Screen { app: App.new(:empty) }, session = ui.Session.new(size)
  session.send_keys(typed)
  render(edit session, edit screen).text()
}

test "n makes an object, and puts the cursor on it" {
  text = screen_after("nn")
  expect text.contains("│A age 0│ ┃B age 0┃") and text.contains("B is born at y2")
}

test "arrows, names and numbers move the cursor" {
  expect screen_after("nnA").contains("┃A age 0┃ │B age 0│")
  expect screen_after("n3").contains("│2 │┃3 ┃│4 │")
  expect screen_after("n{down}").contains("┗o3━")
}

test "a refusal is shown until the next key" {
  expect screen_after("nnnnnnn").contains("Young space is full.")
  expect screen_after("Q").contains("There's no object Q.")
  expect screen_after("5").contains("There's no root 5.")
  expect not screen_after("Q1").contains("There's no")
}

test "a small terminal is told what size it needs" {
  expect screen_after("", each((79, 24), (80, 23))).contains("at least 80×24")
}

test "a screen of any size can be drawn" (columns: u8, rows: u8) {
  _ = screen_after("n", (Int(columns), Int(rows)))
}

test "each step of a collection is explained" {
  expect screen_after("nn1lbm").contains("A minor collection looks only at young space.")
  expect screen_after("nn1lbm ").contains("Root 1 points to B, so B is marked")
  expect screen_after("nn1lbf\r").contains("The full collection freed A.")
}

test "the board shows what's marked, freed and moved, and the status line shows the phase" {
  marking = screen_after("nn1lbm ")
  expect marking.contains("╭y1─────╮ ┏y2━━━✓━┓")
    and marking.contains("step 2 of 5")
    and marking.contains("[mark]")
  sweeping = screen_after("nn1lbm  ")
  expect sweeping.contains("┃A freed┃ │B age 0│") and sweeping.contains("[sweep]")
  moving = screen_after("nn1lbm   ")
  expect moving.contains("┃B age 1┃ ╎B moved╎") and moving.contains("┏y1━━━✓━┓")
  expect not screen_after("nn1lbm    ").contains("✓")
}

test "stepping back draws the same screen again" {
  typed = "nnn1lblcm" + " ".repeat(each(0..6))
  expect screen_after("{typed} b") == screen_after(typed)
}

test "a flag is drawn, moves with its object, and is judged at the end" {
  expect screen_after("nnd1lb").contains("╭y1─────╮ ┏y2━⚑━━━┓")
  expect screen_after("nnd1lbm   ").contains("┏y1━⚑━✓━┓")
  expect screen_after("ndn1lbm\r").contains("freed A. Your prediction was exactly right.")
}

test "s lists the scenes" {
  expect screen_after("s{down}").contains("▸ 2  An unreachable cycle")
}

test "every scene fits the smallest terminal, at every step" {
  var screen = Screen { app: App.new(each(Scene.all)) }, session = ui.Session.new((80, 24))
  for key in each("m", "f").char_list() + List.filled(40, ' ') {
    text = render(edit session, edit screen).text()
    expect not text.contains("no room for") and not text.contains("…")
    session.send_event(:key(:char(key), :plain))
  }
}

test "? shows all of the help, and the next key only closes it" {
  text = screen_after("?")
  expect keys.help.lines().all(line => text.contains(line))
  expect screen_after("?n") == screen_after("")
}

test "the hints fit, and offer only the steps that can be taken" {
  expect screen_after("").contains("f full GC") and not screen_after("").contains("step forward")
  expect screen_after("m\rnb")
    .contains("Space step forward  b step back  r rewind  s scenes  ? help  q quit")
}

test "one Space too many doesn't hide a collection's summary" {
  text = screen_after("nm\r ")
  expect text.contains("freed A.") and text.contains("There's no next step.")
}

// Fills every cell. Every root and object points to I, which is about to be promoted, and each old
// object also points to another young one.
fn keys_for_a_full_heap() -> Text {
  var typed = "nnnnnn1lalblcldlelfm\rm\rnnFlglhm\rm\rn2lim\rnnnnn1li3li4li"
  for name in "ABCDEFGHIJKLMN".chars { typed.add("{name}li{name}d") }
  typed + "HljIlkJllKlmLln"
}

test "a full heap's explanations are never cut short, and the step's arrows are drawn" {
  var screen = Screen { app: App.new(:empty) }, session = ui.Session.new((80, 24))
  session.send_keys(keys_for_a_full_heap())
  _ = render(edit session, edit screen)
  expect screen.app.heap().addresses().size == heap_size
  session.send_keys(each("m", "f"))
  loop {
    text = render(edit session, edit screen).text()
    sentences = explanation(screen.app).map(run => run.text).join("").trim()
    expect text.words().list().join(" ").contains(sentences)
    expect Picture.of(screen.app).highlighted.is_empty() or text.contains("┳") or text.contains("┻")
    if not screen.app.is_collecting() { break }
    session.send_keys(" ")
  }
}

type Keys = List<u8> where it.size <= 200

test "no keys can crash the screen" (scene: Scene, choices: Keys) {
  typed = "nnlllxxdmmf    \r\rbrs?1234ABCDEFGabcdefg\x1b".char_list()
  var screen = Screen { app: App.new(scene) }, session = ui.Session.new((80, 24))
  for choice in choices {
    session.send_keys("{typed[choice % typed.size]}")
    _ = render(edit session, edit screen)
  }
}
