// The screen as a whole: its sizes, the status line, and that the heap and all that's said of it
// are shown in full.
import ./heap { Name, heap_size }
import ./marking { Kind }
import ./player { Player, player_after, screen_after }
import ./puzzles
import ./reader { read_board }
import ./student { Action, Actions, Moves, skip_names }

pub const all_survive_reminder = "Prediction: all will survive."

// Checks that the screen has the present heap, the arrows that matter now, and all that's said.
pub fn check_screen(player: Player) {
  present = player.app().present()
  drawn = read_board(player.frame)
  drawn.expect_to_show(present.heap)
  if player.app().is_collecting() and present.story is :collection_step(collection, step, _) {
    drawn.expect_arrows_of(collection.steps[step].event)
  } else {
    drawn.expect_arrows_at(player.app().cursor)
  }

  expect drawn.heavy_slots() == Set.of(Picture.of(player.app()).highlighted)
  expect drawn.cells.map(cell => cell.is_flagged)
    == present.heap.cells.map(cell => cell is some(object) and present.flags().has(object.name))

  said = match present.story {
    :opened(scene) => "{scene.title}. {scene.introduction()}"
    :opened_puzzle => puzzle_introduction(player.app())
    :edited(caption) | :predicted(caption) => "{caption}"
    :collection_step(collection, step, prediction) => {
      Explanation { text, warning } = explain(collection.value, step)
      "{text} {warning} {judge(collection.value, step, prediction).text}"
    }
  }

  heading = if present.puzzle is some(puzzle) {
    state = if player.app().score.answers.has(puzzle.number) {
      "You've answered this one."
    } else {
      "What will a {puzzle.kind.name} collection free?"
    }

    "Puzzle {puzzle.number}. Score: {player.app().score.shown()}. {state}"
  } else {
    ""
  }

  reminder = if present.prediction?.flags == Set<Name>() { all_survive_reminder } else { "" }
  expect player.said() == "{heading} {said} {reminder}".words().list().join(" ")
}

pub fn act(edit player: Player, action: Action) {
  player.press(action.keys(player.app().heap()))
  check_screen(player)
}

// Steps through a collection and back again, with every screen checked.
fn watch(edit player: Player, kind: Kind) {
  var frames = List<List<List<Run>>>()
  act(edit player, :start(kind))
  while player.app().is_collecting() {
    frames.push(player.frame.runs())
    act(edit player, :forward)
  }

  for frame in reverse frames {
    act(edit player, :back)
    expect player.frame.runs() == frame
  }
}

// Fills every cell. Every root and object points to I, which is about to be promoted, and each old
// object also points to another young one.
fn keys_for_a_full_heap() -> Text {
  var typed = "s8nnnnnn1lalblcldlelfm⏎m⏎nnFlglhm⏎m⏎n2lim⏎nnnnn1li3li4li"
  for name in "ABCDEFGHIJKLMN".chars { typed.add("{name}li{name}d") }
  typed + "HljIlkJllKlmLln"
}

test "a small terminal is told what size it needs" {
  expect screen_after("s8", each((79, 24), (80, 23))).contains("at least 80×24")
}

test "a screen of any size can be drawn" (columns: u8, rows: u8) {
  _ = screen_after("s8n", (Int(columns), Int(rows)))
}

test "each step of a collection is explained" {
  expect screen_after("s8nn1lbm").contains("A minor collection looks only at young space.")
  expect screen_after("s8nn1lbm ").contains("Root 1 points to B, so B is marked")
  expect screen_after("s8nn1lbf⏎").contains("The full collection freed A.")
}

test "the board shows what's marked, freed and moved, and the status line shows the phase" {
  marking = screen_after("s8nn1lbm ")
  expect marking.contains("╭y1─────╮ ┏y2━━━✓━┓")
    and marking.contains("step 2 of 5")
    and marking.contains("[mark]")
  sweeping = screen_after("s8nn1lbm  ")
  expect sweeping.contains("┃A freed┃ │B age 0│") and sweeping.contains("[sweep]")
  moving = screen_after("s8nn1lbm   ")
  expect moving.contains("┃B age 1┃ ╎B moved╎") and moving.contains("┏y1━━━✓━┓")
  expect not screen_after("s8nn1lbm    ").contains("✓")
}

test "the screen says that a dead old object keeps a young one alive, when it happens" {
  warned_of = List.filled_by(10, steps => {
    text = screen_after("s4m" + " ".repeat(steps)).words().list().join(" ")
    ["A", "B", "C", "D"]
      .filter(name => text.contains("The dead old object F keeps {name} alive"))
      .join("")
  })

  expect warned_of == ["", "", "", "C", "D", "", "", "C", "D", ""]
}

test "the status line counts the steps, and names the phase of each" {
  (steps, phase) = each((0, "start"), (1, "mark"), (2, "sweep"), (3, "move & promote"), (4, "done"))
  (key, kind) = each(("m", "Minor"), ("f", "Full"))
  text = screen_after("s8nn1lb{key}" + " ".repeat(steps))
  expect text.contains("{kind} collection, step {steps + 1} of 5")
  expect text.contains("[{phase}]") and text.count("[") == 1
}

test "every scene fits the smallest terminal, at every step" {
  var player = Player.new(App.new(each(Scene.all)))
  for key in each("m", "f", "am", "af").char_list() + List.filled(40, ' ') {
    text = player.text()
    expect not text.contains("no room for") and not text.contains("…")
    player.press("{key}")
  }
}

test "a full heap's explanations are never cut short, and the step's arrows are drawn" {
  var player = Player.new()
  player.press(keys_for_a_full_heap())
  expect player.app().heap().addresses().size == heap_size
  player.press(each("m", "f", "am", "af"))
  loop {
    text = player.text()
    sentences = explanation(player.app()).map(run => run.text).join("").trim()
    expect text.words().list().join(" ").contains(sentences)
    expect Picture.of(player.app()).highlighted.is_empty()
      or text.contains("┳")
      or text.contains("┻")
    if not player.app().is_collecting() { break }
    player.press(" ")
  }
}

test "a survivor's turn draws the arrows into it and out of it, whether it moves or not" {
  (typed, steps, said, arrows) = each(
    ("p203⏎Aam", 10, "Now remembered, as old to young: A→C.", "F→A A→C"),
    ("p61⏎am", 11, "A survives, and is now age 1. It stays at y1", "D→A A→G A→F"),
    ("p61⏎am", 14, "D has reached age 2, so it's promoted", "G→D D→A"),
    ("p318⏎am", 7, "A survives, and is now age 1. It stays at y1", "E→A A→I"),
  )
  player = player_after(typed + " ".repeat(steps))
  expect player.said().contains(said)
  for arrow in arrows.words() { expect read_board(player.frame).arrows().has(arrow) }
}

test "whatever the student does, the screen shows the heap and all that's said of it" (
  scene: Scene,
  actions: Actions,
  kind: Kind,
  is_large: Bool,
) {
  var player = Player.new(App.new(scene), if is_large { (160, 50) } else { (80, 24) })
  for action in actions + [Action.finish] { act(edit player, action) }
  watch(edit player, kind)
}

test "whatever the student does among puzzles, the screen shows the heap and all that's said" (
  scene: Scene,
  moves: Moves,
) {
  var player = Player.new(App.new(scene))
  for move in moves {
    player.press(move.keys(player.app().heap()))
    check_screen(player)
  }
}

test "a full heap is shown truly at every step, wherever the cursor is" {
  var player = Player.new()
  player.press(keys_for_a_full_heap() + each("1", "A", "H", "I", "N", "a"))
  check_screen(player)
  watch(edit player, each(Kind.all))
}

// A puzzle's row, a warning and a prediction all take rows from the board here, as H is promoted
// with a pointer from every object. It and the two that it points to are kept only by the dead.
test "the longest explanations leave room for the step's arrows" {
  var player = Player.new()

  // Puzzle 7 has used the names A to I, and the objects that follow are named from A again.
  emptied = "p7⏎af⏎4x⏎f⏎{skip_names('J', 'A')}"
  var typed = "{emptied}nnnnnn1lalblcldlelfm⏎m⏎nFlgm⏎m⏎n2lhm⏎nnnnn1x⏎2x⏎"
  for name in "ABCDEFGIJKLM".chars { typed.add("{name}lh") }
  player.press(typed + "GliHljHlkIllJlm" + each("a", "AdBdCdHdIdJd"))
  check_screen(player)
  expect player.app().heap().addresses().size == heap_size - 1
  watch(edit player, each(Kind.all))
}

test "each step of the first hundred puzzles has its arrows" {
  set_time_limit(120s)
  var player = Player.new()
  number = each(1..=100)
  player.press("p{number}⏎a{collection_key(puzzles.numbered(number).kind)}")
  check_screen(player)
  while player.app().is_collecting() { act(edit player, :forward) }
}
