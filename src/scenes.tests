import ./collector { collect }
import ./marking { Kind }
import ./player { said_after, screen_after }
import ./typing { after }

// Returns the names of the objects that are left, with the young ones before the bar.
fn left_after(scene: Scene, kinds: [Kind]) -> Text {
  var heap = scene.heap()
  for kind in kinds { heap = collect(heap, kind).after }
  names = heap.cells.map(cell => if cell is some(object) { "{object.name}" } else { "" })
  "{names[..6].join("")}|{names[6..].join("")}"
}

test "each scene shows what its introduction asks about" {
  expect left_after(:neighbors, [:minor]) == "ACE|"
  expect left_after(:cycle, [:minor]) == "AB|"
  expect left_after(:old_holds_young, [:minor]) == "BC|DE"
  expect left_after(:dead_old, [:minor]) == "ACD|EF" and left_after(:dead_old, [:full]) == "A|E"
  expect left_after(:promotion, [:minor]) == "B|A"
    and left_after(:promotion, [:minor, :minor]) == "|AB"
  expect left_after(:cycle_across, [:minor, :minor, :minor]) == "|CDEAB"
  expect left_after(:cycle_across, [:full]) == "A|C"
  expect left_after(:old_space_full, [:minor]) == "AB|CDEFGHIJ"
  expect left_after(:old_space_full, [:minor, :full]) == "|CEHJAB"
  expect left_after(:empty, [:full]) == "|"
}

test "s lists the scenes" {
  expect screen_after("s↓").contains("▸ 2  An unreachable cycle")
}

test "a scene is opened by its number, or with the cursor" {
  expect after(each("s2", "s↓⏎", "s9↓⏎", "m⏎s2")).heap() == Scene.cycle.heap()
  expect after("s↓⎋") == after("")
}

test "the cursor in the list of scenes goes round at both ends" {
  expect after("s8ns↑⏎").present().story == :opened(:empty)
  expect after("s8s↑↓⏎").present().story == :opened(:neighbors)
}

test "opening a scene puts the cursor on the first root" {
  expect after("s8ns2").cursor == :root(0)
}

test "a scene can be opened once a collection is finished or rewound" {
  before = "s8nn1lbm {each("⏎", "r")}"
  expect after("{before}s2").heap() == Scene.cycle.heap()
  expect after("{before}s2b").present() == after(before).present()
}

test "stepping back from a scene returns to the heap that it replaced" {
  expect after("s8nd1las2b").present() == after("s8nd1la").present()
}

test "asking for a scene during a collection doesn't cost the student the rest of it" {
  expect screen_after("s8ndn1lbm s2b⏎").contains("freed A. Your prediction was exactly right.")
}

test "a key that chooses no scene leaves the list as it is" {
  expect screen_after("s{each("0", "9", "?", "n", "w")}") == screen_after("s")
  expect said_after("s09?nw↑↑⏎").starts_with("Old space is full.")
}
