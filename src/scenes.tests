import ./collector { collect }
import ./marking { Kind }

// Returns the names of the objects that are left, with the young ones before the bar.
fn left_after(scene: Scene, kinds: [Kind]) -> Text {
  var heap = scene.heap()
  for kind in kinds { heap = collect(heap, kind).after }
  names = heap.cells.map(cell => if cell is some(object) { "{object.name}" } else { "" })
  "{names[..6].join("")}|{names[6..].join("")}"
}

test "each scene shows what its introduction asks about" {
  expect left_after(:neighbors, [:minor]) == "ACE|"
  expect left_after(:cycle, [:minor]) == "AB|"
  expect left_after(:old_holds_young, [:minor]) == "BC|DE"
  expect left_after(:dead_old, [:minor]) == "ACD|EF" and left_after(:dead_old, [:full]) == "A|E"
  expect left_after(:promotion, [:minor]) == "B|A"
    and left_after(:promotion, [:minor, :minor]) == "|AB"
  expect left_after(:cycle_across, [:minor, :minor, :minor]) == "|CDEAB"
  expect left_after(:cycle_across, [:full]) == "A|C"
  expect left_after(:old_space_full, [:minor]) == "AB|CDEFGHIJ"
  expect left_after(:old_space_full, [:minor, :full]) == "|CEHJAB"
  expect left_after(:empty, [:full]) == "|"
}
