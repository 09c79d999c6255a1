import ./sketch { sketch }

// Returns each pointer that's looked at, as its target's name and what came of it.
fn visits(heap: Heap, kind: Kind) -> Text {
  mark(heap, kind).visits.map(visit => "{heap.name(visit.target)} {visit.outcome.name}").join(", ")
}

test "marking goes depth first, a root at a time" {
  heap = sketch([0, 0, 0, 0, 0], 0, "1>A A>B A>C B>D 2>E")
  expect visits(heap, each(Kind.all)) == "A marked, B marked, D marked, C marked, E marked"
}

test "a live cycle is marked once, and a dead one isn't seen" {
  heap = sketch([0, 0, 0, 0], 0, "1>A A>B B>A C>D D>C")
  expect visits(heap, each(Kind.all)) == "A marked, B marked, A already_marked"
}

test "a minor collection stops at old space, and starts again from a remembered link" {
  heap = sketch([0], 2, "1>B B>C C>A")
  expect remembered_links(heap) == [:field(7, 0)]
  expect visits(heap, :minor) == "B not_followed, A marked"
  expect visits(heap, :full) == "B marked, C marked, A marked"
}

test "a dead old object's link counts in a minor collection, but not in a full one" {
  heap = sketch([0, 0], 1, "C>A A>B")
  expect visits(heap, :minor) == "A marked, B marked"
  expect visits(heap, :full) == ""
}
