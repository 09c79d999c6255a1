test "objects fill young space in order, until it's full" {
  var heap = Heap.new()
  for address in 0..young_size { expect heap.allocate(:young_space) == address }
  full = heap
  expect heap.allocate(:young_space) is none and heap == full
  expect heap.addresses().map(address => "{heap.name(address)}").join("") == "ABCDEF"
}

test "old space follows young space, and has its own labels" {
  var heap = Heap.new()
  expect heap.allocate(:old_space) == young_size
  expect label(0) == "y1" and label(5) == "y6" and label(6) == "o1" and label(13) == "o8"
}

test "a link can be made and cut" {
  var heap = Heap.new()
  _ = heap.allocate(:young_space)
  _ = heap.allocate(:young_space)
  slot: Slot = each(:root(3), :field(0, 1), :field(1, 0))
  unlinked = heap
  heap.point(slot, 1)
  expect heap.target(slot) == 1
  heap.point(slot, none)
  expect heap == unlinked
}

// Root 1 points to A, and A and B point to each other. B also points to itself.
fn linked_pair() -> Heap {
  var heap = Heap.new()
  _ = heap.allocate(:young_space)
  _ = heap.allocate(:young_space)
  heap.point(:root(0), 0)
  heap.point(:field(0, 0), 1)
  heap.point(:field(1, 0), 0)
  heap.point(:field(1, 1), 1)
  heap
}

test "a move rewrites the pointers in roots, in other objects and in the object itself" {
  var heap = linked_pair()
  heap.move(0, 9)
  heap.move(1, 0)
  expect heap.addresses() == [0, 9] and heap.name(9) == 'A' and heap.name(0) == 'B'
  expect heap.pointers_to(9) == [:root(0), :field(0, 0)]
  expect heap.pointers_to(0) == [:field(0, 1), :field(9, 0)]
}

test "freeing half of a dead cycle leaves no dangling pointer" {
  var heap = linked_pair()
  heap.point(:root(0), none)
  heap.free(0)
  expect heap.addresses() == [1] and heap.object(1).fields == [none, 1]
}

test "names go round the alphabet, and skip those in use" {
  var heap = linked_pair(), names = ""
  for _ in 0..26 {
    expect heap.allocate(:young_space) == 2
    names.push_char(heap.name(2))
    heap.free(2)
  }

  expect names == "CDEFGHIJKLMNOPQRSTUVWXYZCD"
}
