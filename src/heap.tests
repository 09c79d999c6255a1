test "objects fill young space in order, until it's full" {
  var heap = Heap.new()
  for address in 0..young_size { expect heap.allocate(:young) == address }
  full = heap
  expect heap.allocate(:young) is none and heap == full
  expect heap.addresses().map(address => "{heap.name(address)}").join("") == "ABCDEF"
}

test "old space follows young space, and has its own labels" {
  var heap = Heap.new()
  expect heap.allocate(:tenured) == young_size
  expect label(0) == "y1" and label(5) == "y6" and label(6) == "o1" and label(13) == "o8"
}

test "a link can be made and cut" {
  var heap = Heap.new()
  _ = heap.allocate(:young)
  _ = heap.allocate(:young)
  slot: Slot = each(:root(3), :field(0, 1), :field(1, 0))
  unlinked = heap
  heap.point(slot, 1)
  expect heap.target(slot) == 1
  heap.point(slot, none)
  expect heap == unlinked
}
