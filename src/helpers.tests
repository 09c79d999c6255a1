import ./heap { Address, Age, Heap, Slot, promotion_age }

pub data Recipe { young_ages: List<Age>, old_count: Address, links: List<(Slot, Address)> }

// Returns the heap that a generated recipe describes. Numbers wrap round to the objects that
// exist, so that every link is made.
pub fn Recipe.heap(self) -> Heap {
  var heap = Heap.new()
  for age in @young_ages { _ = heap.allocate(:young, age) }
  for _ in 0..@old_count { _ = heap.allocate(:tenured, promotion_age) }
  used = heap.addresses()
  if used.is_empty() { return heap }
  for (slot, target) in @links {
    wrapped: Slot = match slot {
      :root(_) => slot
      :field(holder, field) => :field(used[holder % used.size], field)
    }

    heap.point(wrapped, used[target % used.size])
  }

  heap
}
