// Builds a heap from a short description, which is written in this program and not by the student.
import ./heap { Age, Heap, Slot, promotion_age }

// Objects are named from A on: first the young ones, which have these ages, and then the old ones.
// `links` is like "1>A A>B", in which root 1 points to A, and A to B.
pub fn sketch(young_ages: [Age], old_count: Size, links: Str) -> Heap {
  var heap = Heap.new()
  for age in young_ages {
    _ = heap.allocate(:young_space, age) else panic("too many young objects")
  }

  for _ in 0..old_count {
    _ = heap.allocate(:old_space, promotion_age) else panic("too many old objects")
  }

  for link in links.words() {
    [from, '>', to] = link.char_list() else panic("a link is written like A>B")
    heap.point(slot_in(heap, from), heap.find(to) else panic("a link leads to an object"))
  }

  heap
}

fn slot_in(heap: Heap, holder: Char) -> Slot {
  if holder.to_digit(10) is some(number) { return :root(number - 1) }
  address = heap.find(holder) else panic("a link starts at a root or an object")
  heap.empty_field(address) else panic("too many links from one object")
}
