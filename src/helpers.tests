import ./heap { Address, Age, Heap, Slot, promotion_age }

pub data Recipe { young_ages: List<Age>, old_count: Address, links: List<(Slot, Address)> }

// Returns the heap that a generated recipe describes. Numbers wrap round to the objects that
// exist, so that every link is made.
pub fn Recipe.heap(self) -> Heap {
  var heap = Heap.new()
  for age in @young_ages { _ = heap.allocate(:young_space, age) }
  for _ in 0..@old_count { _ = heap.allocate(:old_space, promotion_age) }
  used = heap.addresses()
  if used.is_empty() { return heap }
  for (slot, target) in @links {
    wrapped: Slot = match slot {
      :root(_) => slot
      :field(holder, field) => :field(used[holder % used.size], field)
    }

    heap.point(wrapped, used[target % used.size])
  }

  heap
}

// What follows reads a heap without any of the program's helpers, and in the student's words. A
// link is a holder and a target, such as ("root 1", "A") or ("A", "B").
pub type Link = (Text, Text)

pub fn name_in(heap: Heap, address: Address) -> Text {
  "{heap.cells[address]?.name else panic("the cell is empty")}"
}

pub fn links_in(heap: Heap) -> List<Link> {
  var links = List<Link>()
  for root, pointer in heap.roots {
    if pointer is some(target) { links.push(("root {root + 1}", name_in(heap, target))) }
  }

  for cell in heap.cells {
    object = cell else continue
    for pointer in object.fields {
      if pointer is some(target) { links.push(("{object.name}", name_in(heap, target))) }
    }
  }

  links
}

pub fn objects_in(heap: Heap) -> List<Text> { heap.cells.filter_map(cell => "{(try cell).name}") }

pub fn old_objects_in(heap: Heap) -> List<Text> {
  heap.cells[6..].filter_map(cell => "{(try cell).name}")
}

pub fn remembered_in(heap: Heap) -> List<Link> {
  old_objects = old_objects_in(heap)
  links_in(heap)
    .filter(((holder, target)) => old_objects.has(holder) and not old_objects.has(target))
}

pub const root_names: List<Text> = ["root 1", "root 2", "root 3", "root 4"]

// Returns these holders, and all that the links lead to from them.
pub fn reached(links: [Link], from: [Text]) -> Set<Text> {
  var found = Set.of(from)
  while links.first_where(((holder, target)) => found.has(holder) and not found.has(target))
      is some((_, target)) {
    found.add(target)
  }

  found
}

pub fn survivors_in(heap: Heap, is_minor: Bool) -> Set<Text> {
  assumed_alive = if is_minor { root_names + old_objects_in(heap) } else { root_names }
  reached(links_in(heap), assumed_alive)
}

pub const address_labels: List<Text> = [
  "y1", "y2", "y3", "y4", "y5", "y6", "o1", "o2", "o3", "o4", "o5", "o6", "o7", "o8",
]

// Reads a list of links such as "C→A D→A,B".
pub fn parse_links(text: Str) -> List<Link> {
  var links = List<Link>()
  for group in text.words() {
    (holder, some(targets)) = group.cut_text("→") else panic("a link has an arrow")
    for target in targets.split(',') { links.push((holder, target)) }
  }

  links
}
