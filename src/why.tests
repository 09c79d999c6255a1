import ./collector { collect }
import ./heap { field_count, heap_size, root_count }
import ./helpers { Link, Recipe, links_in, name_in, objects_in, old_objects_in, root_names }
import ./sketch { sketch }

fn said_of(heap: Heap, name: Char) -> Text {
  address = heap.find(name) else panic("there's no such object")
  in_words(heap, address, reason_for(heap, address))
}

test "a root comes before any other reason, and old age before a dead old holder" {
  heap = sketch([0, 0], 3, "1>A A>B A>C D>B D>E")
  expect said_of(heap, 'B').ends_with("\nroot 1 → A → B")
  expect said_of(heap, 'C').ends_with("\nroot 1 → A → C")
  expect said_of(heap, 'E').contains("because it's old.")
}

test "a tie goes to the lowest old cell, but a shorter path beats it" {
  expect said_of(sketch([0, 0], 2, "C>B B>A D>B"), 'A').contains("\nC → B → A. ")
  expect said_of(sketch([0, 0], 2, "C>B B>A D>A"), 'A').contains("\nD → A. ")
}

test "an object that points to itself is among its own holders" {
  expect said_of(sketch([0], 0, "A>A"), 'A').ends_with("\nOnly A, which is garbage, points to it.")
}

test "the longest answers fit on their two lines" {
  (heap, name, line) = each(
    (
      sketch([0, 0, 0, 0, 0, 0], 8, "4>A A>B B>C C>D D>E E>F F>G G>H H>I I>J J>K K>L L>M M>N"),
      'N',
      "root 4 → A → B → C → D → E → F → G → H → I → J → K → L → M → N",
    ),
    (
      sketch([0, 0, 0, 0, 0, 0], 1, "G>A A>B B>C C>D D>E E>F"),
      'F',
      "G → A → B → C → D → E → F. A full one would free it, since no root reaches it.",
    ),
    (
      sketch([0, 0, 0, 0, 0, 0], 0, "A>A B>A C>A D>A E>A F>A"),
      'A',
      "Only A, B, C, D, E and F, which are garbage, point to it.",
    ),
  )
  lines = said_of(heap, name).lines()
  expect lines.size == 2 and lines[1] == line and lines.all(it => it.char_count() <= 78)
}

// Returns every way of going on from a path to `end` without a repeat, first pointers first.
fn all_paths(links: [Link], path: List<Text>, end: Str) -> List<List<Text>> {
  last = path[path.size - 1]
  if last == end { return [path] }
  links
    .filter(((holder, target)) => holder == last and not path.has(target))
    .flat_map(((_, target)) => all_paths(links, path + [target], end))
}

// A slow model of the choice of a path, which tries them all.
fn best_path(links: [Link], starts: [Text], end: Str) -> List<Text>? {
  paths = starts.flat_map(start => all_paths(links, [start], end))
  try paths.sorted_by(path => path.size).first()
}

// Checks an answer against the model, and against what the two collections really do.
fn check_answer(heap: Heap, address: Address) {
  name = name_in(heap, address)
  links = links_in(heap)
  said = in_words(heap, address, reason_for(heap, address))
  fate = (
    objects_in(collect(heap, :minor).after).has(name),
    objects_in(collect(heap, :full).after).has(name),
  )
  if best_path(links, root_names, name) is some(path) {
    expect fate == (true, true)
    expect said
      == "Both a minor and a full collection would keep {name}, because a root reaches it:\n{path.join(" → ")}"
  } else if old_objects_in(heap).has(name) {
    expect fate == (true, false)
    expect said
      == "A minor collection would keep {name}, because it's old.\nA full one would free it, since no root reaches it."
  } else if best_path(links, old_objects_in(heap), name) is some(path) {
    expect fate == (true, false) and best_path(links, root_names, path[0]) is none
    expect said
      == "A minor collection would keep {name}, because the dead old object {path[0]} reaches it:\n{path.join(" → ")}. A full one would free it, since no root reaches it."
  } else {
    holders = objects_in(heap).filter(holder => links.has((holder, name)))
    expect fate == (false, false)
      and not objects_in(collect(heap, :minor).after).any(it => holders.has(it))
    pointing = match holders {
      [] => "Nothing points"
      [only] => "Only {only}, which is garbage, points"
      else => "Only {holders[..holders.size - 1].join(", ")} and {holders[holders.size - 1]}, which are garbage, point"
    }

    expect said == "Both a minor and a full collection would free {name}.\n{pointing} to it."
  }
}

test "each object's answer agrees with a model, and with both collections" (recipe: Recipe) {
  heap = recipe.heap()
  for address in heap.addresses() { check_answer(heap, address) }
}

// A recipe seldom has enough links for two paths to tie.
test "so does each in a full heap with many links" (
  roots: [Address?; root_count],
  fields: [[Address; field_count]; heap_size],
) {
  var heap = sketch([0, 0, 0, 1, 1, 1], 8, "")
  for root, pointer in roots { heap.point(:root(root), pointer) }
  for holder, targets in fields {
    for field, target in targets { heap.point(:field(holder, field), target) }
  }

  for address in 0..heap_size { check_answer(heap, address) }
}
