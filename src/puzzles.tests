// There are few enough puzzles to try them all. What each shows is worked out from its links, and
// not by the collector or from its plan.
import codec
import sha256
import ./helpers {
  Link, links_in, objects_in, old_objects_in, reached, remembered_in, root_names, survivors_in,
}

// The five kinds that every ten has.
type Lesson = young_cycle | remembered_link | dead_old | cycle_across | nothing_freed

fn leads_to(links: [Link], from: Str, to: Str) -> Bool {
  reached(links, links.filter(link => link.0 == from).map(link => link.1)).has(to)
}

fn lessons_in(puzzle: Puzzle) -> List<Lesson> {
  links = links_in(puzzle.heap)
  old_objects = old_objects_in(puzzle.heap)
  young = objects_in(puzzle.heap).filter(name => not old_objects.has(name))
  reachable = reached(links, root_names)
  is_minor = puzzle.kind is :minor
  kept = survivors_in(puzzle.heap, is_minor)
  freed = objects_in(puzzle.heap).filter(name => not kept.has(name))
  freed_in_cycles = links.filter(
    ((holder, target)) => freed.has(holder) and holder != target and leads_to(links, target, holder)
  )
  remembered = remembered_in(puzzle.heap)
  found_from_roots = reached(links.filter(link => not remembered.has(link)), root_names)

  Lesson.all.filter(lesson => match lesson {
    :young_cycle => is_minor and not freed_in_cycles.is_empty()
    :remembered_link =>
      is_minor and young.any(name => reachable.has(name) and not found_from_roots.has(name))
    :dead_old => is_minor and young.any(name => kept.has(name) and not reachable.has(name))
    :cycle_across => not is_minor and freed_in_cycles.any(link => remembered.has(link))
    :nothing_freed => freed.is_empty()
  })
}

// Whether each of these lessons can be given a different puzzle.
fn can_share_out(wanted: [Lesson], puzzles: [List<Lesson>]) -> Bool {
  lesson = wanted.first() else return true
  for at, lessons in puzzles {
    if lessons.has(lesson) and can_share_out(wanted[1..], puzzles[..at] + puzzles[at + 1..]) {
      return true
    }
  }

  false
}

fn check_heap(heap: Heap) {
  objects = objects_in(heap)
  old_count = old_objects_in(heap).size
  links = links_in(heap)
  reachable = reached(links, root_names)
  expect 7 <= objects.size <= 10 and old_count >= 2 and objects.size - old_count >= 2
  expect objects.count(name => reachable.has(name)) >= 2
  expect Set.of(links).size == links.size and Set.of(links.map(link => link.1)).size <= 7
}

// The ages are left out, since they don't change an answer.
fn described(heap: Heap) -> Text {
  links =
    links_in(heap).sorted().map(((holder, target)) => "{holder.trim_prefix("root ")}>{target}")
  "{objects_in(heap).size} objects, {old_objects_in(heap).size} old: {links.join(" ")}"
}

test "every puzzle is well made and unlike any other, and every ten has each kind, in a new order" {
  set_time_limit(120s)
  var seen = Set<Text>(), previous = List<List<Lesson>>()
  for first in 1..=9999 by 10 {
    var ten = List<List<Lesson>>()
    for number in first..=min(first + 9, 9999) {
      puzzle = numbered(number)
      expect puzzle.number == number and seen.add(described(puzzle.heap))
      check_heap(puzzle.heap)
      ten.push(lessons_in(puzzle))
    }

    expect can_share_out(Lesson.all, ten) and ten != previous
    expect ten.count(lessons => lessons.has(:nothing_freed)) <= 2
    previous = ten
  }
}

test "each kind turns up at each place in a ten" {
  var seen = Set<(Int, Lesson)>()
  for number in 1..=500 {
    for lesson in lessons_in(numbered(number)) { seen.add((number % 10, lesson)) }
  }

  expect seen.size == 50
}

// If this fails, the puzzles that teachers have set by number have changed.
test "a number always gives the same puzzle" {
  expect described(numbered(7).heap) == "9 objects, 4 old: A>B A>I D>B D>G E>I F>B G>D I>F 4>A"
  var all = ""
  for number in 1..=9999 {
    puzzle = numbered(number)
    ages = puzzle.heap.cells.filter_map(cell => cell?.age)
    all.add("{puzzle.kind} {ages} {links_in(puzzle.heap)} {described(puzzle.heap)}\n")
  }

  expect codec.hex(sha256.sha256(all))
    == "d8959583c07eec8baf8edb5669091b4b7026394fc56a754e39403fa9f55421c0"
}
