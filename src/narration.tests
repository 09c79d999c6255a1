import ./collector { collect }
import ./helpers {
  Link, Recipe, address_labels, links_in, name_in, objects_in, old_objects_in, parse_links, reached,
  remembered_in, root_names,
}
import ./marking { Kind }
import ./scenes { Scene }
import ./sketch { sketch }

fn story(heap: Heap, kind: Kind) -> List<Text> {
  collection = collect(heap, kind)
  List.filled_by(collection.steps.size, step => {
    explanation = explain(collection, step)
    "{explanation.text} {explanation.warning}".trim()
  })
}

test "a dead cycle is explained as one, even after half of it is freed" {
  expect story(sketch([0, 0, 0, 0, 0], 0, "1>E A>B B>A B>C"), :minor)[1..] == [
    "Root 1 points to E, so E is marked, and will survive.",
    "A was never marked, so it's freed. It was in a cycle, A → B → A, but a cycle that no root reaches is still garbage.",
    "B was never marked, so it's freed. It was in a cycle, B → A → B, but a cycle that no root reaches is still garbage.",
    "C was never marked, so it's freed. Only B pointed to it, and a pointer from unmarked garbage doesn't count.",
    "D was never marked, so it's freed. Nothing pointed to it.",
    "E survives, and is now age 1. It slides from y5 to y1 to close a gap. The pointer in root 1 now holds y1.",
    "The minor collection freed A, B, C and D.",
  ]
}

test "a dead old object is blamed for each young one that it keeps" {
  expect story(sketch([0, 0], 1, "C>A A>B"), :minor) == [
    "A minor collection looks only at young space. It starts from the roots and the remembered links out of old space: C→A.",
    "The remembered link from old C leads to A, so A is marked. The dead old object C keeps A alive: no root reaches either, but a minor collection can't tell.",
    "A points to B, so B is marked too. The path here is C → A → B. The dead old object C keeps B alive: no root reaches either, but a minor collection can't tell.",
    "A survives, and is now age 1. It stays at y1, since there's no gap before it. The dead old object C keeps A alive: no root reaches either, but a minor collection can't tell.",
    "B survives, and is now age 1. It stays at y2, since there's no gap before it. The dead old object C keeps B alive: no root reaches either, but a minor collection can't tell.",
    "The minor collection freed nothing. Only a full collection can free C, dead in old space. The dead old object C kept A and B alive.",
  ]
}

test "a dead old object isn't blamed for a young one that a live one also holds" {
  lines = story(sketch([0], 2, "B>A 1>C C>A"), :minor)
  expect lines[1].starts_with("Root 1 points to C, which is old.")
  expect lines[2].starts_with("The remembered link from old B leads to A, so A is marked.")
  expect lines[2].ends_with("it's in use: root 1 → C → A.")
  expect lines[3]
    == "The remembered link from old C leads to A, which is already marked, so it isn't traced again."
  expect not lines.any(line => line.contains("dead old"))
}

test "a promotion says how the remembered set changes" {
  expect story(sketch([1, 0], 1, "1>A 2>C C>A A>B"), :minor).has(
    "A has reached age 2, so it's promoted from y1 to o2 in old space. The pointers in root 1 and C now hold o2. Now remembered, as old to young: A→B. No longer remembered: C→A."
  )
}

test "a full old space is given as the reason for not promoting" {
  expect story(sketch([1], 8, "1>A"), :minor)[2]
    .starts_with("A is due for promotion, but old space is full.")
}

test "a full collection explains old objects too" {
  lines = story(sketch([], 2, "1>B"), :full)
  expect lines[2] == "A was never marked, so it's freed. Nothing pointed to it."
  expect lines[3]
    == "Old B slides from o2 to o1 to close a gap. The pointer in root 1 now holds o1."
}

test "every step has a sentence, and a warning just when garbage is kept" (
  recipe: Recipe,
  kind: Kind,
) {
  heap = recipe.heap()
  collection = collect(heap, kind)
  after_full = collect(heap, :full).after
  dead_old =
    heap.addresses().filter(address => address >= 6 and after_full.find(heap.name(address)) is none)
  var keeps_garbage = false
  for at, step in collection.steps {
    explanation = explain(collection, at)
    expect explanation.text.ends_with(".") and not explanation.text.contains("  ")
    survivor: Address? = match step.event {
      :visited(Visit { target, outcome: :marked, .. }) => target
      :kept(from, _) => from
      else => none
    }

    if survivor is some(address) and after_full.find(heap.name(address)) is none {
      keeps_garbage = true
      expect dead_old.any(
        keeper => explanation.warning.starts_with(
          "The dead old object {heap.name(keeper)} keeps {heap.name(address)} alive"
        )
      )
    } else {
      expect explanation.warning.is_empty() != (step.event is :ended and keeps_garbage)
    }
  }
}

test "the summary calls only dead old objects dead" {
  expect story(Scene.dead_old.heap(), :minor).last()
    == "The minor collection freed B. Only a full collection can free F, dead in old space. The dead old object F kept C and D alive."
  expect story(sketch([0], 4, "1>B C>D D>A E>A"), :minor).last()
    == "The minor collection freed nothing. Only a full collection can free C, D and E, dead in old space. The dead old objects D and E kept A alive."
}

test "garbage that has just been promoted is among the dead in old space" {
  expect story(collect(Scene.cycle_across.heap(), :minor).after, :minor).last()
    == "The minor collection freed nothing, and promoted A and B. Only a full collection can free D, E and B, dead in old space. The dead old object E kept B alive."
}

// What a student could see for themselves at one step, with which to check what they're told.
data Evidence {
  kind: Kind,
  // The heap before the collection, before this step, after this step and after the collection.
  start: Heap,
  previous: Heap,
  now: Heap,
  end: Heap,
  // The links of `start`, and what a root reaches by them.
  links: List<Link>,
  live: Set<Text>,
  // What earlier steps have marked.
  marked: Set<Text> = Set(),
  // The object that this step is about, and the holder of the pointer that led to it.
  subject: Text = "",
  holder: Text = "",
}

// If a sentence fits a template, returns what stands in place of each underscore.
fn blanks(sentence: Str, template: Str) -> List<Text>? {
  parts = template.split('_').list()
  var rest = try (try sentence.strip_prefix(parts[0])).strip_suffix(parts[parts.size - 1])
  var found = List<Text>()
  for part in parts[1..parts.size - 1] {
    (blank, after) = rest.cut_text(part)
    found.push(blank)
    rest = try after
  }

  found + [rest]
}

// Reads a list such as "A, B and C".
fn items(list: Str) -> List<Text> {
  if list == "nothing" { return [] }
  list.replace(" and ", ", ").split_text(", ").map(item => "{item}")
}

fn holders_of(heap: Heap, name: Text) -> List<Text> {
  var holders = links_in(heap).filter(link => link.1 == name).map(link => link.0)
  holders.dedup()
  holders
}

fn address_of(heap: Heap, name: Text) -> Address {
  heap.cells.find_where(cell => cell is some(object) and "{object.name}" == name)
    else panic("there's no such object")
}

fn Evidence.is_old(self, name: Text) -> Bool { old_objects_in(@start).has(name) }

fn Evidence.survives(self, name: Text) -> Bool { objects_in(@end).has(name) }

fn Evidence.dead_old(self) -> List<Text> {
  old_objects_in(@start).filter(name => not @live.has(name))
}

// The garbage that's in old space once the collection is over.
fn Evidence.left_dead(self) -> List<Text> {
  old_objects_in(@end).filter(name => not @live.has(name))
}

// The young objects that survive, though no root reaches them.
fn Evidence.kept_by_the_dead(self) -> List<Text> {
  objects_in(@start).filter(name => @survives(name) and not @is_old(name) and not @live.has(name))
}

fn Evidence.promoted(self) -> List<Text> {
  objects_in(@start).filter(name => not @is_old(name) and old_objects_in(@end).has(name))
}

// Whether a walk such as "root 1 → A → B" follows real links, and ends at the subject.
fn Evidence.is_walk(self, walk: Str, starts: [Text]) -> Bool {
  stops = walk.split_text(" → ").map(stop => "{stop}")
  stops.size > 1
    and starts.has(stops[0])
    and stops.last() == @subject
    and List
      .filled_by(stops.size - 1, at => (stops[at], stops[at + 1]))
      .all(link => @links.has(link))
}

fn Evidence.bears_out_marking(self, sentence: Str) -> Bool? {
  is_minor = @kind is :minor
  if sentence.starts_with("A full collection looks")
      or sentence.starts_with("It starts from the roots alone") {
    return not is_minor
  }

  if sentence.starts_with("A minor collection ") { return is_minor }
  if blanks(sentence, "It starts from the roots and the remembered links out of old space_")
      is some([rest]) {
    listed_links = if rest == ", of which there are none" {
      List<Link>()
    } else {
      parse_links(try rest.strip_prefix(": "))
    }

    return is_minor and listed_links == remembered_in(@start)
  }

  is_remembered_link = is_minor and remembered_in(@start).has((@holder, @subject))
  lead = if is_remembered_link {
    "The remembered link from old {@holder} leads to {@subject}, "
  } else {
    "{@holder.replace("root", "Root")} points to {@subject}, "
  }

  if sentence.strip_prefix(lead) is some(outcome) {
    if outcome == "which is old" { return is_minor and @is_old(@subject) }
    if outcome.starts_with("which is already marked") { return @marked.has(@subject) }
    return outcome.starts_with("so {@subject} is marked")
      and (not outcome.ends_with(" too") or @marked.has(@holder))
      and not @marked.has(@subject)
      and @survives(@subject)
  }

  if blanks(sentence, "The path here is _") is some([walk]) {
    starts = if is_minor { root_names + old_objects_in(@start) } else { copy root_names }
    return @is_walk(walk, starts) and walk.ends_with("{@holder} → {@subject}")
  }

  some([name, walk]) = blanks(
    sentence,
    "Without remembered links, the collector would miss _ and free it, though it's in use: _",
  ) else return none
  from_roots_alone = reached(@links.filter(link => not @is_old(link.0)), root_names)
  name == @subject and not from_roots_alone.has(name) and @is_walk(walk, root_names)
}

fn Evidence.bears_out_sweeping(self, sentence: Str) -> Bool? {
  if sentence == "{@subject} was never marked, so it's freed" {
    return not @marked.has(@subject)
      and objects_in(@previous).has(@subject)
      and not objects_in(@now).has(@subject)
  }

  holders = holders_of(@start, @subject)
  if sentence == "Nothing pointed to it" { return holders.is_empty() }
  if blanks(sentence, "It was in a cycle, _, but a cycle that no root reaches is still garbage")
      is some([walk]) {
    return @is_walk(walk, [@subject]) and not @live.has(@subject)
  }

  some([list]) = blanks(
    sentence,
    "Only _ pointed to it, and a pointer from unmarked garbage doesn't count",
  ) else return none

  // A cycle would have been the better explanation.
  is_in_cycle = holders.any(holder => reached(@links, [@subject]).has(holder))
  items(list) == holders and not is_in_cycle and not holders.any(holder => @survives(holder))
}

fn Evidence.bears_out_moving(self, sentence: Str) -> Bool? {
  if not objects_in(@now).has(@subject) { return none }
  (from, to) = (address_of(@previous, @subject), address_of(@now, @subject))
  (from_label, to_label) = (address_labels[from], address_labels[to])
  age = @now.cells[to]?.age else 0
  if sentence
      == "{@subject} has reached age 2, so it's promoted from {from_label} to {to_label} in old space" {
    return age == 2 and from < 6 <= to
  }

  if sentence == "{@subject} is due for promotion, but old space is full" {
    return age == 2 and to < 6 and old_objects_in(@now).size == 8
  }

  if sentence == "{@subject} survives, and is now age {age}" { return age < 2 and to < 6 }
  if sentence.strip_prefix(if from < 6 { "It " } else { "Old {@subject} " }) is some(motion) {
    has_gap = @previous.cells[(if from < 6 { 0 } else { 6 })..from].has(none)
    if motion == "stays at {from_label}, since there's no gap before it" {
      return to == from and not has_gap
    }

    return motion == "slides from {from_label} to {to_label} to close a gap"
      and to < from
      and has_gap
  }

  is_one = links_in(@now).count(link => link.1 == @subject) == 1
  if blanks(
    sentence,
    if is_one { "The pointer in _ now holds _" } else { "The pointers in _ now hold _" },
  ) is some([list, address]) {
    return items(list) == holders_of(@now, @subject) and address == to_label
  }

  if blanks(sentence, "Now remembered, as old to young: _") is some([list]) {
    return parse_links(list) == @newly_remembered()
  }

  some([list]) = blanks(sentence, "No longer remembered: _") else return none
  parse_links(list) == @no_longer_remembered()
}

fn Evidence.newly_remembered(self) -> List<Link> {
  remembered_in(@now).filter(link => not remembered_in(@previous).has(link))
}

fn Evidence.no_longer_remembered(self) -> List<Link> {
  remembered_in(@previous).filter(link => not remembered_in(@now).has(link))
}

fn Evidence.bears_out_summary(self, sentence: Str) -> Bool? {
  if sentence.strip_prefix("The {@kind.name} collection freed ") is some(rest) {
    (freed, promoted) = rest.cut_text(", and promoted ")
    return items(freed) == objects_in(@start).filter(name => not @survives(name))
      and items(promoted else "nothing") == @promoted()
  }

  some([list]) =
    blanks(sentence, "Only a full collection can free _, dead in old space") else return none
  items(list) == @left_dead()
}

fn Evidence.bears_out_warning(self, sentence: Str) -> Bool? {
  if blanks(
    sentence,
    "The dead old object _ keeps _ alive: no root reaches either, but a minor collection can't tell",
  ) is some([keeper, name]) {
    // The keeper is the last old object on the way.
    to_young = @links.filter(link => not @is_old(link.1))
    return name == @subject
      and @kept_by_the_dead().has(name)
      and @dead_old().has(keeper)
      and reached(to_young, [keeper]).has(name)
  }

  some([noun, keepers, kept]) = blanks(sentence, "The dead old _ _ kept _ alive") else return none
  items(kept) == @kept_by_the_dead()
    and items(keepers)
      == @dead_old().filter(keeper => @kept_by_the_dead().any(name => @links.has((keeper, name))))
    and noun == if items(keepers).size == 1 { "object" } else { "objects" }
}

// Returns the sentences that are false, or that this test doesn't know how to check.
fn Evidence.untruths(self, explanation: Explanation) -> List<Text> {
  text = "{explanation.text} {explanation.warning}"
  text.trim().trim_suffix(".").split_text(". ").map(sentence => "{sentence}").filter(sentence => {
    is_true = @bears_out_marking(sentence)
      else @bears_out_sweeping(sentence)
      else @bears_out_moving(sentence)
      else @bears_out_summary(sentence)
      else @bears_out_warning(sentence)
    is_true != true
  })
}

fn check_every_sentence(heap: Heap, kind: Kind) {
  collection = collect(heap, kind)
  links = links_in(heap)
  var evidence = Evidence {
    kind,
    start: heap,
    previous: heap,
    now: heap,
    end: collection.after,
    links,
    live: reached(links, root_names),
  }

  for at, step in collection.steps {
    evidence.previous = replace(edit evidence.now, step.heap)
    evidence.subject = match step.event {
      :visited(Visit { target: address, .. }) | :freed(address) | :kept(address, _) =>
        name_in(evidence.previous, address)
      :began | :ended => ""
    }

    evidence.holder = match step.event {
      :visited(Visit { slot: :root(root), .. }) => root_names[root]
      :visited(Visit { slot: :field(holder, _), .. }) => name_in(heap, holder)
      else => ""
    }

    explanation = explain(collection, at)
    expect evidence.untruths(explanation) == []
    if step.event is :visited(visit) {
      expect links.has((evidence.holder, evidence.subject))
      if explanation.text.contains("is marked") { evidence.marked.add(evidence.subject) }
      expect explanation.text.contains("is marked") == (visit.outcome is :marked)
    }

    // What matters isn't left out, either.
    if step.event is :kept(from, to) {
      expect explanation.text.contains(" now hold") == (from != to)
      expect explanation.text.contains("Now remembered") != evidence.newly_remembered().is_empty()
      expect explanation.text.contains("No longer") != evidence.no_longer_remembered().is_empty()
    }

    if step.event is :ended {
      expect explanation.text.contains("dead in old space") != evidence.left_dead().is_empty()
    }
  }
}

test "every sentence is true of the heap" (recipe: Recipe, kind: Kind) {
  check_every_sentence(recipe.heap(), kind)
}

test "every sentence is true in every scene, through three collections" {
  var heap = each(Scene.all).heap()
  for _ in 0..3 {
    kind = each(Kind.all)
    check_every_sentence(heap, kind)
    heap = collect(heap, kind).after
  }
}
