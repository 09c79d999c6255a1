import ./collector { collect }
import ./helpers { Recipe }
import ./marking { Kind }
import ./sketch { sketch }
import ./words { listed }

// A is alive, B and C are dead, and D is dead but old.
fn verdicts(flagged: [Name], kind: Kind) -> List<Verdict> {
  collection = collect(sketch([0, 0, 0], 1, "1>A"), kind)
  prediction = Prediction { flags: Set.of(flagged) }
  all = List.filled_by(collection.steps.size, step => judge(collection, step, prediction))
  all.filter(verdict => not verdict.text.is_empty())
}

test "a right prediction is confirmed at each death, and at the end" {
  expect verdicts(['B', 'C'], :minor) == [
    Verdict { text: "You predicted that." },
    Verdict { text: "You predicted that." },
    Verdict { text: "Your prediction was exactly right." },
  ]
}

test "both kinds of mistake are pointed out" {
  expect verdicts(['A', 'B'], :minor) == [
    Verdict { text: "You expected A to die.", is_right: false },
    Verdict { text: "You predicted that." },
    Verdict { text: "You hadn't flagged it.", is_right: false },
    Verdict {
      text: "You were right about 2 of 4 objects. A survived, though flagged. C died unflagged.",
      is_right: false,
    },
  ]
}

test "a prediction is judged by what was freed, and not by what was garbage" {
  expect verdicts(['B', 'C', 'D'], :minor).last()?.text
    == "You were right about 3 of 4 objects. D survived, though flagged."
  expect verdicts(['B', 'C', 'D'], :full).last()?.is_right == true
}

test "a prediction that all will survive is judged like any other" {
  expect verdicts([], :minor) == [
    Verdict { text: "You hadn't flagged it.", is_right: false },
    Verdict { text: "You hadn't flagged it.", is_right: false },
    Verdict {
      text: "You were right about 2 of 4 objects. B and C died unflagged.",
      is_right: false,
    },
  ]
}

test "every verdict agrees with the objects that are gone at the end" (
  recipe: Recipe,
  kind: Kind,
  mistakes: List<Address>,
) {
  heap = recipe.heap()
  collection = collect(heap, kind)
  left = collection.after.cells.filter_map(cell => cell?.name)

  // Start from a perfect prediction, since flags that are chosen at random seldom make one.
  var flags = Set<Name>(), spared = List<Text>(), missed = List<Text>()
  for address, cell in heap.cells {
    object = cell else continue
    survives = left.has(object.name)
    is_mistaken = mistakes.has(address)
    if survives == is_mistaken { flags.add(object.name) }
    if is_mistaken and survives { spared.push("{object.name}") }
    if is_mistaken and not survives { missed.push("{object.name}") }
  }

  count = heap.addresses().size
  var summary = "You were right about {count - spared.size - missed.size} of {count} object{if count == 1 { "" } else { "s" }}."
  if not spared.is_empty() { summary.add(" {listed(spared)} survived, though flagged.") }
  if not missed.is_empty() { summary.add(" {listed(missed)} died unflagged.") }

  for at, step in collection.steps {
    expect judge(collection, at, none) == Verdict {}
    expect judge(collection, at, Prediction { flags }) == match step.event {
      :visited(visit)
        if visit.outcome is :marked and spared.has("{heap.name(visit.target)}") => Verdict {
          text: "You expected {heap.name(visit.target)} to die.",
          is_right: false,
        }
      :freed(address) if missed.has("{heap.name(address)}") => Verdict {
        text: "You hadn't flagged it.",
        is_right: false,
      }
      :freed(_) => Verdict { text: "You predicted that." }
      :ended if spared.is_empty() and missed.is_empty() => Verdict {
        text: "Your prediction was exactly right.",
      }
      :ended => Verdict { text: summary, is_right: false }
      else => Verdict {}
    }
  }
}
