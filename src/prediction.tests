// The verdicts, and making a prediction with `d` or `a`.
import ./collector { collect }
import ./helpers { Recipe, links_in }
import ./marking { Kind }
import ./player { said_after, screen_after }
import ./sketch { sketch }
import ./typing { after, refusal }
import ./view { all_survive_reminder }
import ./words { listed }

// A is alive, B and C are dead, and D is dead but old.
fn verdicts(flagged: [Name], kind: Kind) -> List<Verdict> {
  collection = collect(sketch([0, 0, 0], 1, "1>A"), kind)
  prediction = Prediction { flags: Set.of(flagged) }
  all = List.filled_by(collection.steps.size, step => judge(collection, step, prediction))
  all.filter(verdict => not verdict.text.is_empty())
}

test "a right prediction is confirmed at each death, and at the end" {
  expect verdicts(['B', 'C'], :minor) == [
    Verdict { text: "You predicted that." },
    Verdict { text: "You predicted that." },
    Verdict { text: "Your prediction was exactly right." },
  ]
}

test "both kinds of mistake are pointed out" {
  expect verdicts(['A', 'B'], :minor) == [
    Verdict { text: "You expected A to die.", is_right: false },
    Verdict { text: "You predicted that." },
    Verdict { text: "You hadn't flagged it.", is_right: false },
    Verdict {
      text: "You were right about 2 of 4 objects. A survived, though flagged. C died unflagged.",
      is_right: false,
    },
  ]
}

test "a prediction is judged by what was freed, and not by what was garbage" {
  expect verdicts(['B', 'C', 'D'], :minor).last()?.text
    == "You were right about 3 of 4 objects. D survived, though flagged."
  expect verdicts(['B', 'C', 'D'], :full).last()?.is_right == true
}

test "a prediction that all will survive is judged like any other" {
  expect verdicts([], :minor) == [
    Verdict { text: "You hadn't flagged it.", is_right: false },
    Verdict { text: "You hadn't flagged it.", is_right: false },
    Verdict {
      text: "You were right about 2 of 4 objects. B and C died unflagged.",
      is_right: false,
    },
  ]
}

test "every verdict agrees with the objects that are gone at the end" (
  recipe: Recipe,
  kind: Kind,
  mistakes: List<Address>,
) {
  heap = recipe.heap()
  collection = collect(heap, kind)
  left = collection.after.cells.filter_map(cell => cell?.name)

  // Start from a perfect prediction, since flags that are chosen at random seldom make one.
  var flags = Set<Name>(), spared = List<Text>(), missed = List<Text>()
  for address, cell in heap.cells {
    object = cell else continue
    survives = left.has(object.name)
    is_mistaken = mistakes.has(address)
    if survives == is_mistaken { flags.add(object.name) }
    if is_mistaken and survives { spared.push("{object.name}") }
    if is_mistaken and not survives { missed.push("{object.name}") }
  }

  count = heap.addresses().size
  var summary = "You were right about {count - spared.size - missed.size} of {count} object{if count == 1 { "" } else { "s" }}."
  if not spared.is_empty() { summary.add(" {listed(spared)} survived, though flagged.") }
  if not missed.is_empty() { summary.add(" {listed(missed)} died unflagged.") }

  for at, step in collection.steps {
    expect judge(collection, at, none) == Verdict {}
    expect judge(collection, at, Prediction { flags }) == match step.event {
      :visited(visit)
        if visit.outcome is :marked and spared.has("{heap.name(visit.target)}") => Verdict {
          text: "You expected {heap.name(visit.target)} to die.",
          is_right: false,
        }
      :freed(address) if missed.has("{heap.name(address)}") => Verdict {
        text: "You hadn't flagged it.",
        is_right: false,
      }
      :freed(_) => Verdict { text: "You predicted that." }
      :ended if spared.is_empty() and missed.is_empty() => Verdict {
        text: "Your prediction was exactly right.",
      }
      :ended => Verdict { text: summary, is_right: false }
      else => Verdict {}
    }
  }
}

test "d flags an object and unflags it, and flags last through other edits" {
  expect after("s8ndn1lb").present().flags() == Set.of(['A'])
  expect after("s8ndd").present().flags().is_empty()
  expect refusal("s8", 'd') == "That's a root. Choose an object."
}

test "flags don't change a collection, are cleared by it, and come back with a rewind" {
  expect after("s8ndnd1lbm⏎").heap() == after("s8nn1lbm⏎").heap()
  expect after("s8ndnd1lbm⏎").present().flags().is_empty()
  expect after("s8ndnd1lbm⏎r").present() == after("s8ndnd1lb").present()
}

test "a clears the flags, and withdrawing it doesn't bring them back, but stepping back does" {
  expect after("s1Bda").present().expects_all_to_survive()
  expect after("s1Bdab").present().flags() == Set.of(['B'])
  expect after("s1Bdaa").present().prediction is none
}

test "a flag replaces a, and taking it off leaves no prediction" {
  expect after("s1aBd").present().flags() == Set.of(['B'])
  expect after("s1aBdd").present().prediction is none
}

test "a stays through edits, lasts for one collection, and is dropped by a scene" {
  expect after("s1a{each("n", "3lb", "1x⏎", "m  ", "m⏎r", "s2b")}")
    .present()
    .expects_all_to_survive()
  expect after("s1a{each("m⏎", "s1", "b")}").present().prediction is none
}

test "a is refused on a heap with no objects" {
  expect refusal(each("s8", "s8nm⏎"), 'a').starts_with("There's nothing to predict about.")
}

test "a means object A while a link or a cut is waiting" {
  linked = after("s8nnlaBlb")
  cut = after("s8nnlaBlbxa")
  expect linked.heap() == sketch([0, 0], 0, "B>A B>B") and linked.present().prediction is none
  expect links_in(cut.heap()) == [("B", "B")] and cut.present().prediction is none
}

test "a flag is drawn, moves with its object, and is judged at the end" {
  expect screen_after("s8nnd1lb").contains("╭y1─────╮ ┏y2━⚑━━━┓")
  expect screen_after("s8nnd1lbm   ").contains("┏y1━⚑━✓━┓")
  expect screen_after("s8ndn1lbm⏎").contains("freed A. Your prediction was exactly right.")
}

test "a prediction that all will survive is judged, for one collection" {
  expect said_after("s6am⏎").ends_with("Your prediction was exactly right.")
  expect said_after("s6am⏎").contains("freed nothing.")
  expect said_after("s6am⏎m⏎") == said_after("s6m⏎m⏎")
  expect said_after("s6am⏎rf⏎")
    .ends_with("freed B, D and E. You were right about 2 of 5 objects. B, D and E died unflagged.")
  expect said_after("s7anm⏎").ends_with("You were right about 10 of 11 objects. K died unflagged.")
}

test "the screen shows that prediction for as long as it stands" {
  expect screen_after("s7a{each("", "n", "nl", "Q", "s", "m", "m  ", "m⏎r", "ab")}")
    .contains(all_survive_reminder)
  expect not screen_after("s7a{each("a", "b", "Ad", "m⏎", "s7")}").contains(all_survive_reminder)
}

test "only the prediction that stands when the collection starts is judged" {
  expect said_after("s1aBdDdm⏎").ends_with("Your prediction was exactly right.")
  expect said_after(each("s1Bdab am⏎", "s1aBdBdm⏎")) == "The minor collection freed B and D."
}
