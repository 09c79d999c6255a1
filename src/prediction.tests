import ./collector { collect }
import ./marking { Kind }
import ./sketch { sketch }

// A is alive, B and C are dead, and D is dead but old.
fn verdicts(flagged: [Name], kind: Kind) -> List<Verdict> {
  collection = collect(sketch([0, 0, 0], 1, "1>A"), kind)
  all = List.filled_by(collection.steps.size, step => judge(collection, step, Set.of(flagged)))
  all.filter(verdict => not verdict.text.is_empty())
}

test "a right prediction is confirmed at each death, and at the end" {
  expect verdicts(['B', 'C'], :minor) == [
    Verdict { text: "You predicted that." },
    Verdict { text: "You predicted that." },
    Verdict { text: "Your prediction was exactly right." },
  ]
}

test "both kinds of mistake are pointed out" {
  expect verdicts(['A', 'B'], :minor) == [
    Verdict { text: "You expected A to die.", is_right: false },
    Verdict { text: "You predicted that." },
    Verdict { text: "You hadn't flagged it.", is_right: false },
    Verdict {
      text: "You were right about 2 of 4 objects. A survived, though flagged. C died unflagged.",
      is_right: false,
    },
  ]
}

test "a prediction is judged by what was freed, and not by what was garbage" {
  expect verdicts(['B', 'C', 'D'], :minor).last()?.text
    == "You were right about 3 of 4 objects. D survived, though flagged."
  expect verdicts(['B', 'C', 'D'], :full).last()?.is_right == true
}

test "no flags, no verdict" { expect verdicts([], each(Kind.all)).is_empty() }
