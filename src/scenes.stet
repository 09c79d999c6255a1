// The ready-made heaps. Each introduction asks a question, and leaves the answer to the collector.
import ./heap { Heap }
import ./sketch { sketch }

pub table Scene   | title: Str {
  neighbors       | "A survivor and its neighbor"
  cycle           | "An unreachable cycle"
  old_holds_young | "An old object holds the only link"
  dead_old        | "A dead old object"
  promotion       | "Growing old"
  cycle_across    | "A cycle across the two spaces"
  old_space_full  | "Old space is full"
  empty           | "An empty heap"
}

pub fn Scene.heap(self) -> Heap {
  match self {
    :neighbors => sketch([0, 0, 0, 0, 0], 0, "1>A A>C B>C B>D 2>E")
    :cycle => sketch([0, 0, 0, 0, 0], 0, "1>A A>B B>A C>D D>E E>C")
    :old_holds_young => sketch([0, 0, 0], 2, "1>D D>E E>B B>C")
    :dead_old => sketch([0, 0, 0, 0], 2, "1>E E>A F>C C>D")
    :promotion => sketch([1, 0, 1, 0], 0, "1>A A>B C>D")
    :cycle_across => sketch([0, 0], 3, "1>C C>A B>E E>B")
    :old_space_full => sketch([1, 1], 8, "1>C C>E E>A 2>H H>J J>B F>G")
    :empty => Heap.new()
  }
}

pub fn Scene.introduction(self) -> Str {
  match self {
    :neighbors => "Which of these five objects will die? Select each one with the arrow keys and flag it with d. Then press m to start a minor collection, and Space to step through it."
    :cycle => "Every object here has a pointer to it, so counting references would free nothing. Flag the ones that you expect to die with d, and press m."
    :old_holds_young => "Only old E points to young B, and a minor collection doesn't trace old space. Will B survive? Flag your guesses with d, and press m."
    :dead_old => "No root reaches old F, but it still points to young C. Flag what you expect to die with d, and press m. Then rewind with r, and compare a full collection, f."
    :promotion => "A and C have each survived one collection, and surviving a second means promotion. Press m, and watch the link from A to B. Then press m again."
    :cycle_across => "Young B and old E point to each other, and nothing else points to either. Can minor collections, m, ever free them? Can a full one, f?"
    :old_space_full => "A and B have each survived one collection, and old space has no room. What will a minor collection, m, do with them? Then try a full one, f, which also compacts old space."
    :empty => "Press n to make an object. To keep it alive, press 1 to select a root, l to link, and then the object's letter."
  }
}
