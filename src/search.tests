import ./sketch { sketch }

// Takes and returns the objects' letters.
fn walk_in(links: Str, starts: Str, end: Char) -> Text? {
  heap = sketch([0, 0, 0, 0, 0, 0], 0, links)
  walk =
    try shortest_walk(heap, starts.chars.filter_map(name => heap.find(name)), try heap.find(end))
  walk.map(stop => "{heap.name(stop)}").join("")
}

test "a shorter walk beats an earlier start or a first pointer" {
  expect walk_in("A>B B>C D>C", "AD", 'C') == "DC"
  expect walk_in("A>B B>C A>C", "A", 'C') == "AC"
  expect walk_in("A>B", "AB", 'B') == "B"
}

test "a tie goes to the earlier start, and then to the first pointer where the walks part" {
  expect walk_in("A>C B>D B>C", "BA", 'C') == "BC"
  expect walk_in("A>C A>B B>D C>E C>D", "A", 'D') == "ACD"
}

test "the search ends if there's no walk, even in a cycle" {
  expect walk_in("A>B B>A B>B C>A", each("A", ""), 'C') is none
}
