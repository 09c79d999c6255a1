import extra/tui { Frame }
import ./board
import ./collector { collect }
import ./heap { all_slots, label }
import ./helpers { Recipe, name_in }
import ./marking { Kind }
import ./reader { DrawnBoard, read_board }

// Draws a picture on the board of the smallest terminal, and reads it back. A long explanation
// leaves the board fewer rows.
fn seen(picture: Picture, rows: Int = 17) -> DrawnBoard {
  var frame = Frame.new((80, rows))
  board.draw(edit frame, picture)
  drawn = read_board(frame)
  drawn.expect_to_show(picture.heap)
  drawn
}

fn DrawnBoard.focused(self) -> List<Place> {
  var places = List<Place>()
  for root, box in @roots {
    if box.has_focus { places.push(:root(root)) }
  }

  for address, box in @cells {
    if box.has_focus { places.push(:cell(address)) }
  }

  places
}

fn slots_holding(heap: Heap, address: Address) -> Set<Slot> {
  Set.of(all_slots().filter(slot => heap.target(slot) == address))
}

test "the cursor picks out the arrows into its box and out of it, and no others" (
  recipe: Recipe,
  place: Place,
) {
  heap = recipe.heap()
  drawn = seen(around(heap, place))
  expect drawn.focused() == [place]
  expect drawn.heavy_slots() == match place {
    :root(root) => if heap.roots[root] is none { Set<Slot>() } else { Set.of([Slot.root(root)]) }
    :cell(address) => slots_holding(heap, address).union(
      Set.of(
        [Slot.field(address, 0), Slot.field(address, 1)].filter(
          slot => heap.target(slot) is not none
        )
      )
    )
  }
}

test "a flag is drawn on just the flagged objects" (recipe: Recipe, flags: Set<Name>) {
  heap = recipe.heap()
  expect seen(Picture { heap, flags }).cells.map(cell => cell.is_flagged)
    == heap.cells.map(cell => cell is some(object) and flags.has(object.name))
}

test "a step points out what it's about, and the marks that have been made so far" (
  recipe: Recipe,
  kind: Kind,
) {
  collection = collect(recipe.heap(), kind)
  var marked = Set<Name>(), traced = Set<Slot>(), previous = collection.before
  for at, step in collection.steps[..collection.steps.size - 1] {
    var focus = List<Place>(), heavy = Set<Slot>(), ghosts = List<Text>()
    match step.event {
      :began | :ended => {}
      :visited(visit) => {
        focus.push(:cell(visit.target))
        heavy.add(visit.slot)
        if visit.outcome is :marked {
          marked.add(previous.name(visit.target))
          traced.add(visit.slot)
        }
      }
      :freed(address) => {
        focus.push(:cell(address))
        ghosts.push("{label(address)} {name_in(previous, address)} freed")
      }
      :kept(from, to) => {
        focus.push(:cell(to))
        traced.clear()
        if from != to {
          heavy = slots_holding(step.heap, to)
          ghosts.push("{label(from)} {name_in(previous, from)} moved")
        }
      }
    }

    drawn = seen(of_step(collection, at))
    expect of_step(collection, at).tone == if step.event is :freed(_) { :freeing } else { :working }
    drawn.expect_to_show(step.heap)
    expect drawn.focused() == focus and drawn.heavy_slots() == heavy
    expect drawn.cells.map(cell => cell.is_marked)
      == step.heap.cells.map(cell => cell is some(object) and marked.has(object.name))
    expect ghosts == drawn.cells
      .filter(cell => cell.title.ends_with("ed"))
      .map(cell => "{cell.label} {cell.title}")
    for pointer in drawn.pointers.filter(
      pointer => pointer.ends is not none and not pointer.is_heavy
    ) {
      expect (pointer.color == :green) == traced.has(pointer.slot)
    }

    previous = step.heap
  }
}

// With 13, the wires have three rows: one for the arrows into an object, and one for each out of
// it.
type FewRows = Int where 13 <= it <= 17

test "however crowded the board is, the arrows of the selection and of each step are drawn" (
  recipe: Recipe,
  place: Place,
  kind: Kind,
  rows: FewRows,
) {
  seen(around(recipe.heap(), place), rows).expect_arrows_at(place)
  collection = collect(recipe.heap(), kind)
  for at, step in collection.steps {
    seen(of_step(collection, at), rows).expect_arrows_of(step.event)
  }
}
