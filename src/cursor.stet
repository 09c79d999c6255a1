// What the cursor can be on, and how the arrow keys and the collector move it.
import ./heap { Address, Heap, Root, heap_size, is_young, root_count, young_size }

pub type Place = root(Root) | cell(Address)
pub type Direction = left | right | up | down

// The roots and young space are in the top row, and old space is below them. The roots are half as
// wide as a cell, so young space starts above this old cell.
pub const first_young_column = root_count / 2

// The cursor stops at the edges.
pub fn Place.moved(self, direction: Direction) -> Place {
  match (self, direction) {
    (:root(root), :left) => :root(max(root - 1, 0))
    (:root(root), :right) => if root + 1 < root_count { :root(root + 1) } else { :cell(0) }
    (:root(_), :up) => self
    (:root(root), :down) => :cell(young_size + root / 2)
    (:cell(0), :left) => :root(root_count - 1)
    (:cell(address), :left) => if address == young_size { self } else { :cell(address - 1) }
    (:cell(address), :right) => if address + 1 == young_size or address + 1 == heap_size {
      self
    } else {
      :cell(address + 1)
    }
    (:cell(address), :up) => if is_young(address) { self } else { above(address - young_size) }
    (:cell(address), :down) => if is_young(address) {
      :cell(young_size + first_young_column + address)
    } else {
      self
    }
  }
}

fn above(column: Int) -> Place {
  if column < first_young_column { :root(column * 2) } else { :cell(column - first_young_column) }
}

// Where the cursor goes when a collection, run either way, turns one heap into another. It keeps to
// its object, or goes to the first root if that's freed.
pub fn Place.followed(self, before: Heap, after: Heap) -> Place {
  :cell(address) = self else return self
  object = before.cells[address] else return self
  :cell(after.find(object.name) else return :root(0))
}

test "the rows join up, and the cursor stops at their ends" {
  expect Place.root(3).moved(:right) == :cell(0) and Place.cell(0).moved(:left) == :root(3)
  expect Place.root(3).moved(:down) == :cell(7) and Place.cell(7).moved(:up) == :root(2)
  expect Place.cell(5).moved(:down) == :cell(13) and Place.cell(13).moved(:up) == :cell(5)
  expect Place.root(2).moved(:left) == :root(1) and Place.root(2).moved(:right) == :root(3)
  expect Place.root(0).moved(:left) == :root(0) and Place.cell(6).moved(:left) == :cell(6)
  expect Place.cell(5).moved(:right) == :cell(5) and Place.cell(13).moved(:right) == :cell(13)
}

test "the cursor never leaves the heap" (place: Place, direction: Direction) {
  _ = place.moved(direction)
}
