// The toy heap: a few roots, and a row of cells that's split into a young and an old space.
//
// A pointer holds an address, as a real one does, so moving an object means rewriting the pointers
// to it. An object's name is its identity, and stays with it wherever it goes.
part paths

pub const root_count = 4
pub const field_count = 2
pub const young_size = 6
pub const old_size = 8
pub const heap_size = young_size + old_size

// An object is due for promotion once it has survived this many collections.
pub const promotion_age = 2

const alphabet = "ABCDEFGHIJKLMNOPQRSTUVWXYZ"

pub type Root = Int where 0 <= it < root_count
pub type Field = Int where 0 <= it < field_count
pub type Address = Int where 0 <= it < heap_size
pub type Age = Int where 0 <= it <= promotion_age
pub type Name = Char where it is 'A'..='Z'

// A place that can hold a pointer.
pub type Slot = root(Root) | field(Address, Field)

pub table Space | start: Address | end: Size {
  young_space   | 0              | young_size
  old_space     | young_size     | heap_size
}

pub fn is_young(address: Address) -> Bool { address < young_size }

// Returns an address as the student sees it, such as y1 or o3.
pub fn label(address: Address) -> Text {
  if is_young(address) { "y{address + 1}" } else { "o{address - young_size + 1}" }
}

pub data Object { name: Name, age: Age, fields: [Address?; field_count] = [none; field_count] }

pub type Heap {
  pub readonly roots: [Address?; root_count] = [none; root_count],
  pub readonly cells: [Object?; heap_size] = [none; heap_size],
  newest_name: Name = 'Z',
}
  // No pointer leads to an empty cell.
  claim every root in 0..root_count {
    if @roots[root] is some(target) { @cells[target] is not none }
  }
  claim every holder in 0..heap_size {
    every field in 0..field_count {
      if @cells[holder] is some(object) and object.fields[field] is some(target) {
        @cells[target] is not none
      }
    }
  }
  // No two objects have the same name.
  claim every a in 0..heap_size {
    every b in 0..heap_size {
      if @cells[a] is some(one) and @cells[b] is some(other) and one.name == other.name { a == b }
    }
  }

pub fn Heap.new() -> Heap { Heap {} }

pub fn Heap.is_used(self, address: Address) -> Bool { @cells[address] is not none }

pub fn Heap.object(self, address: Address) -> Object {
  @cells[address] else panic("the caller knows that this cell is in use")
}

pub fn Heap.name(self, address: Address) -> Name { @object(address).name }

pub fn Heap.find(self, name: Char) -> Address? { try @cells.find_where(cell => cell?.name == name) }

// Returns the addresses of the objects, from the lowest up.
pub fn Heap.addresses(self) -> List<Address> {
  claim every address: Address { result.has(address) == (@cells[address] is not none) }

  var used = List<Address>()
  for address in 0..heap_size {
    if @is_used(address) { used.push(address) }
  }

  used
}

pub fn Heap.first_free(self, space: Space) -> Address? {
  for address in space.start..space.end {
    if not @is_used(address) { return address }
  }

  none
}

// Returns where the pointer in this slot leads, or none if there's no pointer.
pub fn Heap.target(self, slot: Slot) -> Address? {
  match slot {
    :root(root) => @roots[root]
    :field(holder, field) => (try @cells[holder]).fields[field]
  }
}

pub fn Heap.empty_field(self, holder: Address) -> Slot? {
  :field(holder, try @object(holder).fields.find(none))
}

// Names go round the alphabet, so that a new object isn't mistaken for one that has just died.
fn Heap.fresh_name(self) -> Name {
  claim @find(result) is none

  (before, after) = alphabet.cut(u8(Int(@newest_name)))
  letters = "{after else ""}{before}"
  letters.chars.first_where(letter => @find(letter) is none)
    else panic("there are more letters than cells")
}

// Makes an object in the first free cell of a space. Returns none if the space is full.
pub fn Heap.allocate(edit self, space: Space, age: Age = 0) -> Address? {
  address = try @first_free(space)
  name = @fresh_name()
  @cells[address] = Object { name, age }
  @newest_name = name
  address
}

// Stores a pointer in a slot, or cuts the link that's there if `target` is none.
pub fn Heap.point(edit self, slot: Slot, target: Address?) {
  require if target is some(address) { @is_used(address) }
  claim @target(slot) == target
  claim every other: Slot { other == slot or @target(other) == (old self).target(other) }

  match slot {
    :root(root) => @roots[root] = target
    :field(holder, field) => {
      edit object = @cells[holder] else panic("only an object has fields")
      object.fields[field] = target
    }
  }
}

// Every slot, with the roots first and then the fields in the order of their addresses.
pub fn all_slots() -> List<Slot> {
  claim every slot: Slot { result.has(slot) }

  var slots = List<Slot>()
  for root in 0..root_count { slots.push(:root(root)) }
  for holder in 0..heap_size {
    for field in 0..field_count { slots.push(:field(holder, field)) }
  }

  slots
}

pub fn Heap.pointers_to(self, address: Address) -> List<Slot> {
  all_slots().filter(slot => @target(slot) == address)
}

fn redirected(pointer: Address?, from: Address, to: Address?) -> Address? {
  if pointer == from { to } else { pointer }
}

// Makes every pointer to `from` lead to `to`. This takes the heap's fields, since the heap's claims
// don't hold until it's done.
fn redirect(
  edit roots: [Address?; root_count],
  edit cells: [Object?; heap_size],
  from: Address,
  to: Address?,
) {
  for edit pointer in roots { pointer = redirected(pointer, from, to) }
  for edit cell in cells {
    if edit cell is some(object) {
      for edit pointer in object.fields { pointer = redirected(pointer, from, to) }
    }
  }
}

// Empties a cell. Any pointers to it are in other garbage, and are cleared so that none dangles.
pub fn Heap.free(edit self, address: Address) {
  proved require not is_reachable(self, address)
  claim is_freed(old self, self, address)
  claim keeps_links(old self, self)
  claim every path: Path {
    follow(self, path.root, path.fields) == follow(old self, path.root, path.fields)
  }

  @cells[address] = none
  redirect(edit @roots, edit @cells, address, none)
}

// Moves an object to an empty cell, and rewrites every pointer to it.
pub fn Heap.move(edit self, from: Address, to: Address) {
  require @is_used(from) and not @is_used(to)
  claim is_moved(old self, self, from, to)
  claim every address: Address {
    address == to
      or age_at(self, if address == from { to } else { address }) == age_at(old self, address)
  }

  claim keeps_links(old self, self)
  claim looks_the_same(old self, self)
  claim every name: Name { has_object(self, name) == has_object(old self, name) }

  spec before = self
  @cells.swap(from, to)
  redirect(edit @roots, edit @cells, from, to)
  prove every path: Path { name_at_end(self, path) == name_at_end(before, path) } by {
    paths_after_moving(before, self, from, to, path.root, path.fields)
  }
}

// Counts one more collection that an object has survived. Nothing needs a count past promotion.
pub fn Heap.grow_older(edit self, address: Address) {
  claim age_at(self, address) == min(age_at(old self, address) + 1, promotion_age)
  claim every other: Address {
    name_at(self, other) == name_at(old self, other)
      and (other == address or age_at(self, other) == age_at(old self, other))
  }

  claim keeps_links(old self, self)
  claim looks_the_same(old self, self)
  claim every name: Name { has_object(self, name) == has_object(old self, name) }

  edit object = @cells[address] else panic("only an object has an age")
  if object.age < promotion_age { object.age += 1 }
}
