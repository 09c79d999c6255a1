// Reads a drawn board as a student would, by looking in each box and following each wire with a
// finger. It finds everything on the screen, and knows nothing of the layout.
import extra/tui { Color, Frame, Run }
import ./collector { Event }
import ./cursor { Place }
import ./heap { Address, Heap, Slot }
import ./helpers { address_labels, parse_links, remembered_in }

// `ends` has the label of each box that the wire has an arrowhead on, or is none if there's no
// wire.
pub data DrawnPointer { slot: Slot, address: Text, ends: List<Text>?, is_heavy: Bool, color: Color }

// A root or a cell. `title` is the line that has its number, or its object's letter and age.
pub data DrawnBox { label: Text, title: Text, is_marked: Bool, is_flagged: Bool, has_focus: Bool }

pub data DrawnBoard {
  roots: List<DrawnBox>,
  cells: List<DrawnBox>,
  pointers: List<DrawnPointer>,
  // What follows the headings of the two spaces.
  young_note: Text,
  old_note: Text,
}

type Grid = List<List<Char>>

// `outer` is the row of the border that has the label, and `inward` leads from it to the channel.
data Outline { left: Int, right: Int, outer: Int, inward: Int }

fn Outline.row(self, depth: Int) -> Int { @outer + depth * @inward }

fn Outline.text(self, grid: Grid, depth: Int) -> Text {
  grid[@row(depth)][@left + 1..@right].map(glyph => "{glyph}").join("")
}

fn Outline.label(self, grid: Grid) -> Text {
  grid[@outer][@left..@right]
    .filter(glyph => glyph is 'a'..='z' | '0'..='9')
    .map(glyph => "{glyph}")
    .join("")
}

fn outlines(grid: Grid, outer: Int, inward: Int) -> List<Outline> {
  var found = List<Outline>(), left = 0
  for column, glyph in grid[outer] {
    if glyph is '╭' | '┏' | '╰' | '┗' { left = column }
    if glyph is '╮' | '┓' | '╯' | '┛' { found.push(Outline { left, right: column, outer, inward }) }
  }

  found
}

fn glyph_at(grid: Grid, column: Int, row: Int) -> Char { grid.get(row)?.get(column) else ' ' }

// The directions in which a glyph's line leaves its cell, as (columns, rows).
fn arms(glyph: Char) -> List<(Int, Int)> {
  var found = List<(Int, Int)>()
  if "│┃┴┻╯┛╰┗".contains("{glyph}") { found.push((0, -1)) }
  if "│┃┬┳╮┓╭┏".contains("{glyph}") { found.push((0, 1)) }
  if "─━┴┻┬┳╯┛╮┓".contains("{glyph}") { found.push((-1, 0)) }
  if "─━┴┻┬┳╰┗╭┏".contains("{glyph}") { found.push((1, 0)) }
  found
}

// A finger's last cell, where it's heading, and whether the wire has been heavy all the way there.
data Finger { column: Int, row: Int, heading: (Int, Int), is_heavy: Bool }

// Follows a wire down every branch, from where it leaves its box.
fn arrow_ends(grid: Grid, boxes: [Outline], from: Outline, outlet: Int) -> List<Text> {
  (top, bottom) = (boxes[0].row(3), boxes[boxes.size - 1].row(3))
  var ends = List<Text>()
  starts_heavy = glyph_at(grid, outlet, from.row(3)) is '┳' | '┻'
  var fingers: List<Finger> = [
    Finger { column: outlet, row: from.row(3), heading: (0, from.inward), is_heavy: starts_heavy },
  ]
  while fingers.pop() is some(finger) {
    (across, down) = finger.heading
    (column, row) = (finger.column + across, finger.row + down)
    glyph = glyph_at(grid, column, row)
    expect glyph != ' '
    if glyph is '▲' | '▼' {
      expect glyph == if row == top { '▲' } else { '▼' }
      expect finger.is_heavy == starts_heavy
      target = boxes.first_where(box => box.row(3) == row and box.left < column < box.right)
      ends.push(target?.label(grid) else "no box")
    } else if row == top or row == bottom {
      expect glyph is '┬' | '┳' | '┴' | '┻'
    } else if arms(glyph).has((-across, -down)) {
      is_heavy = finger.is_heavy and "┃━┻┳┛┓┗┏".contains("{glyph}")
      for arm in arms(glyph).filter(arm => arm != (-across, -down)) {
        fingers.push(Finger { column, row, heading: arm, is_heavy })
      }
    } else {
      expect glyph is '│' | '┃'  // It passes under an upright wire.
      fingers.push(Finger { ..finger, column, row })
    }
  }

  ends
}

fn color_at(runs: [Run], column: Int) -> Color {
  var end = 0
  for run in runs {
    end += run.text.char_count()
    if column < end { return run.style.color }
  }

  :usual
}

pub fn read_board(frame: Frame) -> DrawnBoard {
  text = frame.text()
  lines = text.lines()
  runs = frame.runs()
  grid: Grid = lines.map(line => line.char_list())
  top = lines.find_where(line => line.contains("YOUNG SPACE")) else panic("no young space")
  bottom = lines.find_where(line => line.contains("OLD SPACE")) else panic("no old space")
  boxes = outlines(grid, top + 1, 1) + outlines(grid, bottom - 1, -1)
  expect boxes.size == 18

  var pointers = List<DrawnPointer>()
  for at, box in boxes {
    // An address takes two columns, and its wire leaves the box from one of them.
    glyphs = grid[box.row(2)]
    var field = 0, column = box.left + 1
    while column < box.right {
      if glyphs[column] != ' ' {
        outlet = [column, column + 1].first_where(
          start => grid[box.row(3)][start] is '┬' | '┳' | '┴' | '┻'
        )
        pointers.push(DrawnPointer {
          slot: if at < 4 { :root(at) } else { :field(at - 4, field) },
          address: "{glyphs[column]}{glyphs[column + 1]}",
          ends: outlet.map(start => arrow_ends(grid, boxes, box, start)),
          is_heavy: outlet is some(start) and grid[box.row(3)][start] is '┳' | '┻',
          color: outlet.map(start => color_at(runs[box.row(3)], start)) else :usual,
        })

        field += 1
        column += 1
      }

      column += 1
    }
  }

  // No wire leaves a box from anywhere else.
  expect [top + 4, bottom - 4].sum(row => grid[row].count(glyph => glyph is '┬' | '┳' | '┴' | '┻'))
    == pointers.count(pointer => pointer.ends is not none)

  drawn = boxes.map(box => DrawnBox {
    label: box.label(grid),
    title: box.text(grid, 1).words().list().join(" "),
    is_marked: box.text(grid, 0).contains("✓"),
    is_flagged: box.text(grid, 0).contains("⚑"),
    has_focus: grid[box.outer][box.left] is '┏' | '┗',
  })

  DrawnBoard {
    roots: drawn[..4],
    cells: drawn[4..],
    pointers,
    young_note: (lines[top].cut_text("YOUNG SPACE").1 else "").trim(),
    old_note: (lines[bottom].cut_text("OLD SPACE").1 else "").trim(),
  }
}

// The number of pointers that have no wire.
pub fn DrawnBoard.missing(self) -> Int {
  @pointers.count(pointer => pointer.address != "··" and pointer.ends is none)
}

// The arrows that are drawn, each as in "A→C" or "1→A".
pub fn DrawnBoard.arrows(self) -> List<Text> {
  @pointers.filter_map(pointer => {
    holder = match pointer.slot {
      :root(root) => @roots[root]
      :field(address, _) => @cells[address]
    }

    ends = try pointer.ends
    target = try @cells.first_where(cell => ends == [cell.label])
    "{holder.title[..1]}→{target.title[..1]}"
  })
}

pub fn DrawnBoard.heavy_slots(self) -> Set<Slot> {
  Set.of(@pointers.filter(pointer => pointer.is_heavy).map(pointer => pointer.slot))
}

// Checks that no arrow into this box or out of it is left out.
pub fn DrawnBoard.expect_arrows_at(self, place: Place) {
  for pointer in @pointers.filter(pointer => pointer.address != "··" and pointer.ends is none) {
    holder: Place = match pointer.slot {
      :root(root) => :root(root)
      :field(address, _) => :cell(address)
    }

    expect holder != place
    if place is :cell(address) { expect pointer.address != address_labels[address] }
  }
}

// Checks that no arrow that this step is about is left out.
pub fn DrawnBoard.expect_arrows_of(self, event: Event) {
  match event {
    :visited(visit) => {
      expect @pointers.any(pointer => pointer.slot == visit.slot and pointer.ends is not none)
    }
    :kept(_, to) => @expect_arrows_at(:cell(to))
    :began | :freed(_) | :ended => {}
  }
}

// Checks that the board shows this heap: each object, each address and each arrow.
pub fn DrawnBoard.expect_to_show(self, heap: Heap) {
  expect @roots.map(root => root.title) == ["1", "2", "3", "4"]
  expect @cells.map(cell => cell.label) == address_labels

  var expected = List<(Slot, Text)>()
  for root, pointer in heap.roots { expected.push((:root(root), address_text(pointer))) }
  for address, cell in heap.cells {
    title = @cells[address].title
    if cell is some(object) {
      expect title
        == if address < 6 { "{object.name} age {object.age}" } else { "{object.name} old" }
      for field, pointer in object.fields {
        expected.push((:field(address, field), address_text(pointer)))
      }
    } else {
      expect title.is_empty() or title.ends_with(" freed") or title.ends_with(" moved")
    }
  }

  expect @pointers.map(pointer => (pointer.slot, pointer.address)) == expected
  for pointer in @pointers {
    if pointer.ends is some(ends) { expect ends == [pointer.address] }
  }

  expect @young_note == match @missing() {
    0 => ""
    1 => "no room for 1 arrow in a window this short"
    else => "no room for {@missing()} arrows in a window this short"
  }

  listed = @old_note.trim_prefix("remembered: ")
  expect remembered_in(heap) == if listed == "none" { [] } else { parse_links(listed) }
}

fn address_text(pointer: Address?) -> Text {
  if pointer is some(address) { address_labels[address] } else { "··" }
}
