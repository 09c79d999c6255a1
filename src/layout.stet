// Where things go on the board. The roots and young space are along the top, old space is along
// the bottom, and the pointers run through the channel between them.
import ./cursor { Place, first_young_column }
import ./heap { Address, Slot, all_slots, heap_size, is_young, old_size, young_size }

pub const box_rows = 4

// Each row of boxes has a line of headings.
const fixed_rows = 2 * (box_rows + 1)

// The pitch is the distance from one cell to the next.
const min_pitch = 10
const max_pitch = 20
const max_channel_rows = 21

pub const min_columns = old_size * min_pitch

pub type Layout { left: Int, top: Int, pitch: Int, pub readonly channel_rows: Size }

pub data Bounds { left: Int, top: Int, width: Size, is_in_top_row: Bool }

// Where a wire meets a box. No two pins share a column, so wires can only meet by crossing.
pub data Pin { column: Int, is_in_top_row: Bool }

// Centers the board in a space of this size.
pub fn Layout.new(columns: Size, rows: Size) -> Layout {
  // The pitch is even and the bottom row is one column to the right, so that the pins of one row
  // have even columns and those of the other have odd ones.
  pitch = (columns / old_size / 2 * 2).clamp(min_pitch, max_pitch)
  channel_rows = (rows - fixed_rows).clamp(0, max_channel_rows)
  Layout {
    left: max(columns - old_size * pitch, 0) / 2,
    top: max(rows - fixed_rows - channel_rows, 0) / 2,
    pitch,
    channel_rows,
  }
}

pub fn Layout.channel_top(self) -> Int { @top + 1 + box_rows }

pub fn Layout.bounds(self, place: Place) -> Bounds {
  width = if @pitch < 16 { 9 } else { 13 }
  match place {
    :root(root) => Bounds {
      left: @left + 1 + root * (@pitch / 4 * 2),
      top: @top + 1,
      width: 4,
      is_in_top_row: true,
    }
    :cell(address) if is_young(address) => Bounds {
      left: @left + (first_young_column + address) * @pitch,
      top: @top + 1,
      width,
      is_in_top_row: true,
    }
    :cell(address) => Bounds {
      left: @left + 1 + (address - young_size) * @pitch,
      top: @channel_top() + @channel_rows,
      width,
      is_in_top_row: false,
    }
  }
}

// Where the pointer in a slot leaves its box.
pub fn Layout.source_pin(self, slot: Slot) -> Pin {
  match slot {
    :root(root) => Pin { column: @bounds(:root(root)).left + 1, is_in_top_row: true }
    :field(holder, field) => {
      middle = @target_pin(holder)
      Pin { ..middle, column: middle.column - 2 + 4 * field }
    }
  }
}

// Where pointers arrive at a cell.
pub fn Layout.target_pin(self, address: Address) -> Pin {
  Pin { column: @bounds(:cell(address)).middle(), is_in_top_row: is_young(address) }
}

pub fn Bounds.middle(self) -> Int { @left + @width / 2 }

// The boxes in the bottom row are upside down, so this counts from the side away from the channel.
pub fn Bounds.row(self, depth: Int) -> Int {
  @top + if @is_in_top_row { depth } else { box_rows - 1 - depth }
}

test "no two pins share a column, at any width" {
  layout = Layout.new(each(min_columns..200), 24)
  var columns = all_slots().map(slot => layout.source_pin(slot).column)
  for address in 0..heap_size { columns.push(layout.target_pin(address).column) }
  expect Set.of(columns).size == columns.size
}
