// Draws pointers as wires in the channel between the two rows of boxes.
//
// All the pointers to one object make a bundle, which runs along one row of the channel and ends in
// one arrowhead. So wires that join lead to the same object, and others only ever cross.
import extra/tui { Frame, Style }
import ./heap { Address, Slot }
import ./layout { Layout, Pin }

// A wire that's needed gets room before the others.
pub data Wire { slot: Slot, target: Address, style: Style, is_heavy: Bool, is_needed: Bool }

data Bundle { target: Address, wires: List<Wire>, left: Int, right: Int, side: Side }

// The row of boxes that a bundle's pins are in.
type Side = top | both | bottom

// A bundle, and its row in the channel.
data Track { bundle: Bundle, row: Size }

// Draws the wires that there's room for, and returns how many are left out.
pub fn draw(edit frame: Frame, layout: Layout, wires: [Wire]) -> Size {
  var cells = Map<(Int, Int), Cell>(), drawn = 0
  for track in route(bundles(layout, wires), layout.channel_rows) {
    for wire in track.bundle.wires {
      lay(edit cells, layout, wire, layout.channel_top() + track.row)
      drawn += 1
    }
  }

  for (column, row), cell in cells { frame.put(column, row, cell.glyph(), cell.wire.style) }
  wires.size - drawn
}

fn bundles(layout: Layout, wires: [Wire]) -> List<Bundle> {
  wires.group_by(wire => wire.target).map((target, group) => {
    pins = group.map(wire => layout.source_pin(wire.slot)) + [layout.target_pin(target)]
    columns = pins.map(pin => pin.column).sorted()
    in_top_row = pins.count(pin => pin.is_in_top_row)
    side: Side = if in_top_row == pins.size {
      :top
    } else if in_top_row == 0 {
      :bottom
    } else {
      :both
    }

    Bundle { target, wires: group, left: columns[0], right: columns[columns.size - 1], side }
  })
}

// Short bundles go first, so that long ones arch over them. What's needed matters only if that
// leaves some out, so that wires don't jump about as the cursor moves.
fn route(all: [Bundle], rows: Size) -> List<Track> {
  shortest_first = all.sorted_by(bundle => bundle.right - bundle.left)
  for spacing in [2, 1] {
    tracks = place(shortest_first, rows, spacing)
    if tracks.size == all.size { return tracks }
  }

  place(
    all.sorted_by(bundle => (not bundle.wires.any(wire => wire.is_needed), bundle.left)),
    rows,
    1,
  )
}

// Gives each bundle the free row that's nearest to its side, and leaves out any that finds none.
fn place(in_order: [Bundle], rows: Size, spacing: Int) -> List<Track> {
  var tracks = List<Track>()
  for bundle in in_order {
    wanted = match bundle.side {
      :top => 0
      :both => (rows - 1) / 2
      :bottom => rows - 1
    }

    is_free = List.filled_by(rows, row => tracks.all(track => {
      (track.row - row).abs() >= spacing
        or track.bundle.right < bundle.left
        or bundle.right < track.bundle.left
    }))

    nearest = List
      .filled_by(rows, row => row)
      .filter(row => is_free[row])
      .min_by(row => (row - wanted).abs())
    if nearest is some(row) { tracks.push(Track { bundle, row }) }
  }

  tracks
}

// What's drawn in one cell of the screen.
data Cell { wire: Wire, shape: Shape }

type Shape =
  | line(Arms)
  // Where a wire leaves a box, or arrives at one.
  | outlet(Pin)
  | arrowhead(Pin)

data Arms { up: Bool = false, down: Bool = false, left: Bool = false, right: Bool = false }

// Lays one wire: out of its box, along its row, and into its target.
fn lay(edit cells: Map<(Int, Int), Cell>, layout: Layout, wire: Wire, track_row: Int) {
  source = layout.source_pin(wire.slot)
  target = layout.target_pin(wire.target)
  left = min(source.column, target.column)
  right = max(source.column, target.column)
  for column in left..=right {
    add(edit cells, (column, track_row), wire, :line(Arms {
      left: column > left,
      right: column < right,
    }))
  }

  for (pin, end) in [(source, Shape.outlet(source)), (target, Shape.arrowhead(target))] {
    border_row = layout.channel_top() + if pin.is_in_top_row { -1 } else { layout.channel_rows }
    top = min(border_row, track_row)
    bottom = max(border_row, track_row)
    for row in top..=bottom {
      add(
        edit cells,
        (pin.column, row),
        wire,
        if row == border_row { end } else { :line(Arms { up: row > top, down: row < bottom }) },
      )
    }
  }
}

// Wires of one bundle join. Where two bundles cross, the upright one passes over the other.
fn add(edit cells: Map<(Int, Int), Cell>, at: (Int, Int), wire: Wire, shape: Shape) {
  added = Cell { wire, shape }
  edit cell = cells.get_or_insert(at, added)
  if cell.wire.target != wire.target {
    if shape is :line(Arms { up: true, .. }) { cell = added }
    return
  }

  if wire.is_heavy or (not cell.wire.is_heavy and wire.style != Style {}) { cell.wire = wire }
  if cell.shape is :line(had) and shape is :line(more) {
    cell.shape = :line(Arms {
      up: had.up or more.up,
      down: had.down or more.down,
      left: had.left or more.left,
      right: had.right or more.right,
    })
  }
}

fn Cell.glyph(self) -> Str {
  (light, heavy) = match @shape {
    :outlet(pin) => if pin.is_in_top_row { ("┬", "┳") } else { ("┴", "┻") }
    :arrowhead(pin) => if pin.is_in_top_row { ("▲", "▲") } else { ("▼", "▼") }
    :line(arms) => line_glyphs(arms.up, arms.down, arms.left, arms.right)
  }

  if @wire.is_heavy { heavy } else { light }
}

// A pin has a column to itself, so an upright wire never runs on through its own bundle's row.
table line_glyphs(up: Bool, down: Bool, left: Bool, right: Bool) -> (Str, Str) {
  true  | true  | _     | _     => ("│", "┃")
  false | false | _     | _     => ("─", "━")
  true  | false | true  | true  => ("┴", "┻")
  true  | false | true  | false => ("╯", "┛")
  true  | false | false | _     => ("╰", "┗")
  false | true  | true  | true  => ("┬", "┳")
  false | true  | true  | false => ("╮", "┓")
  false | true  | false | _     => ("╭", "┏")
}
