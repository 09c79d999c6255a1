// Draws the heap: a box for each root and each cell, and a wire for each pointer.
import extra/tui { Frame, Style }
import ./cursor { Place }
import ./heap {
  Address, Heap, Object, Root, Slot, all_slots, heap_size, is_young, label, root_count, young_size,
}
import ./layout { Bounds, Layout, box_rows }
import ./marking { is_remembered, remembered_links }
import ./wires { Wire }
import ./words

// The heap, and all that's shown on top of it.
pub data Picture { heap: Heap, focus: Place? = none, highlighted: List<Slot> = [] }

const plain = Style {}
const faint = Style { dim: true }
const heading = Style { bold: true }
const focused = Style { color: :cyan, bold: true }
const remembered = Style { color: :magenta }

table Border | top: (Str, Str) | bottom: (Str, Str) | across: Str | side: Str {
  thin       | ("╭", "╮")      | ("╰", "╯")         | "─"         | "│"
  dashed     | ("╭", "╮")      | ("╰", "╯")         | "╌"         | "╎"
  heavy      | ("┏", "┓")      | ("┗", "┛")         | "━"         | "┃"
}

pub fn draw(edit frame: Frame, picture: Picture) {
  layout = Layout.new(frame.columns, frame.rows)
  draw_heading(edit frame, layout.bounds(:root(0)), "ROOTS")
  draw_heading(edit frame, layout.bounds(:cell(0)), "YOUNG SPACE")
  draw_heading(edit frame, layout.bounds(:cell(young_size)), "OLD SPACE")
  links = words.links(picture.heap, remembered_links(picture.heap))
  frame.append("  remembered: {if links.is_empty() { "none" } else { links }}", remembered)
  for root in 0..root_count {
    draw_root(edit frame, layout.bounds(:root(root)), picture, root)
  }

  for address in 0..heap_size {
    draw_cell(edit frame, layout.bounds(:cell(address)), picture, address)
  }

  hidden = wires.draw(edit frame, layout, all_slots().filter_map(slot => wire(picture, slot)))
  if hidden > 0 {
    note = "no room for {hidden.with_noun("arrow", "arrows")}: select to see them"
    first = layout.bounds(:cell(0))
    frame.put(first.left + 12, first.row(-1), note, faint)
  }
}

fn wire(picture: Picture, slot: Slot) -> Wire? {
  target = try picture.heap.target(slot)
  is_heavy = picture.highlighted.has(slot)
  style = if is_heavy {
    focused
  } else if is_remembered(picture.heap, slot) {
    remembered
  } else {
    plain
  }

  Wire { slot, target, style, is_heavy }
}

fn draw_heading(edit frame: Frame, first: Bounds, text: Str) {
  frame.put(first.left, first.row(-1), text, heading)
}

fn draw_root(edit frame: Frame, bounds: Bounds, picture: Picture, root: Root) {
  has_focus = picture.focus == :root(root)
  style = if has_focus { focused } else { plain }
  draw_border(edit frame, bounds, if has_focus { :heavy } else { :thin }, style)
  frame.put(bounds.left + 1, bounds.row(1), "{root + 1}", Style { ..style, bold: true })
  draw_pointer(edit frame, bounds.left + 1, bounds.row(2), picture.heap.roots[root])
}

fn draw_cell(edit frame: Frame, bounds: Bounds, picture: Picture, address: Address) {
  cell = picture.heap.cells[address]
  (border, style): (Border, Style) = if picture.focus == :cell(address) {
    (:heavy, focused)
  } else if cell is none {
    (:dashed, faint)
  } else {
    (:thin, plain)
  }

  draw_border(edit frame, bounds, border, style)
  frame.put(bounds.left + 1, bounds.row(0), label(address), style)
  object = cell else return
  left = bounds.middle() - 3
  frame.put(left, bounds.row(1), "{object.name}", Style { ..style, bold: true })
  frame.put(
    left + 2,
    bounds.row(1),
    if is_young(address) { "age {object.age}" } else { "  old" },
    faint,
  )
  for field, pointer in object.fields {
    draw_pointer(edit frame, left + 5 * field, bounds.row(2), pointer)
  }
}

fn draw_pointer(edit frame: Frame, column: Int, row: Int, pointer: Address?) {
  match pointer {
    some(address) => frame.put(column, row, label(address), plain)
    none => frame.put(column, row, "··", faint)
  }
}

fn draw_border(edit frame: Frame, bounds: Bounds, border: Border, style: Style) {
  across = border.across.repeat(bounds.width - 2)
  bottom = bounds.top + box_rows - 1
  frame.put(bounds.left, bounds.top, "{border.top.0}{across}{border.top.1}", style)
  frame.put(bounds.left, bottom, "{border.bottom.0}{across}{border.bottom.1}", style)
  for row in bounds.top + 1..bottom {
    frame.put(bounds.left, row, border.side, style)
    frame.put(bounds.left + bounds.width - 1, row, border.side, style)
  }
}
