// Draws the heap: a box for each root and each cell, and a wire for each pointer.
import extra/tui { Frame, Style }
import ./heap { Address, Root, Slot, all_slots, heap_size, is_young, label, root_count, young_size }
import ./layout { Bounds, Layout, box_rows }
import ./marking { is_remembered, remembered_links }
import ./picture { Picture, Tone }
import ./wires { Wire }
import ./words

const plain = Style {}
const faint = Style { dim: true }
const heading = Style { bold: true }
const marked = Style { color: :green }
const flagged = Style { color: :red, bold: true }
const remembered = Style { color: :magenta }

table focus_style(tone: Tone) -> Style {
  :selected => Style { color: :cyan, bold: true }
  :working  => Style { color: :yellow, bold: true }
  :freeing  => Style { color: :red, bold: true }
}

table Border | top: (Str, Str) | bottom: (Str, Str) | across: Str | side: Str {
  thin       | ("╭", "╮")      | ("╰", "╯")         | "─"         | "│"
  dashed     | ("╭", "╮")      | ("╰", "╯")         | "╌"         | "╎"
  heavy      | ("┏", "┓")      | ("┗", "┛")         | "━"         | "┃"
}

pub fn draw(edit frame: Frame, picture: Picture) {
  layout = Layout.new(frame.columns, frame.rows)
  for root in 0..root_count {
    draw_root(edit frame, layout.bounds(:root(root)), picture, root)
  }

  for address in 0..heap_size {
    draw_cell(edit frame, layout.bounds(:cell(address)), picture, address)
  }

  hidden = wires.draw(edit frame, layout, all_slots().filter_map(slot => wire(picture, slot)))
  draw_heading(edit frame, layout.bounds(:root(0)), "ROOTS")
  draw_heading(edit frame, layout.bounds(:cell(0)), "YOUNG SPACE")
  if hidden > 0 {
    frame.append(
      "  no room for {hidden.with_noun("arrow", "arrows")} in a window this short",
      faint,
    )
  }

  draw_heading(edit frame, layout.bounds(:cell(young_size)), "OLD SPACE")
  links = words.links(picture.heap, remembered_links(picture.heap))
  frame.append("  remembered: {if links.is_empty() { "none" } else { links }}", remembered)
}

fn wire(picture: Picture, slot: Slot) -> Wire? {
  target = try picture.heap.target(slot)
  is_heavy = picture.highlighted.has(slot)
  style = if is_heavy {
    focus_style(picture.tone)
  } else if picture.traced.has(slot) {
    marked
  } else if is_remembered(picture.heap, slot) {
    remembered
  } else {
    plain
  }

  Wire { slot, target, style, is_heavy, is_needed: picture.needs(slot) }
}

fn draw_heading(edit frame: Frame, first: Bounds, text: Str) {
  frame.put(first.left, first.row(-1), text, heading)
}

fn draw_root(edit frame: Frame, bounds: Bounds, picture: Picture, root: Root) {
  has_focus = picture.focus == :root(root)
  style = if has_focus { focus_style(picture.tone) } else { plain }
  draw_border(edit frame, bounds, if has_focus { :heavy } else { :thin }, style)
  frame.put(bounds.left + 1, bounds.row(1), "{root + 1}", Style { ..style, bold: true })
  draw_pointer(edit frame, bounds.left + 1, bounds.row(2), picture.heap.roots[root])
}

fn draw_cell(edit frame: Frame, bounds: Bounds, picture: Picture, address: Address) {
  cell = picture.heap.cells[address]
  is_marked = cell is some(object) and picture.marked.has(object.name)
  (border, style): (Border, Style) = if picture.focus == :cell(address) {
    (:heavy, focus_style(picture.tone))
  } else if cell is none {
    (:dashed, faint)
  } else {
    (:thin, if is_marked { marked } else { plain })
  }

  draw_border(edit frame, bounds, border, style)
  frame.put(bounds.left + 1, bounds.row(0), label(address), style)
  if is_marked {
    frame.put(bounds.left + bounds.width - 3, bounds.row(0), "✓", Style { ..marked, bold: true })
  }

  left = bounds.middle() - 3
  if picture.ghost is some(ghost) and ghost.address == address {
    frame.put(left, bounds.row(1), "{ghost.name} {ghost.fate}", focus_style(picture.tone))
  }

  object = cell else return
  if picture.flags.has(object.name) {
    frame.put(bounds.left + bounds.width - 5, bounds.row(0), "⚑", flagged)
  }

  frame.put(left, bounds.row(1), "{object.name}", Style { ..style, bold: true })
  age = if is_young(address) { "age {object.age}" } else { "  old" }
  frame.put(left + 2, bounds.row(1), age, faint)
  for field, pointer in object.fields {
    draw_pointer(edit frame, left + 5 * field, bounds.row(2), pointer)
  }
}

fn draw_pointer(edit frame: Frame, column: Int, row: Int, pointer: Address?) {
  match pointer {
    some(address) => frame.put(column, row, label(address), plain)
    none => frame.put(column, row, "··", faint)
  }
}

fn draw_border(edit frame: Frame, bounds: Bounds, border: Border, style: Style) {
  across = border.across.repeat(bounds.width - 2)
  bottom = bounds.top + box_rows - 1
  frame.put(bounds.left, bounds.top, "{border.top.0}{across}{border.top.1}", style)
  frame.put(bounds.left, bottom, "{border.bottom.0}{across}{border.bottom.1}", style)
  for row in bounds.top + 1..bottom {
    frame.put(bounds.left, row, border.side, style)
    frame.put(bounds.left + bounds.width - 1, row, border.side, style)
  }
}
