// These tests read the picture as a student would, by following each wire with a finger.
import ./helpers { Recipe }
import ./picture { around }
import ./sketch { sketch }

type Grid = List<List<Char>>

fn drawn(picture: Picture, size: (Int, Int)) -> Frame {
  var frame = Frame.new(size)
  draw(edit frame, picture)
  frame
}

fn glyph_at(grid: Grid, column: Int, row: Int) -> Char { grid.get(row)?.get(column) else ' ' }

// The directions in which a glyph's line leaves its cell, as (columns, rows).
fn arms(glyph: Char) -> List<(Int, Int)> {
  var found = List<(Int, Int)>()
  if "│┃┴┻╯┛╰┗".contains("{glyph}") { found.push((0, -1)) }
  if "│┃┬┳╮┓╭┏".contains("{glyph}") { found.push((0, 1)) }
  if "─━┴┻┬┳╯┛╮┓".contains("{glyph}") { found.push((-1, 0)) }
  if "─━┴┻┬┳╰┗╭┏".contains("{glyph}") { found.push((1, 0)) }
  found
}

// Follows a wire down every branch, and returns the label of each box that it has an arrowhead on.
// Returns none if no wire leaves this slot.
fn arrow_ends(frame: Frame, slot: Slot) -> List<Text>? {
  grid: Grid = frame.text().lines().map(line => line.char_list())
  layout = Layout.new(frame.columns, frame.rows)
  (top, bottom) = (layout.channel_top() - 1, layout.channel_top() + layout.channel_rows)
  pin = layout.source_pin(slot)
  start = if pin.is_in_top_row { top } else { bottom }
  if glyph_at(grid, pin.column, start) is not '┬' | '┳' | '┴' | '┻' { return none }

  var ends = List<Text>()
  var fingers: List<(Int, Int, (Int, Int))> = [
    (pin.column, start, (0, if pin.is_in_top_row { 1 } else { -1 })),
  ]
  while fingers.pop() is some((last_column, last_row, (across, down))) {
    (column, row) = (last_column + across, last_row + down)
    glyph = glyph_at(grid, column, row)
    expect glyph != ' '
    if glyph is '▲' | '▼' {
      ends.push(label_near(grid, column, row - if glyph == '▲' { 3 } else { -3 }))
    } else if row == top or row == bottom {
      expect glyph is '┬' | '┳' | '┴' | '┻'
    } else if arms(glyph).has((-across, -down)) {
      for arm in arms(glyph).filter(arm => arm != (-across, -down)) {
        fingers.push((column, row, arm))
      }
    } else {
      expect glyph is '│' | '┃' | '─' | '━'  // It passes under another wire.
      fingers.push((column, row, (across, down)))
    }
  }

  ends
}

fn label_near(grid: Grid, column: Int, row: Int) -> Text {
  at = grid[row][..column].find_last_where(glyph => glyph is 'y' | 'o') else panic("no label")
  "{grid[row][at]}{grid[row][at + 1]}"
}

// Checks every wire, and returns how many pointers have none.
fn check_wires(picture: Picture, size: (Int, Int)) -> Int {
  frame = drawn(picture, size)
  var missing = 0
  for slot in all_slots() {
    match (picture.heap.target(slot), arrow_ends(frame, slot)) {
      (some(target), some(ends)) => expect ends == [label(target)]
      (some(_), none) => {
        expect not picture.highlighted.has(slot)
        missing += 1
      }
      (none, ends) => expect ends is none
    }
  }

  expect frame.text()
    .contains(if missing > 0 { "no room for {missing} arrow" } else { "YOUNG SPACE\n" })
  missing
}

type Columns = Int where 80 <= it <= 200
type Rows = Int where 16 <= it <= 40

test "every arrow ends at its pointer's target, and at nothing else" (
  recipe: Recipe,
  focus: Address,
  columns: Columns,
  rows: Rows,
) {
  _ = check_wires(around(recipe.heap(), :cell(focus)), (columns, rows))
}

test "a crowded heap says how many arrows are left out, and a tall terminal shows them all" {
  heap = sketch(
    [0; 6],
    8,
    "1>N 2>M 3>L 4>K A>N A>M B>L B>K C>J C>I D>H D>G E>G E>H F>I F>J G>F G>E H>D H>C I>B I>A J>A J>B K>C K>D L>E L>F M>A M>G N>B N>H",
  )
  picture = around(heap, :cell(each(0..heap_size)))
  expect check_wires(picture, (80, 17)) > 0
  expect check_wires(picture, (80, 24)) == 0
}

test "the remembered links are listed" {
  text = drawn(Picture { heap: sketch([0], 2, "B>A B>C C>A A>B") }, (80, 17)).text()
  expect text.contains("OLD SPACE  remembered: B→A C→A")
}

test "the longest list of remembered links fits the narrowest screen" {
  heap = sketch([0, 0], 8, "CDEFGHIJ".char_list().map(name => "{name}>A {name}>B").join(" "))
  expect drawn(Picture { heap }, (80, 17)).text().contains("I→A,B J→A,B")
}
