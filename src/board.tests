import ./helpers { Recipe }
import ./picture { around }
import ./reader { read_board }
import ./sketch { sketch }

fn drawn(picture: Picture, size: (Int, Int)) -> Frame {
  var frame = Frame.new(size)
  draw(edit frame, picture)
  frame
}

// Checks every box and wire, and returns how many pointers have no wire.
fn check_board(picture: Picture, size: (Int, Int)) -> Int {
  board = read_board(drawn(picture, size))
  board.expect_to_show(picture.heap)
  expect board.heavy_slots() == Set.of(picture.highlighted)
  board.missing()
}

type Columns = Int where 80 <= it <= 200
type Rows = Int where 13 <= it <= 40

test "every box shows what it holds, and every arrow ends at its pointer's target alone" (
  recipe: Recipe,
  focus: Address,
  columns: Columns,
  rows: Rows,
) {
  _ = check_board(around(recipe.heap(), :cell(focus)), (columns, rows))
}

test "a crowded heap says how many arrows are left out, and a tall terminal shows them all" {
  heap = sketch(
    [0; 6],
    8,
    "1>N 2>M 3>L 4>K A>N A>M B>L B>K C>J C>I D>H D>G E>G E>H F>I F>J G>F G>E H>D H>C I>B I>A J>A J>B K>C K>D L>E L>F M>A M>G N>B N>H",
  )
  picture = around(heap, :cell(each(0..heap_size)))
  expect check_board(picture, (80, 17)) > 0
  expect check_board(picture, (80, 24)) == 0
}

test "the remembered links are listed" {
  text = drawn(Picture { heap: sketch([0], 2, "B>A B>C C>A A>B") }, (80, 17)).text()
  expect text.contains("OLD SPACE  remembered: B→A C→A")
}

test "the longest list of remembered links fits the narrowest screen" {
  heap = sketch([0, 0], 8, "CDEFGHIJ".char_list().map(name => "{name}>A {name}>B").join(" "))
  expect drawn(Picture { heap }, (80, 17)).text().contains("I→A,B J→A,B")
}

test "only the remembered links are magenta" (recipe: Recipe) {
  heap = recipe.heap()
  for pointer in read_board(drawn(Picture { heap }, (80, 40))).pointers {
    is_old_to_young =
      pointer.slot is :field(holder, _) and holder >= 6 and pointer.address.starts_with("y")
    expect pointer.color == if is_old_to_young { :magenta } else { :usual }
  }
}
