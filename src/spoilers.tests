// Nothing that's said before a puzzle is answered may depend on its answer. So these tests press
// the same keys in a puzzle and in its twin, which has the same question and objects but another
// answer, and expect the same words in the same styles. They know nothing of the wording.
import extra/tui { Run }
import ./app { App }
import ./helpers { objects_in, old_objects_in, survivors_in }
import ./player { Player }
import ./puzzles { Number, Puzzle, last_number }
import ./scenes { Scene }
import ./student { Moves }
import ./typing { type_ignoring_refusals }
import ./words { collection_key }

fn answer_to(puzzle: Puzzle) -> List<Text> {
  survivors = survivors_in(puzzle.heap, puzzle.kind is :minor)
  objects_in(puzzle.heap).filter(name => not survivors.has(name))
}

fn twin_of(puzzle: Puzzle) -> Puzzle {
  var twin = copy puzzle
  loop {
    twin = puzzles.numbered(twin.number % last_number + 1)
    if twin.kind == puzzle.kind
        and objects_in(twin.heap) == objects_in(puzzle.heap)
        and old_objects_in(twin.heap) == old_objects_in(puzzle.heap)
        and answer_to(twin) != answer_to(puzzle) {
      return twin
    }
  }
}

type Twin { number: Number, player: Player }

fn Twin.new(take app: App, number: Number) -> Twin {
  app.open_puzzle(number)
  Twin { number, player: Player.new(app) }
}

// Returns all that's then below the board, or all of the help, without the puzzle's number or the
// next one's.
fn Twin.told_after(edit self, key: Char) -> List<List<Run>> {
  @player.press("{key}")
  frame = @player.frame
  status = frame.text().lines().find_where(line => line.starts_with("── ")) else 0
  frame.runs()[status..].map(row => row.map(run => Run {
    ..run,
    text: run.text
      .replace("Puzzle {@number}.", "Puzzle N.")
      .replace("open puzzle {@number % last_number + 1}", "open puzzle N")
      .trim_end(),
  }))
}

// Whether a key would answer the puzzle or open another, after which twins may rightly differ.
fn parts_twins(app: App, key: Char) -> Bool {
  match (app.mode, key) {
    (:command, _) => app.unanswered() is some(puzzle)
      and app.present().prediction is not none
      and "{key}" == collection_key(puzzle.kind)
    (:puzzle_number(digits), '⏎') => digits.to_int() != 0
    else => false
  }
}

fn check_twins(app: App, puzzle: Puzzle, typed: Str) {
  var one = Twin.new(app, puzzle.number), other = Twin.new(app, twin_of(puzzle).number)
  for key in "⎋{typed}".chars {
    if parts_twins(one.player.app(), key) { continue }
    expect one.told_after(key) == other.told_after(key)
    expect one.player.app().cursor == other.player.app().cursor
    expect one.player.app().score == app.score and other.player.app().score == app.score
  }
}

// Each of these is refused in an unanswered puzzle, or does nothing.
const in_vain = "wnlxmf r⏎Z5"

test "a puzzle and its twin say the same of each object and root, and of the right answer" {
  set_time_limit(120s)
  puzzle = puzzles.numbered(each(1..=50))
  var typed = "1wdlx2wdlx3wdlx4wdlx→→→→→→wdlx"
  for name in objects_in(puzzle.heap) { typed.add("{name}{in_vain}d{in_vain}daa") }

  // One of these two predictions is right for the puzzle, and wrong for its twin.
  for prediction in ["a", answer_to(puzzle).map(name => "{name}d").join("")] {
    typed.add("{prediction}{in_vain}b ?⎋p0⏎⎋s1b")
  }

  check_twins(App.new(:neighbors), puzzle, "{in_vain}{typed}")
}

type Choices = List<u8> where it.size <= 100

// The moves that come first never get as far as these.
type Unseen = Number where 100 <= it <= 9000

test "whatever came before and whatever is pressed, a puzzle and its twin say the same" (
  scene: Scene,
  moves: Moves,
  number: Unseen,
  choices: Choices,
) {
  var app = App.new(scene)
  for move in moves { type_ignoring_refusals(edit app, move.keys(app.heap())) }
  app.finish_collection()
  offered = "{in_vain}ddddwwaabb ?sp⎋⎋←→↑↓01234ABCDEFGHIJ".char_list()
  typed = choices.map(choice => "{offered[choice % offered.size]}").join("")
  check_twins(app, puzzles.numbered(number), typed)
}
