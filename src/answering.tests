// Opening a puzzle, answering it, and the score. puzzles.tests checks the puzzles themselves, and
// spoilers.tests that nothing gives an answer away.
import ./main { alt, left_after, terminal_after }
import ./player { Player, said_after, screen_after }
import ./puzzles
import ./student { right_answer, right_for_7 }
import ./typing { after, refusal, type_key }
import ./view { act, check_screen }

with main

fn number_after(typed: Str) -> Int? { Int(try after(typed).present().puzzle?.number) }

fn score_after(typed: Str) -> Text {
  rest = said_after(typed).cut_text("Score: ").1 else return "none"
  rest.cut('.').0
}

test "p asks for a number, and says what Enter would open" {
  expect screen_after("s8").contains("p puzzle") and not screen_after("s8m").contains("p puzzle")
  expect said_after("p12") == "Open which puzzle, from 1 to 9999? 12_"
  expect screen_after("p41⏎p").contains("Enter open puzzle 42")
  expect screen_after("p12{each("⌫", "\x08")}") == screen_after("p1")
}

test "a puzzle is opened by its number, of which a fifth digit is ignored" {
  expect after("p41⏎").heap() == puzzles.numbered(41).heap
  expect number_after(each("p123456⌫⏎", "p0123⏎", "p⌫9⌫1n2 ↓3⏎")) == 123
}

test "Enter alone opens the puzzle after the last one opened, whatever was stepped back over" {
  expect number_after(each("p⏎", "p5⌫⏎", "p5⎋p⏎", "p9999⏎p⏎")) == 1
  expect number_after("p41⏎{each("", "b", "s2", "bp7⎋")}p⏎") == 42
  expect number_after("p41⏎p7⏎bp⏎") == 8
}

test "puzzle 0 is refused, and the number can then be corrected or taken back" {
  expect refusal("p{each("0", "0000", "00001")}", '⏎').starts_with("There's no puzzle 0.")
  expect number_after("p0⌫5⏎") == 5 and after("p123⏎p0⎋") == after("p123⏎")
}

test "a puzzle opens as a scene does" {
  before = "s1{each("Bd", "Ba", "Cm⏎", "Bdm⏎r")}"
  app = after("{before}p7⏎")
  expect app.present().prediction is none and app.cursor == :root(0) and app.mode is :command
  expect after("{before}p7⏎b").present() == after(before).present() and not app.has_future()
}

test "q quits while a puzzle's number is being typed" {
  var app = after("p4")
  expect type_key(edit app, 'q') == :quit
}

test "every puzzle opens with all of its arrows, and with the same words as any other of its kind" {
  set_time_limit(120s)
  var player = Player.new()
  thousands = each(0..10)
  for number in max(1000 * thousands, 1)..1000 * (thousands + 1) {
    player.press("bp{number}⏎")
    text = player.text()
    (kind, key) = if puzzles.numbered(number).kind is :minor {
      ("minor", "m")
    } else {
      ("full", "f")
    }

    expect player.said()
      == "Puzzle {number}. Score: 0 of 0 right. What will a {kind} collection free? Flag each object that you expect to die with d, or press a if you expect all to survive. Then press {key} to answer. Only your first answer counts."
    expect not text.contains("no room for") and not text.contains("…")
  }
}

test "a puzzle's number and question are shown, until a scene opens" {
  expect said_after("p7⏎{each("", "a", "Bd", "s1b")}")
    .starts_with("Puzzle 7. Score: 0 of 0 right. What will a full collection free?")
  expect said_after("p3⏎")
    .starts_with("Puzzle 3. Score: 0 of 0 right. What will a minor collection free?")
  expect not screen_after("p7⏎{each("s1", "b")}").contains("Puzzle")
}

test "the question gives way to a note that it's answered, wherever the puzzle is in the history" {
  said = said_after("p7⏎p7⏎af{each("", "⏎", "⏎nm", "r", "rb", "rbb", "⏎p7⏎")}")
  expect said.starts_with("Puzzle 7. Score: ")
    and said.contains(" right. You've answered this one.")
  expect not said.contains("What will") and not said.contains("to answer")
}

test "until a puzzle is answered, the only collection that's suggested is the one it asks about" {
  expect said_after("p7⏎").contains("Then press f to answer.")
  expect said_after("p3⏎Bd").contains("then press m to find out.")
  expect said_after("p7⏎a").contains("Press f to find out")
  expect screen_after("p7⏎").contains("select  d flag to die  f answer with a full GC  p puzzle")
  expect screen_after("p7⏎af⏎").contains("x cut  d flag to die  m minor  f full GC  p puzzle")
}

test "until a puzzle is answered, edits and other collections are refused, each with its reason" {
  expect refusal("p7⏎{each("", "a", "4", "A", "Bd")}", each('n', 'l', 'x'))
    == "A puzzle's heap can't be edited until you've answered it."
  expect refusal("p7⏎{each("", "a")}", 'm')
    == "This puzzle asks about a full collection, f. Answer that first."
  expect refusal("p3⏎a", 'f') == "This puzzle asks about a minor collection, m. Answer that first."
  expect refusal(each("p7⏎", "p7⏎aa", "p7⏎BdBd", "p7⏎ab", "s1ap7⏎"), 'f')
    .starts_with("Predict first")
  expect refusal("p7⏎", ' ').ends_with("predict with d or a, and then press f.")
}

test "changing a prediction, stepping and leaving a puzzle cost nothing" {
  expect after("p7⏎aBdbb  p8⏎as1BdDdm⏎").score.answers.is_empty()
  expect after("p7⏎aBdp8⏎s1m⏎p7⏎{right_for_7}").score.answers == Map.of_pairs([(7, true)])
}

test "starting the collection is the answer, and only the first counts" {
  again = each("r", "⏎p7⏎", "bbbbbbbp7⏎")
  expect after("p7⏎af{each("", "⏎", "rbp7⏎{right_for_7}")}").score.answers
    == Map.of_pairs([(7, false)])
  expect after("p7⏎{right_for_7}{again}af").score.answers == Map.of_pairs([(7, true)])
}

test "an answered puzzle's heap is an ordinary one, wherever it is in the history" {
  app = after("p7⏎p7⏎af{each("rbb", "r", "⏎p7⏎")}4x⏎n1lam⏎")
  expect app.heap().roots[3] is none and app.score.answers == Map.of_pairs([(7, false)])
}

test "Alt-m doesn't answer a puzzle, from the help or outside it" {
  expect terminal_after(["p3⏎a?", alt("m"), alt("m")]) == terminal_after(["p3⏎a"])
}

test "Alt-m leaves no score" { expect left_after("p3⏎a?{alt("m")}{alt("m")}q") == "" }

test "a puzzle that was opened twice is answered in both places" {
  typed = "p7⏎p7⏎{right_for_7}⏎rbbbbbb"
  expect said_after(typed).contains("You've answered")
    and screen_after("{typed}b").contains("A survivor and its neighbor")
  expect said_after("{typed}4x⏎").contains("The link from root 4 to A is cut.")
  expect score_after("{typed}4x⏎{each("m", "f", "af")}⏎") == "1 of 1 right"
}

test "the score doesn't change until the answer's summary, and then stays changed" {
  var typed = "p7⏎{right_for_7}"
  while not screen_after(typed).contains("[done]") {
    expect score_after(typed) == "0 of 0 right"
    typed.add(" ")
  }

  for later in ["", "b", "r", "r ", "rbbbbbb ", "nm", "p8⏎"] {
    expect score_after(typed + later) == "1 of 1 right"
  }

  expect score_after("{typed}rbbbbbb") == "none"
}

test "leaving an answer's collection by any way changes the score, and trying again doesn't" {
  expect score_after("p7⏎af{each("b", " bb", " r", "⏎", "b ")}") == "0 of 1 right"
  expect score_after("p7⏎af{each(" b", "n", "p8", "?r")}") == "0 of 0 right"
  said = said_after("p7⏎af r{right_for_7}⏎")
  expect said.contains("0 of 1 right") and said.ends_with("Your prediction was exactly right.")
}

test "any puzzle is shown truly at each step, and a right answer is scored" (
  number: puzzles.Number,
) {
  var player = Player.new()
  player.press("p{number}⏎")
  check_screen(player)
  for action in right_answer(player.app().heap(), puzzles.numbered(number).kind) {
    expect player.app().unanswered() is not none and not player.text().contains("no room for")
    act(edit player, action)
  }

  while player.app().is_collecting() { act(edit player, :forward) }
  said = player.said()
  expect said.contains("1 of 1 right") and said.ends_with("Your prediction was exactly right.")
}

test "quitting leaves no line if no puzzle was answered" {
  expect left_after(each("q", "p⏎p41⏎bp⏎q", "p7⏎nlxmfams1BdDdm⏎q", "p7⏎a\x03")) == ""
}

test "quitting leaves the score, which stepping back doesn't change" {
  expect left_after("p7⏎{right_for_7}⏎rbbbbbb {each("q", "\x03", "sq", "p1q")}")
    == "Puzzles: 1 of 1 right.\n"
}

test "the line counts an answer whose collection is still running" {
  expect left_after("p12⏎am⏎p3⏎BdDdm⏎p7⏎af{each("\x03", "q", "?\x03")}")
    == "Puzzles: 1 of 3 right. Missed: 7, 12.\n"
}

test "answering a to each of the first ten scores 2" {
  typed = "mmmmmmfmff".char_list().map(key => "p⏎a{key}⏎").join("")
  expect left_after("{typed}q") == "Puzzles: 2 of 10 right. Missed: 1, 2, 3, 4, 5, 7, 9, 10.\n"
}

test "a signal leaves no line" {
  Signals.after(2s, :term)
  expect left_after("p7⏎af⏎") == ""
}

test "an answered puzzle that's opened again can be collected with no prediction, and isn't scored" {
  reopened = "p7⏎afrp7⏎"
  expect said_after(reopened)
    .ends_with("Edit and collect this heap as you like. Predictions are judged, but not scored.")
  expect said_after("{reopened}f⏎")
    .ends_with("The full collection freed C, D, E, G and H, and promoted A and B.")
  expect left_after("{reopened}f⏎q") == "Puzzles: 0 of 1 right. Missed: 7.\n"
}
