// These tests run the real main on a fake terminal. Time is simulated, so waiting takes no time.
import sockets { FakeSignals }
import system { FakeEnv, FakeLog, FakeStdin, FakeStdout }
import unix { FakeTerminal }
import extra/tui
import ./student { right_for_7 }
import ./typing { terminal_bytes }

with Env = FakeEnv.new(),
  Log = FakeLog.new(),
  Signals = FakeSignals.new(),
  Stdin = FakeStdin { input: [], stays_open: true },
  Stdout, Console = FakeStdout.new(),
  Terminal = FakeTerminal.new()

test "q quits, and the terminal is put back" {
  // If the q were lost, the program would rightly keep running.
  run_as_written()
  Stdin.after(1s, "n")
  Stdin.after(2s, "q")
  expect main() == 0 and Terminal.mode is :normal
  expect Stdout.out.contains("YOUNG SPACE")
}

test "Ctrl-C quits, even from the help, and isn't a success" {
  run_as_written()
  Stdin.after(1s, each("\x03", "?\x03"))
  expect main() == 130
}

test "the terminal is put back after SIGTERM" {
  run_as_written()  // If the signal were lost, the program would rightly keep running.
  Signals.after(1s, :term)
  _ = main()
  expect Terminal.mode is :normal and Signals.exit_signal == :term
}

// Runs the program, and returns what it prints after it has left the alternate screen.
fn left_after(typed: Str) -> Text {
  run_as_written()
  Stdin.after(1s, terminal_bytes(typed))
  _ = main()
  output = Stdout.out.utf8_lossy()
  output.cut_text("\x1b[?1049l").1 else panic("it didn't leave the alternate screen")
}

test "quitting leaves no line if no puzzle was answered" {
  expect left_after(each("q", "p⏎p41⏎bp⏎q", "p7⏎nlxmfams1BdDdm⏎q", "p7⏎a\x03")) == ""
}

test "quitting leaves the score, which stepping back doesn't change" {
  expect left_after("p7⏎{right_for_7}⏎rbbbbbb {each("q", "\x03", "sq", "p1q")}")
    == "Puzzles: 1 of 1 right.\n"
}

test "the line counts an answer whose collection is still running" {
  expect left_after("p12⏎am⏎p3⏎BdDdm⏎p7⏎af{each("\x03", "q", "?\x03")}")
    == "Puzzles: 1 of 3 right. Missed: 7, 12.\n"
}

test "answering a to each of the first ten scores 2" {
  typed = "mmmmmmfmff".char_list().map(key => "p⏎a{key}⏎").join("")
  expect left_after("{typed}q") == "Puzzles: 2 of 10 right. Missed: 1, 2, 3, 4, 5, 7, 9, 10.\n"
}

test "a signal leaves no line" {
  Signals.after(2s, :term)
  expect left_after("p7⏎af⏎") == ""
}

// Runs the program on bursts of keys that come a second apart, and returns its last screen. It
// mustn't have quit by then.
fn screen_after(bursts: [Str]) -> Text {
  run_as_written()
  start = Stdout.out.size
  for at, burst in bursts { Stdin.after(1s * (at + 1), terminal_bytes(burst)) }
  Stdin.after(1s * (bursts.size + 2), "\x03")
  expect main() == 130 and Stdin.scheduled.is_empty()
  var pane = tui.Pane.new(80, 24, 0)
  _ = pane.push(Stdout.out[start..].cut_bytes("\x1b[?1049l").0)
  pane.frame(0).text()
}

fn alt(key: Str) -> Text { "⎋{key}" }

test "Alt and a key only closes the help" {
  expect screen_after(["Bd?", alt(each("q", "n", "f", "⌫"))]) == screen_after(["Bd"])
}

test "Alt-q leaves a link waiting" {
  expect screen_after(["1l", alt("q"), "e"]).contains("Root 1 now points to E instead of A.")
}

test "Alt-m doesn't answer a puzzle, from the help or outside it" {
  expect screen_after(["p3⏎a?", alt("m"), alt("m")]) == screen_after(["p3⏎a"])
}

test "Alt-m leaves no score" { expect left_after("p3⏎a?{alt("m")}{alt("m")}q") == "" }

test "Alt-n brings the explanation back after w, and makes no object" {
  expect screen_after(["Cw", alt("n")]) == screen_after(["C"])
  expect screen_after(["Cw", alt("n"), "wn"]) == screen_after(["n"])
  expect screen_after(["Cw", alt("n"), "wn"]).contains("F is born at y6")
}

// The bytes of every key with Alt, apart from Esc, which is read as Esc twice. Terminals have two
// ways to add Alt to a key such as an arrow.
fn keys_with_alt() -> List<Text> {
  ascii = List.filled_by(128, code => "{Char(u8(code))}").filter(key => key != "\x1b")
  (ascii + ["é", "↑", "→", "\x1bOB", "\x1b[3~"]).map(key => alt(key))
    + ["\x1b[1;3B", "\x1b[1;3D", "\x1b[1;7C", "\x1b[3;3~"]
}

test "every key with Alt closes the help or clears the answer to w, and does nothing else" {
  (before, opening) = each(("BdDdb", "?"), ("p3⏎a", "?"), ("m ", "?"), ("BdDdb", "w"))
  expected = screen_after([before])
  for key in keys_with_alt() { expect screen_after([before + opening, key]) == expected }
}

test "anywhere else, every key with Alt does nothing" {
  before = each("BdDdb", "p3⏎a", "m ", "1l↓", "Ax", "s", "p1", "Q")
  expected = screen_after([before])
  for key in keys_with_alt() { expect screen_after([before, key]) == expected }
}

test "no key with Alt quits while the terminal is too small" {
  Terminal.columns = 79
  expect screen_after(keys_with_alt()).contains("at least 80×24")
}

test "Esc on its own takes back a question, and the next key is a command" {
  expect screen_after([each("1l", "Ax", "s", "p1", "?", "Cw"), "⎋", "n"]) == screen_after(["n"])
}

test "keypad 5 with Num Lock off closes the help, and clears the answer to w" {
  expect screen_after([each("C?", "Cw"), "\x1b[E"]) == screen_after(["C"])
}

// The sequences that a terminal might send for a key, whether or not the library has a name for it.
fn key_sequences() -> List<Text> {
  letters = "ABCDEFGHIJKLMNOPQRSTUVWXYZabcdefghijklmnopqrstuvwxyz".char_list()

  // Esc [ I and Esc [ O report the window's focus, and Esc [ M begins a report of the mouse.
  letters.filter(last => last is not 'I' | 'O' | 'M').map(last => "\x1b[{last}")
    + letters.flat_map(last => ["\x1bO{last}", "\x1b[1;5{last}"])
    + List.filled_by(40, number => "\x1b[{number}~")
}

test "any key's sequence closes the help, and does nothing else" {
  before = each("BdDdb", "m ")
  expected = screen_after([before])
  for key in key_sequences() { expect screen_after(["{before}?", key]) == expected }
}

test "any key's sequence clears the answer to w" {
  for key in key_sequences() { expect screen_after(["Cw", key]) == screen_after(["C", key]) }
}

test "anywhere else, a key that has no name does nothing" {
  before = each("BdDdb", "p3⏎a", "m ", "1l↓", "Ax", "s", "p1", "Q")
  expect screen_after([before, "\x1b[E", "\x1bOE", "\x1b[1;3E"]) == screen_after([before])
}

test "it says so if there's no terminal" {
  Terminal.attached = false
  expect main() == 1 and Log.lines.any(line => line.contains("can't use the terminal"))
}
