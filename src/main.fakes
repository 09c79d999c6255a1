// A fake terminal for the real main, which a test file gets by `with main`. Time is simulated, so
// waiting takes no time.
import sockets { FakeSignals }
import system { FakeEnv, FakeLog, FakeStdin, FakeStdout }
import unix { FakeTerminal }
import extra/tui
import ./typing { terminal_bytes }

with Env = FakeEnv.new(),
  Log = FakeLog.new(),
  Signals = FakeSignals.new(),
  Stdin = FakeStdin { input: [], stays_open: true },
  Stdout, Console = FakeStdout.new(),
  Terminal = FakeTerminal.new()

// Runs the program on bursts of keys that come a second apart, and returns its last screen. It
// mustn't have quit by then.
pub fn terminal_after(bursts: [Str]) -> Text {
  run_as_written()
  start = Stdout.out.size
  for at, burst in bursts { Stdin.after(1s * (at + 1), terminal_bytes(burst)) }
  Stdin.after(1s * (bursts.size + 2), "\x03")
  expect main() == 130 and Stdin.scheduled.is_empty()
  var pane = tui.Pane.new(80, 24, 0)
  _ = pane.push(Stdout.out[start..].cut_bytes("\x1b[?1049l").0)
  pane.frame(0).text()
}

// Runs the program, and returns what it prints after it has left the alternate screen.
pub fn left_after(typed: Str) -> Text {
  run_as_written()
  Stdin.after(1s, terminal_bytes(typed))
  _ = main()
  output = Stdout.out.utf8_lossy()
  output.cut_text("\x1b[?1049l").1 else panic("it didn't leave the alternate screen")
}

pub fn alt(key: Str) -> Text { "⎋{key}" }

// The bytes of every key with Alt, apart from Esc, which is read as Esc twice. Terminals have two
// ways to add Alt to a key such as an arrow.
pub fn keys_with_alt() -> List<Text> {
  ascii = List.filled_by(128, code => "{Char(u8(code))}").filter(key => key != "\x1b")
  (ascii + ["é", "↑", "→", "\x1bOB", "\x1b[3~"]).map(key => alt(key))
    + ["\x1b[1;3B", "\x1b[1;3D", "\x1b[1;7C", "\x1b[3;3~"]
}

// The sequences that a terminal might send for a key, whether or not the library has a name for it.
pub fn key_sequences() -> List<Text> {
  letters = "ABCDEFGHIJKLMNOPQRSTUVWXYZabcdefghijklmnopqrstuvwxyz".char_list()

  // Esc [ I and Esc [ O report the window's focus, and Esc [ M begins a report of the mouse.
  letters.filter(last => last is not 'I' | 'O' | 'M').map(last => "\x1b[{last}")
    + letters.flat_map(last => ["\x1bO{last}", "\x1b[1;5{last}"])
    + List.filled_by(40, number => "\x1b[{number}~")
}
