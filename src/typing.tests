// How the tests write keys, and press them in an App that has no screen.
//
// Keys are written as text. Each character stands for itself, apart from the symbols in `NamedKey`.
// Every helper that takes only keys starts from the first scene, as the program does, so a test's
// keys can be tried by hand. `s8` opens the empty heap.
import extra/tui { Key }
import ./app { App }
import ./keys { Next, press }

table NamedKey | symbol: Char | key: Key   | bytes: Str {
  enter        | '⏎'          | :enter     | "\r"
  escape       | '⎋'          | :escape    | "\x1b"
  left         | '←'          | :left      | "\x1b[D"
  right        | '→'          | :right     | "\x1b[C"
  up           | '↑'          | :up        | "\x1b[A"
  down         | '↓'          | :down      | "\x1b[B"
  backspace    | '⌫'          | :backspace | "\x7f"
}

fn named_by(symbol: Char) -> NamedKey? { try NamedKey.all.first_where(key => key.symbol == symbol) }

// What a terminal sends for these keys.
pub fn terminal_bytes(typed: Str) -> Text {
  typed.char_list()
    .map(symbol => if named_by(symbol) is some(named) { "{named.bytes}" } else { "{symbol}" })
    .join("")
}

// Fails with a Refusal if the key is refused.
pub fn type_key(edit app: App, symbol: Char) -> Next {
  press(edit app, named_by(symbol)?.key else :char(symbol))
}

// Fails at the first key that's refused.
pub fn type_into(edit app: App, typed: Str) {
  for symbol in typed.chars { _ = type_key(edit app, symbol) }
}

pub fn type_ignoring_refusals(edit app: App, typed: Str) {
  for symbol in typed.chars {
    _ = type_key(edit app, symbol) catch _ {}
  }
}

pub fn after(typed: Str) -> App {
  var app = App.new(:neighbors)
  type_into(edit app, typed)
  app
}

// Returns why the last key is refused, and checks that it changes nothing.
pub fn refusal(typed: Str, last: Char) -> Text {
  before = after(typed)
  var app = copy before
  _ = type_key(edit app, last) catch refused {
    expect app == before and refused.reason.char_count() < 80
    return refused.reason
  }

  "it wasn't refused"
}
