// Presses keys on a screen that has no terminal. typing.tests says how keys are written.
import extra/term_ui as ui
import extra/tui { Frame, Key, Mods }
import ./app { App }
import ./screen { Screen }
import ./typing { terminal_bytes }
import ./view

// `frame` is drawn again after each call that changes anything.
pub type Player { pub readonly screen: Screen, pub readonly frame: Frame, session: ui.Session }

pub fn Player.new(app: App = App.new(:neighbors), size: (Int, Int) = (80, 24)) -> Player {
  var player = Player {
    screen: Screen { app },
    frame: Frame.new(size),
    session: ui.Session.new(size),
  }

  player.render()
  player
}

fn Player.render(edit self) {
  edit screen = @screen
  @frame =
    @session.render((edit provider) => with ui.View = edit provider { view.show(edit screen) })
}

pub fn Player.press(edit self, typed: Str) {
  // They're sent one at a time, since Esc with a key right behind it would be read as Alt.
  for symbol in typed.chars { @session.send_keys(terminal_bytes("{symbol}")) }
  @render()
}

// For a key or a modifier that can't be written as text.
pub fn Player.press_key(edit self, key: Key, mods: Mods) {
  @session.send_event(:key(key, mods))
  @render()
}

pub fn Player.resize(edit self, size: (Int, Int)) {
  @session.resize(size)
  @render()
}

pub fn Player.app(self) -> read App { @screen.app }

pub fn Player.text(self) -> Text { @frame.text() }

pub fn Player.has_quit(self) -> Bool { @session.has_quit() }

// Returns the words between the status line and the two rows of hints.
pub fn Player.said(self) -> Text {
  text = @text()
  lines = text.lines()
  status = lines.find_where(line => line.starts_with("── ")) else panic("there's no status line")
  lines[status + 1..@frame.rows - 2].join(" ").words().list().join(" ")
}

pub fn player_after(typed: Str, size: (Int, Int) = (80, 24)) -> Player {
  var player = Player.new(size: size)
  player.press(typed)
  player
}

pub fn screen_after(typed: Str, size: (Int, Int) = (80, 24)) -> Text {
  player_after(typed, size).text()
}

pub fn said_after(typed: Str) -> Text { player_after(typed).said() }

pub type RandomKeys = List<u8> where it.size <= 200

// Presses any of the keys that do something, apart from q.
pub fn Player.press_at_random(edit self, choices: RandomKeys) {
  typed = "nnlllxxdmmf    ⏎⏎brspww?01234ABCDEFGabcdefg⎋".char_list()
  for choice in choices { @press("{typed[choice % typed.size]}") }
}
