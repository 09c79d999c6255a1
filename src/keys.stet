// A key's whole way through the program, from the terminal's event to the App's action.
import extra/term_ui as ui
import extra/tui { Key, Mods }
import ./app { App }
import ./cursor { Direction }
import ./editing { Refusal }
import ./heap { Address, name_at }
import ./puzzles { Number, last_number }
import ./scenes { Scene }
import ./screen { Screen }
import ./why { Reason, is_first_true }

const max_digits = 4

pub type Next = carry_on | tell_why(Address, Reason) | quit

pub fn handle(edit screen: Screen) {
  ui.intercept_keys(event => {
    :key(pressed, mods) = event else return false
    key = plain_key(pressed, mods)
    respond(edit screen, key)
    key is not none  // Any other is passed on, for Ctrl-C, Ctrl-Z and Ctrl-L.
  })
}

// A key that the library has no name for, such as keypad 5, is an unknown event, which can't be
// intercepted. While a dialog is open, only a handler that's inside it gets one.
pub fn handle_unnamed(edit screen: Screen) {
  ui.on_event(event => {
    if event is :unknown(_) { respond(edit screen, none) }
    event is :unknown(_)
  })
}

// The heap can't be seen, so no key reaches it.
pub fn handle_while_too_small() {
  if ui.is_pressed(:char('q')) { ui.quit() }
}

// Only keys without a modifier have an action, but some terminals send Ctrl-H for Backspace.
table plain_key(key: Key, mods: Mods) -> Key? {
  _          | :plain => key
  :char('h') | :ctrl  => :backspace
  _          | _      => none
}

// Every key clears the answer to w, but only a plain one clears a refusal.
fn respond(edit screen: Screen, key: Key?) {
  screen.why = none
  if key is not none { screen.refusal = none }
  next = press(edit screen.app, key) catch refusal {
    screen.refusal = refusal.reason
    return
  }

  match next {
    :carry_on => {}
    :tell_why(address, reason) => screen.why = why.in_words(screen.app.heap(), address, reason)
    :quit => ui.quit()
  }
}

// `key` is none if it has a modifier or no name, and then it can only close the help. Fails with a
// Refusal if the key's action can't be done now.
pub fn press(edit app: App, key: Key?) -> Next {
  // Any key closes the help, and costs the student nothing.
  claim if old app.mode is :help {
    succeeds
      and result is :carry_on
      and app.mode is :command
      and app.cursor == old app.cursor
      and identical(app.present(), (old app).present())
  }

  // A link or a cut that isn't refused always asks, so the student knows what the next key means.
  claim if old app.mode is :command and key is some(:char('l' | 'x')) {
    identical(app.present(), (old app).present())
      and (fails or app.mode is :link_target(_) | :link_to_cut)
  }

  // Whatever key is then pressed does no command's job.
  claim if old app.mode is :link_target(_) | :link_to_cut {
    (fails or result is :carry_on) and changes_only_links(old app, app)
  }

  // Asking why changes nothing, whether it's answered or refused.
  claim if old app.mode is :command and key == :char('w') {
    identical(app, old app) and (fails or result is :tell_why(_, _))
  }

  // What's told is true of the selected object, and never gives a puzzle's answer away.
  claim if succeeds and result is :tell_why(address, reason) {
    app.cursor == :cell(address)
      and is_first_true(reason, app.heap(), address)
      and if app.present().puzzle is some(puzzle) { app.score.has_answer(puzzle.number) }
  }

  if app.mode is :help or key == :escape {
    app.cancel()
    return :carry_on
  }

  plain = key else return :carry_on
  match (app.mode, plain) {
    (:command | :scene_menu(_) | :puzzle_number(_), :char('q')) => return :quit
    (:command, _) => return command(edit app, plain)
    (:link_target(from), :enter) => app.finish_link(from, app.cursor)
    (:link_target(from), :char(name)) if is_name(name) =>
      app.finish_link(from, app.place_named(name))
    (:link_target(_), _) => if direction_of(plain) is some(direction) { app.move_cursor(direction) }
    (:link_to_cut, :char(name)) if is_name(name) => app.finish_cut(app.place_named(name))
    (:link_to_cut, :enter) => app.cut_only_link()
    (:scene_menu(selected), _) => choose_scene(edit app, selected, plain)
    (:puzzle_number(digits), _) => choose_puzzle(edit app, digits, plain)
    (:link_to_cut | :help, _) => {}
  }

  :carry_on
}

// Whether the objects, the prediction and the score are as they were, and no other question is
// asked. If there's a new step, it's an edit at the end of the history.
spec fn changes_only_links(before: App, after: App) -> Bool {
  (after.mode is :command or after.mode == before.mode)
    and identical(after.score, before.score)
    and identical(after.present().prediction, before.present().prediction)
    and every address: Address {
      name_at(after.heap(), address) == name_at(before.heap(), address)
    }
    and (identical(after.present(), before.present())
      or (after.present().story is :edited(_) and not after.has_future()))
}

fn command(edit app: App, key: Key) -> Next {
  match key {
    :char(' ' | '.') => app.step_forward()
    :char('b' | ',') | :backspace => app.step_back()
    :enter => app.finish_collection()
    :char('r') => app.rewind()
    :char('?') => app.show_help()
    else => {
      app.require_idle()
      return idle_command(edit app, key)
    }
  }

  :carry_on
}

fn idle_command(edit app: App, key: Key) -> Next {
  match key {
    :char(name) if name is 'A'..='Z' | '0'..='9' => app.jump_to(name)
    :char('n') => app.create()
    :char('l') => app.begin_link()
    :char('x') => app.begin_cut()
    :char('d') => app.toggle_flag()
    :char('a') => app.toggle_all_survive()
    :char('m') => app.start_collection(:minor)
    :char('f') => app.start_collection(:full)
    :char('s') => app.show_scene_menu(Scene.all[0])
    :char('p') => app.ask_for_puzzle("")
    :char('w') => {
      (address, reason) = app.ask_why()
      return :tell_why(address, reason)
    }
    else => if direction_of(key) is some(direction) { app.move_cursor(direction) }
  }

  :carry_on
}

fn choose_scene(edit app: App, selected: Scene, key: Key) {
  match key {
    :up => app.show_scene_menu(Scene.all[(Int(selected) - 1).floor_mod(Scene.all.size)])
    :down => app.show_scene_menu(Scene.all[(Int(selected) + 1) % Scene.all.size])
    :enter => app.open(selected)
    :char(digit) => if digit.to_digit(10) is some(number)
        and Scene.all.get(number - 1) is some(scene) {
      app.open(scene)
    }
    else => {}
  }
}

fn choose_puzzle(edit app: App, digits: Str, key: Key) {
  match key {
    :char(digit) if digit is '0'..='9' and digits.size < max_digits =>
      app.ask_for_puzzle("{digits}{digit}")
    :backspace if not digits.is_empty() => app.ask_for_puzzle(digits[..digits.size - 1])
    :enter if digits.is_empty() => app.open_puzzle(app.next_puzzle)
    :enter => {
      typed = digits.to_int() else panic("only digits are kept")
      number = Number.of(typed) else fail Refusal {
        reason: "There's no puzzle {typed}. They're numbered from 1 to {last_number}.",
      }

      app.open_puzzle(number)
    }
    else => {}
  }
}

fn is_name(key: Char) -> Bool { key is 'A'..='Z' | 'a'..='z' | '0'..='9' }

table direction_of(key: Key) -> Direction? {
  :left  => :left
  :right => :right
  :up    => :up
  :down  => :down
  else   => none
}
