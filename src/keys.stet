// What each key does, and the hints that say so.
import extra/tui { Key }
import ./app { App }
import ./cursor { Direction }
import ./editing
import ./scenes { Scene }
import ./words { holder_name }

pub type Next = carry_on | quit

// Fails with a Refusal if the key's action can't be done now.
pub fn press(edit app: App, key: Key) -> Next {
  match (app.mode, key) {
    (_, :escape) => app.cancel()
    (:command | :scene_menu(_), :char('q')) => return :quit
    (:command, _) => command(edit app, key)
    (:link_target(from), :enter) => app.finish_link(from, app.cursor)
    (:link_target(from), :char(name)) if is_name(name) =>
      app.finish_link(from, app.place_named(name))
    (:link_target(_), _) => if direction_of(key) is some(direction) { app.move_cursor(direction) }
    (:link_to_cut, :char(name)) if is_name(name) => app.finish_cut(app.place_named(name))
    (:link_to_cut, _) => {}
    (:scene_menu(selected), _) => choose_scene(edit app, selected, key)
  }

  :carry_on
}

fn command(edit app: App, key: Key) {
  match key {
    :char(' ' | '.') => app.step_forward()
    :char('b' | ',') | :backspace => app.step_back()
    :enter => app.finish_collection()
    :char('r') => app.rewind()
    :char('s') => app.show_scene_menu(Scene.all[0])
    else => {
      app.require_idle()
      idle_command(edit app, key)
    }
  }
}

fn idle_command(edit app: App, key: Key) {
  if direction_of(key) is some(direction) { return app.move_cursor(direction) }
  match key {
    :char(name) if name is 'A'..='Z' | '0'..='9' => app.jump_to(name)
    :char('n') => app.create()
    :char('l') => app.begin_link()
    :char('x') => app.begin_cut()
    :char('d') => app.toggle_flag()
    :char('m') => app.start_collection(:minor)
    :char('f') => app.start_collection(:full)
    else => {}
  }
}

fn choose_scene(edit app: App, selected: Scene, key: Key) {
  match key {
    :up => app.show_scene_menu(Scene.all[(Int(selected) - 1).floor_mod(Scene.all.size)])
    :down => app.show_scene_menu(Scene.all[(Int(selected) + 1) % Scene.all.size])
    :enter => app.open(selected)
    :char(digit) => if digit.to_digit(10) is some(number)
        and Scene.all.get(number - 1) is some(scene) {
      app.open(scene)
    }
    else => {}
  }
}

fn is_name(key: Char) -> Bool { key is 'A'..='Z' | 'a'..='z' | '0'..='9' }

table direction_of(key: Key) -> Direction? {
  :left  => :left
  :right => :right
  :up    => :up
  :down  => :down
  else   => none
}

// The question that the program is waiting for an answer to.
pub fn question(app: App) -> Text? {
  heap = app.heap()
  match app.mode {
    :command | :scene_menu(_) => none
    :link_target(from) => {
      slot = editing.slot_for_link(heap, from) catch _ { panic("begin_link found a slot") }
      "What should {holder_name(heap, slot)} point to? Type an object's letter, or move to it and press Enter."
    }
    :link_to_cut => {
      targets = editing.links_from(heap, app.cursor)
        .filter_map(slot => "{heap.name(try heap.target(slot))}")
      "Cut which link? Type {targets.join(" or ")}."
    }
  }
}

pub data Hint { key: Text, action: Text }

fn hint(key: Str, action: Str) -> Hint { Hint { key, action } }

// Returns two rows of hints.
pub fn hints(app: App) -> [List<Hint>; 2] {
  match app.mode {
    :command if app.is_collecting() => [
      [
        hint("Space", "step forward"),
        hint("b", "step back"),
        hint("Enter", "finish"),
        hint("r", "rewind"),
      ],
      [hint("s", "scenes"), hint("q", "quit")],
    ]
    :command => [
      [
        hint("←↑↓→", "select"),
        hint("n", "new object"),
        hint("l", "link"),
        hint("x", "cut"),
        hint("d", "flag to die"),
      ],
      [hint("m", "minor GC"), hint("f", "full GC")]
        + history_hints(app)
        + [hint("s", "scenes"), hint("q", "quit")],
    ]
    :link_target(_) => [
      [hint("a-z", "link to that object"), hint("←↑↓→", "select"), hint("Enter", "link")],
      [hint("Esc", "cancel")],
    ]
    :scene_menu(_) => [
      [hint("1-{Scene.all.size}", "open that scene"), hint("↑↓", "select"), hint("Enter", "open")],
      [hint("Esc", "cancel")],
    ]
    :link_to_cut => [[hint("a-z", "cut the link to that object")], [hint("Esc", "cancel")]]
  }
}

fn history_hints(app: App) -> List<Hint> {
  var shown: List<Hint> = [hint("b", "back")]
  if app.has_future() { shown.push(hint("Space", "forward")) }
  shown
}
