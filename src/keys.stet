// What each key does.
import extra/tui { Key }
import ./app { App }

// Fails with a Refusal if the key's action can't be done now.
pub fn press(edit app: App, key: Key) {
  match key {
    :left => app.move_cursor(:left)
    :right => app.move_cursor(:right)
    :up => app.move_cursor(:up)
    :down => app.move_cursor(:down)
    :char(name) if name is 'A'..='Z' | '0'..='9' => app.jump_to(name)
    :char('n') => app.create()
    else => {}
  }
}
