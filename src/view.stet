// What the screen shows, and what each key does.
import extra/term_ui as ui
import ./app { App }
import ./heap { label }

// This runs again after every key, so it changes the state only inside a handler.
pub fn show(edit app: App) {
  ui.panel("YOUNG SPACE", height: :fill, () => {
    for address in app.heap.addresses() { ui.label("{app.heap.name(address)} at {label(address)}") }
  })

  if ui.is_pressed(:char('n'), help: "new") { app.create() }
  if ui.is_pressed(:char('q'), help: "quit") { ui.quit() }
  ui.key_help()
}
