// What the screen shows: the board, a few lines of explanation, and the keys.
import extra/term_ui as ui
import extra/tui { Run, Style }
import ./app { App }
import ./board { Picture }
import ./editing
import ./keys
import ./layout { min_columns }
import ./narration { Explanation, explain }

const min_rows = 24

// The board would jump about if it grew and shrank with each sentence.
const explanation_rows = 4

const refused = Style { color: :red, bold: true }
const warned = Style { color: :yellow }
const key_style = Style { color: :cyan, bold: true }

pub data Screen {
  app: App,
  // Why the last key was refused. It's empty if it wasn't.
  notice: Text = "",
}

// This runs again after every key, so it changes the state only inside the handler.
pub fn show(edit screen: Screen) {
  ui.intercept_keys(event => {
    :key(key, :plain) = event else return false
    screen.notice.clear()
    next = keys.press(edit screen.app, key) catch refusal {
      screen.notice = refusal.reason
      return true
    }

    if next is :quit { ui.quit() }
    true
  })

  ui.with_size((columns, rows) => {
    if columns < min_columns or rows < min_rows {
      return ui.text(
        "The heap needs a terminal of at least {min_columns}×{min_rows}. Enlarge this one, or press q to quit."
      )
    }

    ui.canvas((edit frame) => board.draw(edit frame, picture(screen.app)))
    ui.separator()
    show_explanation(explanation(screen), columns)
    for row in keys.hints(screen.app) { show_keys(row) }
  })
}

fn picture(app: App) -> Picture {
  heap = app.heap()
  var highlighted = editing.links_from(heap, app.cursor)
  if app.cursor is :cell(address) { highlighted.append(heap.pointers_to(address)) }
  Picture { heap, focus: app.cursor, highlighted }
}

fn explanation(screen: Screen) -> List<Run> {
  var runs = List<Run>()
  if not screen.notice.is_empty() { runs.push(Run { text: "{screen.notice} ", style: refused }) }
  if keys.question(screen.app) is some(question) {
    runs.push(Run { text: question, style: key_style })
  }

  if not runs.is_empty() { return runs }

  match screen.app.present().story {
    :edited(caption) => [Run { text: caption }]
    :collecting(collection, step) => {
      Explanation { text, warning } = explain(collection.value, step)
      [Run { text }, Run { text: " {warning}", style: warned }]
    }
  }
}

// A long explanation takes rows from the board, so that it's never cut short.
fn show_explanation(runs: List<Run>, columns: Size) {
  rows = max(tui.wrap(runs, columns - 2).size, explanation_rows)
  ui.column(height: :fixed(rows), padding: (1, 0), () => ui.styled_text(runs))
}

fn show_keys(hints: [keys.Hint]) {
  var runs = List<Run>()
  for hint in hints {
    runs.push(Run { text: " {hint.key}", style: key_style })
    runs.push(Run { text: " {hint.action} " })
  }

  ui.styled_text(runs, wraps: false)
}
