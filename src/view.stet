// What the screen shows: the board, a few lines of explanation, and the keys.
import extra/term_ui as ui
import extra/tui { Frame, Run, Style }
import ./app { App }
import ./board
import ./collector { Event }
import ./keys
import ./layout { min_columns }
import ./narration { Explanation, explain }
import ./picture { Picture }
import ./prediction { judge }
import ./prompts
import ./scenes { Scene }
import ./screen { Screen }
import ./snapshot { Story }
import ./words { capitalized, collection_key }

const min_rows = 24

// The board would jump about if it grew and shrank with each sentence.
const explanation_rows = 4

const bold = Style { bold: true }
const faint = Style { dim: true }
const current_phase = Style { color: :yellow, bold: true }
const refused = Style { color: :red, bold: true }
const praised = Style { color: :green, bold: true }
const warned = Style { color: :yellow }
const key_style = Style { color: :cyan, bold: true }

// This runs again after every key, so only the handlers that keys.stet sets up change the state.
pub fn show(edit screen: Screen) {
  ui.with_size((columns, rows) => {
    if columns < min_columns or rows < min_rows { return ask_for_room() }
    keys.handle(edit screen)
    keys.handle_unnamed(edit screen)
    show_heap(screen, columns)
    if screen.app.mode is :help { show_help(edit screen) }
  })
}

fn ask_for_room() {
  ui.text(
    "The heap needs a terminal of at least {min_columns}×{min_rows}. Enlarge this one, or press q to quit."
  )
  keys.handle_while_too_small()
}

fn show_heap(screen: Screen, columns: Size) {
  ui.canvas((edit frame) => board.draw(edit frame, Picture.of(screen.app)))
  ui.canvas(height: :fixed(1), (edit frame) => draw_status(edit frame, screen.app.present().story))
  show_explanation(screen, columns)
  [first_hints, other_hints] = prompts.hints(screen.app)
  show_keys(first_hints)
  if screen.refusal is some(reason) {
    ui.label(" {reason}", style: refused)
  } else {
    show_keys(other_hints)
  }

  if screen.app.mode is :scene_menu(selected) { show_scene_menu(selected) }
}

fn show_help(edit screen: Screen) {
  ui.dialog("help", "Help", width: :fixed(min_columns), () => {
    keys.handle_unnamed(edit screen)
    ui.text(prompts.help)
  })
}

table Phase | title: Str {
  start     | "start"
  mark      | "mark"
  sweep     | "sweep"
  move      | "move & promote"
  done      | "done"
}

table phase_of(event: Event) -> Phase {
  :began      => :start
  :visited(_) => :mark
  :freed(_)   => :sweep
  :kept(_, _) => :move
  :ended      => :done
}

// The line below the board, which says how far a collection has got.
fn draw_status(edit frame: Frame, story: Story) {
  frame.put(0, 0, "─".repeat(frame.columns), faint)
  :collection_step(collection, step, _) = story else return frame.put(2, 0, " Editing ", bold)
  frame.put(2, 0, " {capitalized(collection.kind.name)} collection", bold)
  frame.append(", step {step + 1} of {collection.steps.size} ", Style {})
  frame.append("── ", faint)
  for phase in Phase.all {
    is_current = phase == phase_of(collection.steps[step].event)
    frame.append(
      if is_current { "[{phase.title}]" } else { " {phase.title} " },
      if is_current { current_phase } else { faint },
    )
  }

  frame.append(" ", faint)
}

fn explanation(app: App) -> List<Run> {
  if prompts.question(app) is some(question) { return [Run { text: question, style: key_style }] }
  match app.present().story {
    :opened(scene) => [
      Run { text: "{scene.title}. ", style: bold },
      Run { text: scene.introduction() },
    ]
    :opened_puzzle => [Run { text: puzzle_introduction(app) }]
    :edited(caption) | :predicted(caption) => [Run { text: caption }]
    :collection_step(collection, step, prediction) => {
      Explanation { text, warning } = explain(collection.value, step)
      verdict = judge(collection.value, step, prediction)
      sentences = [
        Run { text },
        Run { text: warning, style: warned },
        Run { text: verdict.text, style: if verdict.is_right { praised } else { refused } },
      ]
      sentences
        .filter(run => not run.text.is_empty())
        .map(run => Run { ..run, text: "{run.text} " })
    }
  }
}

// This is the same for every puzzle, so it can't give an answer away.
fn puzzle_introduction(app: App) -> Text {
  puzzle = app.unanswered()
    else return "Edit and collect this heap as you like. Predictions are judged, but not scored."
  "Flag each object that you expect to die with d, or press a if you expect all to survive. Then press {collection_key(puzzle.kind)} to answer. Only your first answer counts."
}

// The row above the explanation, which is there from a puzzle's opening on.
fn puzzle_heading(app: App) -> Text? {
  puzzle = try app.present().puzzle
  state = if app.unanswered() is none {
    "You've answered this one."
  } else {
    "What will a {puzzle.kind.name} collection free?"
  }

  "Puzzle {puzzle.number}. Score: {app.score.shown()}. {state}"
}

// A long explanation takes rows from the board, so that it's never cut short.
fn show_explanation(screen: Screen, columns: Size) {
  app = screen.app
  heading = puzzle_heading(app)
  runs: List<Run> = if screen.why is some(text) { [Run { text }] } else { explanation(app) }

  // No flag on the board shows this prediction, so it has the last row here.
  has_reminder = app.present().expects_all_to_survive()
  needed = Int(heading is not none) + tui.wrap(runs, columns - 2).size + Int(has_reminder)
  ui.column(height: :fixed(max(needed, explanation_rows)), padding: (1, 0), () => {
    if heading is some(text) { ui.label(text, style: bold) }
    ui.styled_text(runs)
    if has_reminder {
      ui.spacer()
      ui.label("Prediction: all will survive.", style: bold)
    }
  })
}

fn show_scene_menu(selected: Scene) {
  ui.dialog("scenes", "Scenes", width: :fixed(44), () => {
    for at, scene in Scene.all {
      ui.label("{if scene == selected { "▸" } else { " " }} {at + 1}  {scene.title}", style: Style {
        reverse: scene == selected,
      })
    }
  })
}

fn show_keys(hints: [prompts.Hint]) {
  var runs = List<Run>()
  for at, hint in hints {
    runs.push(Run { text: "{if at == 0 { " " } else { "  " }}{hint.key}", style: key_style })
    runs.push(Run { text: " {hint.action}" })
  }

  ui.styled_text(runs, wraps: false)
}
