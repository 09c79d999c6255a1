// Types into the built program, PROGRAM, on a terminal of its own, and checks what it draws.
// A script can't import the tests' helpers, so its keys are a terminal's own bytes.
import exec
import net
import settings
import tasks
import extra/tui

// Plays the program's output on `screen`, which is a terminal emulator, until that shows `text`.
fn wait_for(terminal: net.Conn, edit screen: tui.Pane, text: Str) {
  while not screen.frame(0).text().contains(text) {
    output = tasks.limit_waits(10s, () => terminal.next()) catch _ { none }
    _ = screen.push(output else panic("it didn't show {text}, but {screen.frame(0).text()}"))
  }
}

fn main() {
  program = settings.program("PROGRAM") else panic("PROGRAM isn't set")
  options = exec.Start {
    input: :terminal,
    output: :terminal,
    rows: 24,
    columns: 80,
    input_permit: exec.any_input(),
  }

  :started(child) = exec.start(program, options) else panic("it didn't start")
  terminal = Exec.stream(child, :input) else panic("it has no terminal")
  var screen = tui.Pane.new(80, 24, 0)
  wait_for(terminal, edit screen, "YOUNG SPACE")

  // The walk through the first scene in README.md.
  terminal.add("BdDdm".bytes)
  wait_for(terminal, edit screen, "A minor collection looks only at young space.")
  terminal.add("  b".bytes)
  wait_for(terminal, edit screen, "Root 1 points to A, so A is marked")
  terminal.add("\r".bytes)
  wait_for(terminal, edit screen, "freed B and D. Your prediction was exactly right.")

  terminal.add("s4m\r".bytes)
  wait_for(terminal, edit screen, "The dead old object F kept C and D alive.")
  terminal.add("rf\r".bytes)
  wait_for(terminal, edit screen, "The full collection freed B, C, D and F.")

  terminal.add("s6a".bytes)
  wait_for(terminal, edit screen, "Prediction: all will survive.")
  terminal.add("m\r".bytes)
  wait_for(terminal, edit screen, "exactly right.")

  terminal.add("s1Cm\rd".bytes)
  wait_for(terminal, edit screen, "You expect C to die.")

  terminal.add("s4Dw".bytes)
  wait_for(terminal, edit screen, "F → C → D. A full one would free it")
  terminal.add("\x1b".bytes)
  wait_for(terminal, edit screen, "No root reaches old F")

  // The longest path that a heap can have.
  terminal.add("s7nnnn2x\rAldlfGlilhBlklllmlnaw".bytes)
  wait_for(terminal, edit screen, "root 1 → C → E → A → D → F → G → I → H → J → B → K → L → M → N")
  wait_for(terminal, edit screen, "Prediction: all will survive.")

  // Ctrl-A closes the help, and Ctrl-H steps back.
  terminal.add("s1m  ?".bytes)
  wait_for(terminal, edit screen, "Press any key")
  terminal.add("\x01".bytes)
  wait_for(terminal, edit screen, "step 3 of 10")
  terminal.add("\x08".bytes)
  wait_for(terminal, edit screen, "step 2 of 10")

  // Alt-q only closes the help, and then leaves a cut waiting.
  terminal.add("rs2?".bytes)
  wait_for(terminal, edit screen, "Press any key")
  terminal.add("\x1bqAx\x1bqb".bytes)
  wait_for(terminal, edit screen, "The link from A to B is cut.")

  // Keypad 5 closes the help, and then clears the answer to w.
  for (opening, shown) in [("?", "Press any key"), ("w", "would keep A")] {
    terminal.add(opening.bytes)
    wait_for(terminal, edit screen, shown)
    terminal.add("\x1b[E".bytes)
    wait_for(terminal, edit screen, "The link from A to B is cut.")
  }

  // The puzzles are the ones that the tests see, and the score is left on the ordinary screen.
  terminal.add("p12\ram\rp3\rBdDdm\r".bytes)
  wait_for(terminal, edit screen, "Puzzle 3. Score: 1 of 2 right. You've answered this one.")
  terminal.add("p9999\r".bytes)
  wait_for(terminal, edit screen, "Puzzle 9999. Score: 1 of 2 right. What will a ")
  terminal.add("p7\rAw".bytes)
  wait_for(terminal, edit screen, "That would give the puzzle away.")
  terminal.add("afq".bytes)
  wait_for(terminal, edit screen, "Puzzles: 1 of 3 right. Missed: 7, 12.")
  if screen.frame(0).text().contains("YOUNG SPACE") { panic("the heap is still on the screen") }

  // Read to the end, since it can't end while the terminal's buffer is full.
  while tasks.limit_waits(10s, () => terminal.next()) is not none {}
  if not exec.wait_for_end(child) is :exited(0) { panic("it didn't end cleanly") }
}
