// Starting and quitting.
import ./typing { terminal_bytes }

with main

test "q quits, and the terminal is put back" {
  // If the q were lost, the program would rightly keep running.
  run_as_written()
  Stdin.after(1s, "n")
  Stdin.after(2s, "q")
  expect main() == 0 and Terminal.mode is :normal
  expect Stdout.out.contains("YOUNG SPACE")
}

test "Ctrl-C quits, even from the help, and isn't a success" {
  run_as_written()
  Stdin.after(1s, each("\x03", "?\x03"))
  expect main() == 130
}

test "the terminal is put back after SIGTERM" {
  run_as_written()  // If the signal were lost, the program would rightly keep running.
  Signals.after(1s, :term)
  _ = main()
  expect Terminal.mode is :normal and Signals.exit_signal == :term
}

test "Alt-q leaves a link waiting" {
  expect terminal_after(["1l", alt("q"), "e"]).contains("Root 1 now points to E instead of A.")
}

test "every key with Alt closes the help or clears the answer to w, and does nothing else" {
  (before, opening) = each(("BdDdb", "?"), ("p3⏎a", "?"), ("m ", "?"), ("BdDdb", "w"))
  expected = terminal_after([before])
  for key in keys_with_alt() { expect terminal_after([before + opening, key]) == expected }
}

test "anywhere else, every key with Alt does nothing" {
  before = each("BdDdb", "p3⏎a", "m ", "1l↓", "Ax", "s", "p1", "Q")
  expected = terminal_after([before])
  for key in keys_with_alt() { expect terminal_after([before, key]) == expected }
}

test "no key with Alt quits while the terminal is too small" {
  Terminal.columns = 79
  expect terminal_after(keys_with_alt()).contains("at least 80×24")
}

test "Esc on its own takes back a question, and the next key is a command" {
  expect terminal_after([each("1l", "Ax", "s", "p1", "?", "Cw"), "⎋", "n"]) == terminal_after(["n"])
}

test "keypad 5 with Num Lock off closes the help, and clears the answer to w" {
  expect terminal_after([each("C?", "Cw"), "\x1b[E"]) == terminal_after(["C"])
}

test "anywhere else, a key that has no name does nothing" {
  before = each("BdDdb", "p3⏎a", "m ", "1l↓", "Ax", "s", "p1", "Q")
  expect terminal_after([before, "\x1b[E", "\x1bOE", "\x1b[1;3E"]) == terminal_after([before])
}

test "it says so if there's no terminal" {
  Terminal.attached = false
  expect main() == 1 and Log.lines.any(line => line.contains("can't use the terminal"))
}
