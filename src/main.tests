// Starting and quitting, and README.md's first lesson.

with main

test "q quits, and the terminal is put back" {
  // If the q were lost, the program would rightly keep running.
  run_as_written()
  Stdin.after(1s, "n")
  Stdin.after(2s, "q")
  expect main() == 0 and Terminal.mode is :normal
  expect Stdout.out.contains("YOUNG SPACE")
}

test "Ctrl-C quits, even from the help, and isn't a success" {
  run_as_written()
  Stdin.after(1s, each("\x03", "?\x03"))
  expect main() == 130
}

test "the terminal is put back after SIGTERM" {
  run_as_written()  // If the signal were lost, the program would rightly keep running.
  Signals.after(1s, :term)
  _ = main()
  expect Terminal.mode is :normal and Signals.exit_signal == :term
}

test "it says so if there's no terminal" {
  Terminal.attached = false
  expect main() == 1 and Log.lines.any(line => line.contains("can't use the terminal"))
}

const readme: [u8] = embed "../README.md"

test "the first lesson in README.md goes as it says, and leads to its picture" {
  expect terminal_after(["BdDdm b⏎"]).contains("Your prediction was exactly right.")
  to_picture = "BdDdm b⏎s4m    "
  picture = terminal_after([to_picture]).lines().map(line => "{line.trim_end()}\n").join("")
  expect readme.contains("```\n{picture}```")
  expect terminal_after([to_picture, "⏎"]).contains("F kept C and D alive.")
  expect terminal_after([to_picture, "⏎rf⏎"]).contains("The full collection freed B, C, D and F.")
  expect terminal_after([to_picture, "⏎rf⏎rDw"]).contains("F → C → D. A full one would free it")
}
