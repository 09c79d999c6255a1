// The student's answers to the puzzles.
import ./puzzles { Number }

pub type Score {
  // For each puzzle that has been answered, whether the answer was right.
  pub readonly answers: Map<Number, Bool> = Map(),
  // The answer whose collection is still being watched, which the screen mustn't count yet.
  pub readonly withheld: Number? = none,
}
  claim if @withheld is some(number) { @answers.has(number) }

pub data Tally { right: Size, answered: Size }

pub Tally is Shown {
  fn text(self) -> Text { "{@right} of {@answered} right" }
}

pub fn Score.new() -> Score { Score {} }

pub fn Score.has_answer(self, number: Number) -> Bool { @answers.has(number) }

// The answer is withheld until `release` is called.
pub fn Score.record(edit self, number: Number, is_right: Bool) {
  proved require not @has_answer(number) and @withheld is none
  claim @shown() == (old self).shown()

  @answers[number] = is_right
  @withheld = number
}

pub fn Score.release(edit self) { @withheld = none }

// The score on the screen.
pub fn Score.shown(self) -> Tally {
  claim if @withheld is none {
    result.answered == @answers.size and result.right == @answers.count((_, is_right) => is_right)
  }

  Tally {
    right: @answers.count((number, is_right) => is_right and number != @withheld),
    answered: @answers.count((number, _) => number != @withheld),
  }
}

// The puzzles that were answered wrongly, from the lowest up.
fn Score.missed(self) -> List<Number> {
  claim every number: Number { result.has(number) == (@answers.get(number) == false) }
  claim result.is_sorted()

  @answers.keys().filter(number => @answers.get(number) == false).sorted()
}

// The line that's left on the terminal, if there's anything to say. It counts a withheld answer.
pub fn Score.report(self) -> Text? {
  if @answers.is_empty() { return none }
  missed = @missed()
  line = "Puzzles: {Tally { right: @answers.size - missed.size, answered: @answers.size }}."
  if missed.is_empty() { return line }
  "{line} Missed: {missed.map(number => "{number}").join(", ")}."
}

test "the report lists what was missed in the order of the numbers, and not of their digits" {
  var score = Score.new()
  expect score.report() is none
  score.record(3, true)
  expect score.report() == "Puzzles: 1 of 1 right."
  for number in [100, 7, 12] {
    score.release()
    score.record(number, false)
  }

  expect score.report() == "Puzzles: 1 of 4 right. Missed: 7, 12, 100."
}
