// The student's answers to the puzzles.
import ./puzzles { Number }

pub type Score {
  // For each puzzle that has been answered, whether the answer was right.
  pub readonly answers: Map<Number, Bool> = Map(),
  // The answer whose collection is still being watched, which the screen mustn't count yet.
  pub readonly withheld: Number? = none,
}

pub data Tally { right: Size, answered: Size }

pub Tally is Shown {
  fn text(self) -> Text { "{@right} of {@answered} right" }
}

pub fn Score.new() -> Score { Score {} }

pub fn Score.has_answer(self, number: Number) -> Bool { @answers.has(number) }

// The answer is withheld until `release` is called.
pub fn Score.record(edit self, number: Number, is_right: Bool) {
  proved require not @has_answer(number)

  @answers[number] = is_right
  @withheld = number
}

pub fn Score.release(edit self) { @withheld = none }

// The score on the screen.
pub fn Score.shown(self) -> Tally {
  Tally {
    right: @answers.count((number, is_right) => is_right and number != @withheld),
    answered: @answers.count((number, _) => number != @withheld),
  }
}
