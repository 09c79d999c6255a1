// The student's answers to the puzzles.
import ./puzzles { Number }

// For each puzzle that has been answered, whether the answer was right.
pub type Score { pub readonly answers: Map<Number, Bool> = Map() }

pub fn Score.new() -> Score { Score {} }

pub fn Score.has_answer(self, number: Number) -> Bool { @answers.has(number) }

pub fn Score.record(edit self, number: Number, is_right: Bool) {
  proved require not @has_answer(number)

  @answers[number] = is_right
}
