// When the student may ask why. why.stet finds the reason.
part of app

// Returns the selected object, and why it would live or die.
pub fn App.ask_why(self) -> (Address, Reason) {
  claim succeeds
    == (not @is_collecting()
      and @unanswered() is none
      and @cursor is :cell(selected)
      and @heap().is_used(selected))
  claim if succeeds {
    @cursor == :cell(result.0) and is_first_true(result.1, @heap(), result.0)
  }

  @require_idle()
  if @unanswered() is not none {
    fail Refusal { reason: "That would give the puzzle away. Answer it first, and then ask why." }
  }

  address = editing.object_at(@heap(), @cursor)
  (address, reason_for(@heap(), address))
}
