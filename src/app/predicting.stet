// Making, changing and withdrawing a prediction.
part of app

fn App.record_prediction(edit self, take prediction: Prediction?, caption: Str) {
  @record(Snapshot { ..@present(), prediction, story: :predicted(caption) })
}

pub fn App.toggle_flag(edit self) {
  // The student is never taken to have said that all will survive.
  claim if succeeds and @present().prediction is some(made) { not made.flags.is_empty() }

  name = @heap().name(editing.object_at(@heap(), @cursor))
  var flags = @present().flags()
  caption = if flags.add(name) {
    "You expect {name} to die. Flag any others, and then press {@collection_keys()} to find out."
  } else {
    _ = flags.swap_remove(name)
    "You no longer expect {name} to die."
  }

  // Taking off the last flag doesn't predict that all will survive.
  @record_prediction(if flags.is_empty() { none } else { Prediction { flags } }, caption)
}

pub fn App.toggle_all_survive(edit self) {
  claim fails == (old @is_collecting() or every cell in (old self).heap().cells { cell is none })
  claim if succeeds {
    @heap() == (old self).heap() and match (old self).present().prediction {
      some(earlier) if earlier.flags.is_empty() => @present().prediction is none
      else => @present().prediction is some(made) and made.flags.is_empty()
    }
  }

  if @heap().addresses().is_empty() {
    fail Refusal { reason: "There's nothing to predict about. Press n to make an object." }
  }

  if @present().expects_all_to_survive() {
    @record_prediction(none, "You no longer expect every object to survive.")
  } else {
    @record_prediction(
      Prediction { flags: Set() },
      "You expect every object to survive. Press {@collection_keys()} to find out, or a to withdraw that.",
    )
  }
}
