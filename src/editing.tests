import ./sketch { sketch }

test "only a link from old space to young space is said to be remembered" {
  var heap = sketch([0], 2, "")
  expect link(edit heap, :cell(6), :cell(0)).contains("so it's remembered")
  expect link(edit heap, :cell(6), :cell(7)) == "B now points to C."
  expect link(edit heap, :cell(0), :cell(6)) == "A now points to B."
  expect cut(edit heap, :field(6, 0)).contains("no longer remembered")
  expect not cut(edit heap, :field(6, 1)).contains("remembered")
}
