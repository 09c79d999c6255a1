// A history that can be walked both ways. It keeps whole snapshots and never changes one, so going
// back has nothing to undo.

// The screen's state is copied for every key, so the snapshots are shared between the copies.
pub type Timeline<T: Owned> { pub readonly snapshots: List<Frozen<T>>, pub readonly position: Size }
  claim @position < @snapshots.size

pub fn Timeline.new<T: Owned>(take first: T) -> Timeline<T> {
  Timeline { snapshots: [Frozen.of(first)], position: 0 }
}

pub fn Timeline.present(self) -> read T { @snapshots[@position].value }

pub fn Timeline.has_past(self) -> Bool { @position > 0 }

pub fn Timeline.has_future(self) -> Bool { @position + 1 < @snapshots.size }

// Replaces the future with these snapshots, and steps to the first of them.
pub fn Timeline.record(edit self, take future: List<Frozen<T>>) {
  require not future.is_empty()
  claim identical(@snapshots, (old @snapshots)[..=old @position] + old future)
  claim @position == old @position + 1

  @position += 1
  @snapshots.truncate(@position)
  @snapshots.append(future)
}

pub fn Timeline.go_to(edit self, position: Size) {
  require position < @snapshots.size
  claim identical(@snapshots, old @snapshots) and @position == position

  @position = position
}

test "recording in the past replaces the future" {
  var timeline = Timeline.new(1)
  timeline.record([Frozen.of(2), Frozen.of(3)])
  expect timeline.present() == 2 and timeline.has_future()
  timeline.go_to(0)
  expect timeline.present() == 1 and not timeline.has_past()
  timeline.record([Frozen.of(4)])
  expect timeline.present() == 4 and not timeline.has_future()
}
