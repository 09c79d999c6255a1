// The state of the interface, and what the student can do to it. This module knows nothing about
// the screen or the keys.
import ./heap { Heap }

pub type App { pub readonly heap: Heap }

pub fn App.new() -> App { App { heap: Heap.new() } }

pub fn App.create(edit self) { _ = @heap.allocate(:young) }
