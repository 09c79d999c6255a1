// The state of the interface, and what the student can do to it. This module knows nothing about
// the screen or the keys. The state, its claims and the simplest actions are here, and the parts
// have the rest.
part app/history, app/edits, app/predicting, app/answering, app/asking_why, app/rules

import ./collector { Collection, collect }
import ./cursor { Direction, Place }
import ./editing { Refusal }
import ./heap { Address, Heap, Root, Slot, has_object, name_at }
import ./marking { Kind }
import ./prediction { Prediction, is_foreseen, judge }
import ./puzzles { Number, Puzzle, last_number }
import ./scenes { Scene }
import ./score { Score }
import ./snapshot { Snapshot, Story }
import ./timeline { Timeline }
import ./why { Reason, is_first_true, reason_for }
import ./words { agreeing, collection_key }

// What the program is waiting for.
pub type Mode =
  | command
  | link_target(from: Place)
  // The cursor is on a root or an object that has a link.
  | link_to_cut
  | scene_menu(selected: Scene)
  // The digits that have been typed so far.
  | puzzle_number(digits: Text)
  | help

// Edits and the steps of collections are on one timeline, so stepping back also undoes edits.
pub type App {
  timeline: Timeline<Snapshot>,
  pub readonly cursor: Place = :root(0),
  pub readonly mode: Mode = :command,
  // These two aren't part of the history, so stepping back doesn't change them.
  pub readonly next_puzzle: Number = 1,
  pub readonly score: Score = Score.new(),
}
  // What's saved as a step of a collection is the heap that the collector had at that step, and no
  // collection is ever cut short.
  claim every at in 0..@timeline.snapshots.size { is_faithful(@timeline.snapshots, at) }
  // Nothing that the student does alters the history up to where they are.
  claim every method {
    every at in 0..=old @timeline.position {
      at < @timeline.snapshots.size
        and identical(@timeline.snapshots[at], (old @timeline.snapshots)[at])
    }
  }
  // An action that's refused changes nothing.
  claim every method {
    if fails { identical(self, old self) }
  }
  // A puzzle stays with its heap, and nothing of its answer is in the history until it's answered.
  claim every at in 0..@timeline.snapshots.size {
    keeps_its_puzzle(@timeline.snapshots, at)
      and is_unspoiled(@timeline.snapshots[at].value, @score)
  }
  // An answer is never changed or taken back.
  claim every method {
    every number: Number {
      if (old @score).has_answer(number) {
        @score.answers.get(number) == (old @score).answers.get(number)
      }
    }
  }
  // An answer only ever comes from the prediction that was standing on that puzzle's own heap.
  claim every method {
    every number: Number {
      if not (old @score).has_answer(number) and @score.answers.get(number) is some(is_right) {
        is_answer((old self).present(), @present(), number, is_right)
      }
    }
  }
  // The score on the screen never changes in the middle of a collection, or as one starts, and at
  // any other time it has every answer.
  claim every method {
    if @is_collecting() { @score.shown() == (old @score).shown() }
  }
  claim @score.withheld is none or @is_collecting()

pub fn App.new(scene: Scene) -> App { App { timeline: Timeline.new(opening(scene)) } }

fn opening(scene: Scene) -> Snapshot {
  Snapshot { heap: scene.heap(), story: :opened(scene), puzzle: none }
}

pub fn App.present(self) -> read Snapshot { @timeline.present() }

pub fn App.heap(self) -> read Heap { @present().heap }

pub fn App.is_collecting(self) -> Bool { @present().is_collecting() }

// Refuses whatever the student can't do in the middle of a collection.
pub fn App.require_idle(self) {
  if @is_collecting() {
    fail Refusal {
      reason: "The program is paused while the collector runs. Finish or rewind it first.",
    }
  }
}

pub fn App.move_cursor(edit self, direction: Direction) { @cursor = @cursor.moved(direction) }

// Finds a root by its number, or an object by its name in either case.
pub fn App.place_named(self, key: Char) -> Place {
  if key.to_digit(10) is some(number) {
    return :root(Root.of(number - 1) else fail Refusal { reason: "There's no root {number}." })
  }

  name = key.upper_ascii()
  :cell(@heap().find(name) else fail Refusal { reason: "There's no object {name}." })
}

pub fn App.jump_to(edit self, key: Char) { @cursor = @place_named(key) }

pub fn App.cancel(edit self) {
  if @mode is :link_target(from) { @cursor = from }
  @mode = :command
}

pub fn App.show_help(edit self) { @mode = :help }

pub fn App.show_scene_menu(edit self, selected: Scene) { @mode = :scene_menu(selected) }

// This goes on the timeline like any edit, so a heap that it replaces isn't lost.
pub fn App.open(edit self, scene: Scene) {
  @record(opening(scene))
  @cursor = :root(0)
}
