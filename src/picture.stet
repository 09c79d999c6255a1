// Decides what the board points out: the cursor while editing, and what each step of a collection
// is about.
import ./app { App }
import ./collector { Collection }
import ./cursor { Place }
import ./editing
import ./heap { Address, Heap, Name, Slot }

// Why the focus is where it is.
pub type Tone = selected | working | freeing

// Says what was in a cell until this step.
pub data Ghost { address: Address, name: Name, fate: Text }

// The heap, and all that's shown on top of it.
pub data Picture {
  heap: Heap,
  focus: Place? = none,
  tone: Tone = :selected,
  highlighted: List<Slot> = [],
  // At a survivor's turn, all the pointers into it and out of it.
  survivor_pointers: List<Slot> = [],
  flags: Set<Name> = Set(),
  marked: List<Name> = [],
  // The pointers that have led the collector to an unmarked object.
  traced: List<Slot> = [],
  ghost: Ghost? = none,
}

pub fn Picture.of(app: App) -> Picture {
  claim result.heap == app.heap() and identical(result.flags, app.present().flags())

  picture = if app.present().stage() is :collecting(collection, step) {
    of_step(collection.value, step)
  } else {
    around(app.heap(), app.cursor)
  }

  Picture { ..picture, flags: app.present().flags() }
}

// Whether a pointer has to be drawn, even if there's no room for them all.
pub fn Picture.needs(self, slot: Slot) -> Bool {
  @highlighted.has(slot) or @survivor_pointers.has(slot)
}

// Highlights a place, and the pointers into it and out of it.
pub fn around(heap: Heap, place: Place) -> Picture {
  Picture { heap, focus: place, highlighted: pointers_at(heap, place) }
}

fn pointers_at(heap: Heap, place: Place) -> List<Slot> {
  var slots = editing.links_from(heap, place)
  if place is :cell(address) { slots.append(heap.pointers_to(address)) }
  slots
}

fn of_step(collection: Collection, at: Size) -> Picture {
  step = collection.steps[at]
  var picture = Picture { heap: step.heap, tone: :working }
  for earlier in collection.steps[..=at] {
    if earlier.event is :visited(visit) and visit.outcome is :marked {
      picture.marked.push(collection.before.name(visit.target))
      picture.traced.push(visit.slot)
    }
  }

  match step.event {
    :began | :ended => {}
    :visited(visit) => {
      picture.focus = :cell(visit.target)
      picture.highlighted = [visit.slot]
    }
    :freed(address) => {
      picture.focus = :cell(address)
      picture.tone = :freeing
      picture.ghost = Ghost { address, name: collection.before.name(address), fate: "freed" }
    }
    :kept(from, to) => {
      // Slots are known by their addresses, so the traced ones are out of date once objects move.
      picture.traced.clear()
      picture.focus = :cell(to)
      picture.survivor_pointers = pointers_at(step.heap, :cell(to))
      if from != to {
        picture.highlighted = step.heap.pointers_to(to)
        picture.ghost = Ghost { address: from, name: step.heap.name(to), fate: "moved" }
      }
    }
  }

  picture
}
