// Making, linking and cutting. editing.stet changes the heap, and this asks for the target and
// saves the result.
part of app

// An edit would let the student answer for an easier heap. Each edit also begins with this, so that
// it isn't refused for a lesser reason, and doesn't ask a question in vain.
fn App.require_editable(self) {
  if @unanswered() is not none {
    fail Refusal { reason: "A puzzle's heap can't be edited until you've answered it." }
  }
}

fn App.record_edit(edit self, heap: Heap, caption: Str) {
  @require_editable()
  @record(Snapshot { ..@present(), heap, story: :edited(caption) })
}

pub fn App.create(edit self) {
  @require_editable()
  var heap = copy @heap()
  (address, caption) = editing.create(edit heap)
  @record_edit(heap, caption)
  @cursor = :cell(address)
}

pub fn App.begin_link(edit self) {
  @require_editable()
  _ = editing.slot_for_link(@heap(), @cursor)
  if @heap().addresses().is_empty() {
    fail Refusal { reason: "There's nothing to link to. Press n to make an object." }
  }

  @mode = :link_target(@cursor)
}

// The cursor ends on the target, so that a chain can be linked in one go.
pub fn App.finish_link(edit self, from: Place, to: Place) {
  var heap = copy @heap()
  caption = editing.link(edit heap, from, to)
  @record_edit(heap, caption)
  @cursor = to
}

pub fn App.begin_cut(edit self) {
  @require_editable()
  if @links_to_cut().is_empty() {
    fail Refusal {
      reason: "There's no link to cut here. Select the root or object that it starts from.",
    }
  }

  @mode = :link_to_cut
}

pub fn App.links_to_cut(self) -> List<Slot> { editing.links_from(@heap(), @cursor) }

// Does nothing if there's a choice of links.
pub fn App.cut_only_link(edit self) {
  if @links_to_cut() is [only] { @cut(only) }
}

pub fn App.finish_cut(edit self, to: Place) {
  heap = @heap()
  target = editing.object_at(heap, to)
  links = @links_to_cut()
  slot = links.first_where(slot => heap.target(slot) == target) else fail Refusal {
    reason: "{agreeing(links.size, "The link doesn't lead", "Neither link leads")} to {heap.name(target)}.",
  }

  @cut(slot)
}

fn App.cut(edit self, slot: Slot) {
  var heap = copy @heap()
  caption = editing.cut(edit heap, slot)
  @record_edit(heap, caption)
}
