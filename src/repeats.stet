// A blockage lasts for many scans, and is only drawn for the first of them.
import ./blockages { Blockages }
import ./geometry { View }

// `known` has the latest scan's stranded robot, and each passage that has been let through, with
// the part of its gap that has stayed in view.
pub type RepeatFilter { known: Blockages }

pub fn RepeatFilter.new() -> RepeatFilter { RepeatFilter { known: Blockages {} } }

// Takes what the next scan shows, and returns the part that isn't a repeat. It has to be given
// every scan, even one that shows nothing.
pub fn RepeatFilter.pick_new(edit self, found: Blockages, view: View) -> Blockages {
  var fresh = Blockages {}
  if found.room_only_on != @known.room_only_on { fresh.room_only_on = found.room_only_on }
  @known.room_only_on = found.room_only_on

  @forget_outside(view)
  for passage in found.passages {
    if @known.passages.any(earlier => passage.is_same_as(earlier)) { continue }
    @known.passages.push(passage)
    fresh.passages.push(passage)
  }

  fresh
}

fn RepeatFilter.forget_outside(edit self, view: View) {
  for edit passage in @known.passages { passage.gap.retain(cell => view.has(cell)) }
  @known.passages.retain(passage => not passage.gap.is_empty())
}
