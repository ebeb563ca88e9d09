// The new map: a wraparound grid. A cell's slot depends only on its place in the world, so
// scrolling moves nothing. It just wipes the slots that pass to the cells coming into view.
import ./evidence { Evidence, after_fade, after_hit, after_pass, fully_free, unknown }
import ./geometry { Cell, Side, View }
import ./scan { Trace }
import ./snapshot { Snapshot }

pub type Grid { pub readonly view: View, slots: List<Evidence> }
  claim @slots.size == @view.side * @view.side

pub fn Grid.new(view: View) -> Grid {
  claim result.view == view
  claim every cell: Cell {
    if view.has(cell) { result.at(cell) == unknown }
  }

  Grid { view, slots: List.filled(view.side * view.side, unknown) }
}

fn slot_of(cell: Cell, side: Side) -> Int { cell.y.floor_mod(side) * side + cell.x.floor_mod(side) }

// Returns none for a cell that's out of view.
pub fn Grid.at(self, cell: Cell) -> Evidence? {
  claim (result is not none) == @view.has(cell)

  if @view.has(cell) { @slots[slot_of(cell, @view.side)] } else { none }
}

// Unwraps the grid.
pub fn Grid.snapshot(self) -> Snapshot {
  claim result.view == @view
  claim every cell: Cell { result.at(cell) == @at(cell) }

  side = @view.side
  var cells = List<Evidence>()
  for row in 0..side {
    invariant cells.size == row * side
    invariant every cell: Cell {
      if @view.has(cell) and cell.y < @view.top() + row {
        cells[@view.index_of(cell)] == @slots[slot_of(cell, side)]
      }
    }

    prove every cell: Cell {
      if @view.has(cell) { wraps_once(@view.left(), cell.x, side) }
    }

    start = (@view.top() + row).floor_mod(side) * side
    seam = start + @view.left().floor_mod(side)
    cells.extend(@slots[seam..start + side])
    cells.extend(@slots[start..seam])
  }

  Snapshot { view: @view, cells }
}

pub fn Grid.scroll_to(edit self, center: Cell) {
  claim @view == View { center, side: old @view.side }

  // Cells that scroll into view start as unknown.
  claim every cell: Cell {
    if @view.has(cell) and not (old @view).has(cell) { @at(cell) == unknown }
  }

  // Every retained cell keeps its evidence.
  claim every cell: Cell {
    if @view.has(cell) and (old @view).has(cell) { @at(cell) == (old self).at(cell) }
  }

  side = @view.side
  next = View { center, side }
  (first_x, end_x) = entering(@view.left(), next.left(), side)
  for x in first_x..end_x {
    invariant every cell: Cell {
      if next.has(cell) {
        @slots[slot_of(cell, side)]
          == if first_x <= cell.x < x { unknown } else { (old @slots)[slot_of(cell, side)] }
      }
    }

    // Wiping this column touches no other that will be in view.
    prove every cell: Cell {
      if next.has(cell) and cell.x != x { cell.x.floor_mod(side) != x.floor_mod(side) }
    }

    wipe_column(edit @slots, side, x)
  }

  spec before_rows = @slots
  (first_y, end_y) = entering(@view.top(), next.top(), side)
  for y in first_y..end_y {
    invariant every cell: Cell {
      if next.has(cell) {
        @slots[slot_of(cell, side)]
          == if first_y <= cell.y < y { unknown } else { before_rows[slot_of(cell, side)] }
      }
    }

    // Wiping this row touches no other that will be in view.
    prove every cell: Cell {
      if next.has(cell) and cell.y != y { cell.y.floor_mod(side) != y.floor_mod(side) }
    }

    wipe_row(edit @slots, side, y)
  }

  @view = next
}

// Returns the half-open range of columns or rows that come into view when its first one moves.
fn entering(from: Int, to: Int, side: Side) -> (Int, Int) {
  if to >= from { (max(from + side, to), to + side) } else { (to, min(from, to + side)) }
}

fn wipe_column(edit slots: [Evidence], side: Side, x: Int) {
  require slots.size == side * side
  claim every cell: Cell {
    slots[slot_of(cell, side)]
      == if cell.x.floor_mod(side) == x.floor_mod(side) {
        unknown
      } else {
        (old slots)[slot_of(cell, side)]
      }
  }

  column = x.floor_mod(side)
  for row in 0..side {
    invariant every at in 0..slots.size {
      slots[at] == if at % side == column and at / side < row { unknown } else { (old slots)[at] }
    }

    slots[row * side + column] = unknown
  }
}

fn wipe_row(edit slots: [Evidence], side: Side, y: Int) {
  require slots.size == side * side
  claim every cell: Cell {
    slots[slot_of(cell, side)]
      == if cell.y.floor_mod(side) == y.floor_mod(side) {
        unknown
      } else {
        (old slots)[slot_of(cell, side)]
      }
  }

  row = y.floor_mod(side)
  for column in 0..side { slots[row * side + column] = unknown }
}

// Moves all evidence one step toward unknown, so that what's out of sight is slowly forgotten.
pub fn Grid.fade(edit self) {
  claim @view == old @view
  claim every cell: Cell {
    if (old self).at(cell) is some(before) { @at(cell) is some(after) and after == faded(before) }
  }

  for edit slot in @slots { slot = after_fade(slot) }
}

// Adds a scan's evidence. Cells that are out of view are left out.
pub fn Grid.record(edit self, trace: Trace) {
  claim @view == old @view

  // A cell that's hit gets all of its hits, and loses nothing to the rays that pass through it.
  claim every cell: Cell {
    if (old self).at(cell) is some(before) {
      @at(cell) is some(after)
        and after
          == if trace.hits.has(cell) {
            with_hits(before, trace.hits.count_of(cell))
          } else {
            with_passes(before, trace.passes.count_of(cell))
          }
    }
  }

  // Whatever the sensor has just hit is an obstacle, and no less certain than it was.
  claim every cell in trace.hits {
    if (old self).at(cell) is some(before) {
      @at(cell) is some(after) and after > 0 and after >= before
    }
  }

  hit_cells = Set.of(trace.hits)
  for at, passed in trace.passes {
    invariant every cell: Cell {
      if (old self).at(cell) is some(before) {
        @at(cell) is some(now)
          and now
            == if trace.hits.has(cell) {
              before
            } else {
              with_passes(before, trace.passes[..at].count_of(cell))
            }
      }
    }

    if hit_cells.has(passed) { continue }
    if @at(passed) is some(evidence) { @set(passed, after_pass(evidence)) }
  }

  spec cleared = self
  for at, hit in trace.hits {
    invariant every cell: Cell {
      if cleared.at(cell) is some(before) {
        @at(cell) is some(now) and now == with_hits(before, trace.hits[..at].count_of(cell))
      }
    }

    if @at(hit) is some(evidence) { @set(hit, after_hit(evidence)) }
  }
}

// Makes these cells fully free, whatever they held. Those that are out of view are left out.
pub fn Grid.clear(edit self, cells: [Cell]) {
  claim @view == old @view
  claim every cell: Cell {
    @at(cell) == if cells.has(cell) and @view.has(cell) { -60 } else { (old self).at(cell) }
  }

  for target in cells {
    if @view.has(target) { @set(target, fully_free) }
  }
}

// These spell out the tuning instead of sharing evidence.stet's, so that a slip there is caught.
pub spec fn with_hits(before: Int, rays: Int) -> Int {
  if rays == 0 { before } else { min(max(before, 0) + 20 * rays, 60) }
}

pub spec fn with_passes(before: Int, rays: Int) -> Int { max(before - 8 * rays, -60) }

pub spec fn faded(before: Int) -> Int {
  if before > 0 { before - 1 } else if before < 0 { before + 1 } else { 0 }
}

fn Grid.set(edit self, target: Cell, evidence: Evidence) {
  require @view.has(target)
  claim @view == old @view
  claim every cell: Cell {
    @at(cell) == if cell == target { evidence } else { (old self).at(cell) }
  }

  prove every cell: Cell {
    if @view.has(cell) and cell != target {
      slot_of(cell, @view.side) != slot_of(target, @view.side)
    }
  } by {
    // Two cells in view differ in their column or their row, and so do their slots.
    neighbors_differ(cell.x, target.x, @view.side)
    neighbors_differ(cell.y, target.y, @view.side)
  }

  @slots[slot_of(target, @view.side)] = evidence
}

// Two columns or rows that can be in view together never wrap onto each other.
proof fn neighbors_differ(a: Int, b: Int, side: Side) {
  claim if a != b and -side < a - b < side { a.floor_mod(side) != b.floor_mod(side) }
}

// Going right from the view's left edge, the slots run to the end of their row, and then start
// over.
spec fn wraps_once(left: Int, x: Int, side: Side) -> Bool {
  unwrapped = left.floor_mod(side) + (x - left)
  x.floor_mod(side) == if unwrapped < side { unwrapped } else { unwrapped - side }
}
