// A gap is a connected patch of cells where the robot fits on one map, the open one, and not on the
// other, the closed one.
import ./flood { Flood, neighbors }
import ./floor_plan { FloorPlan }
import ./geometry { Cell }
import ./routes { Route, is_blocked_crossing, is_blocked_in, is_step }

// Stepping round a person or a post takes up to this many extra steps, and blocks nothing. A gap is
// only a passage if the way round takes more.
pub const max_sidestep = 12

pub type Gap {
  pub readonly cells: List<Cell>,
  pub readonly mouths: List<Cell>,  // The cells beside it where the robot fits on both maps.
  pub readonly region: Set<Cell>,   // Its cells and its mouths.
  pub readonly closed: read FloorPlan,
}
  claim every cell: Cell {
    @mouths.has(cell) == (@region.has(cell) and @closed.fits(cell))
  }

pub fn is_in_gap(cell: Cell, open: FloorPlan, closed: FloorPlan) -> Bool {
  open.fits(cell) and not closed.fits(cell)
}

// These cells are all in a gap, and none of that gap is left out.
spec fn is_whole_gap(gap: [Cell], open: FloorPlan, closed: FloorPlan) -> Bool {
  every cell in gap {
    is_in_gap(cell, open, closed) and every next: Cell {
      if is_step(cell, next) and is_in_gap(next, open, closed) { gap.has(next) }
    }
  }
}

// The whole of the gap that this cell is in.
pub fn Gap.around(start: Cell, open: FloorPlan, closed: FloorPlan) -> Gap {
  proved require is_in_gap(start, open, closed)
  claim result.cells.has(start) and result.closed.map == closed.map
  claim every cell in result.region { open.fits(cell) }

  // A crossing that enters the gap stays in its region.
  claim every crossing: Route {
    if is_blocked_crossing(crossing.cells, open.map, closed.map)
        and result.cells.has(crossing.cells[1]) {
      is_blocked_in(result.region, crossing.cells, closed.map)
    }
  }

  cells = fill_from(start, open, closed)
  mouths = mouths_of(cells, open)
  region = Set.of(cells + mouths)
  prove every crossing: Route {
    if is_blocked_crossing(crossing.cells, open.map, closed.map) and cells.has(crossing.cells[1]) {
      is_blocked_in(region, crossing.cells, closed.map)
    }
  } by {
    prove every at in 1..crossing.cells.size - 1 { cells.has(crossing.cells[at]) }
  }

  Gap { cells, mouths, region, closed }
}

fn fill_from(start: Cell, open: FloorPlan, closed: FloorPlan) -> List<Cell> {
  proved require is_in_gap(start, open, closed)
  claim result.has(start) and is_whole_gap(result, open, closed)

  Flood.fill(start, cell => is_in_gap(cell, open, closed)).steps_to.keys()
}

// The gap is whole, so a cell beside it that fits on the open map fits on both.
fn mouths_of(gap: [Cell], open: FloorPlan) -> List<Cell> {
  claim every cell: Cell { result.has(cell) == (open.fits(cell) and borders(cell, gap)) }

  var beside = Set<Cell>()
  for done, cell in gap {
    invariant every next: Cell {
      beside.has(next) == any from in gap[..done] { is_step(from, next) }
    }

    beside.extend(neighbors(cell))
  }

  beside.difference(Set.of(gap)).keys().filter(cell => open.fits(cell))
}

spec fn borders(cell: Cell, gap: [Cell]) -> Bool {
  not gap.has(cell) and any from in gap { is_step(from, cell) }
}
