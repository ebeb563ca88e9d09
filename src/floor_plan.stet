// Where a map has room for the robot, and the routes between those cells. The robot covers 3 by 3
// cells, and a step takes it one cell up, down, left or right.
import bitset { BitSet }
import ./evidence { is_obstacle, unknown }
import ./flood { Flood, has_a_route, meets_if_either_is_spent, misses_no_route }
import ./geometry { Cell, View }
import ./routes { Route, covers, has_room, is_route, is_shortest }
import ./snapshot { Snapshot }

// A plan has a bit for each cell, row by row. Its rows are a word longer than the largest map's, so
// a step off the side of any map lands on a bit that's never set.
pub const row_bits = 4096 + 64

pub fn bit_of(view: View, cell: Cell) -> Int {
  (cell.y - view.top()) * row_bits + (cell.x - view.left())
}

pub type FloorPlan {
  pub readonly map: ProofOnly<Snapshot>,
  pub readonly view: View,
  pub readonly room: BitSet,
}
  claim @view == @map.view
  claim every bit: Size {
    if @room.has(bit) { is_a_cell(@view, bit) }
  }
  claim every cell: Cell {
    if @view.has(cell) { @room.has(bit_of(@view, cell)) == has_room(@map, cell) }
  }

spec fn is_a_cell(view: View, bit: Size) -> Bool {
  (column, row) = (bit % row_bits, bit / row_bits)
  column < view.side
    and row < view.side
    and (view.left() + column).abs() <= 1_000_000_000
    and (view.top() + row).abs() <= 1_000_000_000
}

// Only an obstacle takes up room. A cell that's unknown, or off the map, doesn't.
pub fn FloorPlan.new(map: Snapshot) -> FloorPlan {
  claim result.map == map

  var room = every_cell_of(map.view)
  for index, evidence in map.cells {
    invariant every bit: Size {
      if room.has(bit) { is_a_cell(map.view, bit) }
    }

    invariant every center: Cell {
      if map.view.has(center) {
        room.has(bit_of(map.view, center)) == every cell: Cell {
          if covers(center, cell) and map.view.has(cell) and map.view.index_of(cell) < index {
            (map.at(cell) else 0) <= 0
          }
        }
      }
    }

    if not is_obstacle(evidence) { continue }
    take_up_room(edit room, map.view, map.view.cell_at(index))
  }

  FloorPlan { map: proof_only(map), view: map.view, room }
}

fn every_cell_of(view: View) -> BitSet {
  claim every bit: Size { result.has(bit) == is_a_cell(view, bit) }

  var bits = BitSet.new()
  for row in 0..view.side {
    invariant every bit: Size {
      bits.has(bit) == (is_a_cell(view, bit) and bit < row * row_bits)
    }

    first = Cell { x: view.left(), y: view.top() + row }
    last = Cell { x: first.x + view.side - 1, y: first.y }
    _ = bits.add_range(bit_of(view, first), bit_of(view, last) + 1)
  }

  bits
}

fn take_up_room(edit room: BitSet, view: View, obstacle: Cell) {
  claim every bit: Size {
    if room.has(bit) { (old room).has(bit) }
  }

  claim every center: Cell {
    if view.has(center) {
      room.has(bit_of(view, center))
        == ((old room).has(bit_of(view, center)) and not covers(center, obstacle))
    }
  }

  nearby = footprint(obstacle)
  for at, cell in nearby {
    invariant every bit: Size {
      if room.has(bit) { (old room).has(bit) }
    }

    invariant every center: Cell {
      if view.has(center) {
        room.has(bit_of(view, center))
          == ((old room).has(bit_of(view, center)) and not nearby[..at].has(center))
      }
    }

    if view.has(cell) { room.remove(bit_of(view, cell)) }
  }
}

// The cells that the robot covers when it's centered on this one.
pub fn footprint(center: Cell) -> List<Cell> {
  claim every cell: Cell { result.has(cell) == covers(center, cell) }

  List.filled_by(9, at => Cell { x: center.x + at % 3 - 1, y: center.y + at / 3 - 1 })
}

// For a single cell, this is much quicker than making a plan of the whole map.
pub fn fits_on(map: Snapshot, center: Cell) -> Bool {
  claim result == has_room(map, center)

  map.view.has(center) and not footprint(center).any(cell => is_obstacle(map.at(cell) else unknown))
}

pub fn FloorPlan.fits(self, center: Cell) -> Bool {
  claim result == has_room(@map, center)

  @view.has(center) and @room.has(bit_of(@view, center))
}

// The length of the shortest route, or none if there isn't one. It searches from both ends, so that
// it needn't fill a large map to learn that one end is walled in.
pub fn FloorPlan.steps_between(self, start: Cell, end: Cell) -> Int? {
  require @fits(start) and @fits(end)
  claim is_shortest(result, @map, start, end)

  var forward = Flood.new(start), backward = Flood.new(end)
  while not forward.steps_to.has(end) {
    invariant forward.start == start and forward.keeps_to(cell => has_room(@map, cell))

    // The two floods keep in step, which is why either can show that there's no route.
    invariant backward.steps == forward.steps
    invariant (forward.steps_to.get(end) else forward.steps) == forward.steps

    if forward.is_spent() or backward.is_spent() {
      prove every route: Route { not is_route(route.cells, @map, start, end) } by {
        meets_if_either_is_spent(forward, backward, route.cells, cell => has_room(@map, cell))
      }

      return none
    }

    forward.spread(cell => @fits(cell))
    backward.spread(cell => @fits(cell))
  }

  proof has_a_route(forward, end, cell => has_room(@map, cell))
  prove every route: Route {
    if is_route(route.cells, @map, start, end) { forward.steps < route.cells.size }
  } by {
    misses_no_route(forward, route.cells, end, cell => has_room(@map, cell))
  }

  forward.steps
}
