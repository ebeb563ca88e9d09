// Where a map has room for the robot, which covers 3 by 3 cells.
import bitset { BitSet }
import ./evidence { is_obstacle, unknown }
import ./geometry { Cell, View, max_side }
import ./routes { covers, has_room }
import ./snapshot { Snapshot }

// A plan has a bit for each cell, row by row. Its rows are a word longer than the largest map's, so
// a step off the side of any map lands on a bit that's never set.
pub const row_bits = max_side + 64

pub fn bit_of(view: View, cell: Cell) -> Int {
  (cell.y - view.top()) * row_bits + (cell.x - view.left())
}

pub type FloorPlan {
  pub readonly map: ProofOnly<Snapshot>,
  pub readonly view: View,
  pub readonly room: BitSet,
}
  claim @view == @map.view
  claim every bit: Size {
    if @room.has(bit) { is_a_cell(@view, bit) }
  }
  claim every cell: Cell {
    if @view.has(cell) { @room.has(bit_of(@view, cell)) == has_room(@map, cell) }
  }

spec fn is_a_cell(view: View, bit: Size) -> Bool {
  (column, row) = (bit % row_bits, bit / row_bits)
  column < view.side
    and row < view.side
    and (view.left() + column).abs() <= 1_000_000_000
    and (view.top() + row).abs() <= 1_000_000_000
}

pub spec fn cell_of(plan: FloorPlan, bit: Size) -> Cell {
  require plan.room.has(bit)
  claim plan.view.has(result) and bit_of(plan.view, result) == bit

  Cell { x: plan.view.left() + bit % row_bits, y: plan.view.top() + bit / row_bits }
}

// Only an obstacle takes up room. A cell that's unknown, or off the map, doesn't.
pub fn FloorPlan.new(map: Snapshot) -> FloorPlan {
  claim result.map == map

  var room = every_cell_of(map.view)
  for index, evidence in map.cells {
    invariant every center: Cell {
      if map.view.has(center) {
        room.has(bit_of(map.view, center)) == every cell: Cell {
          if covers(center, cell) and map.view.has(cell) and map.view.index_of(cell) < index {
            (map.at(cell) else 0) <= 0
          }
        }
      }
    }

    if not is_obstacle(evidence) { continue }
    take_up_room(edit room, map.view, map.view.cell_at(index))
  }

  FloorPlan { map: proof_only(map), view: map.view, room }
}

fn every_cell_of(view: View) -> BitSet {
  claim every bit: Size { result.has(bit) == is_a_cell(view, bit) }

  var bits = BitSet.new()
  for row in 0..view.side {
    invariant every bit: Size {
      bits.has(bit) == (is_a_cell(view, bit) and bit < row * row_bits)
    }

    first = Cell { x: view.left(), y: view.top() + row }
    last = Cell { x: first.x + view.side - 1, y: first.y }
    _ = bits.add_range(bit_of(view, first), bit_of(view, last) + 1)
  }

  bits
}

fn take_up_room(edit room: BitSet, view: View, obstacle: Cell) {
  claim every bit: Size {
    if room.has(bit) { (old room).has(bit) }
  }

  claim every center: Cell {
    if view.has(center) {
      room.has(bit_of(view, center))
        == ((old room).has(bit_of(view, center)) and not covers(center, obstacle))
    }
  }

  nearby = footprint(obstacle)
  for at, cell in nearby {
    invariant every center: Cell {
      if view.has(center) {
        room.has(bit_of(view, center))
          == ((old room).has(bit_of(view, center)) and not nearby[..at].has(center))
      }
    }

    if view.has(cell) { room.remove(bit_of(view, cell)) }
  }
}

// The cells that the robot covers when it's centered on this one.
pub fn footprint(center: Cell) -> List<Cell> {
  claim every cell: Cell { result.has(cell) == covers(center, cell) }

  List.filled_by(9, at => Cell { x: center.x + at % 3 - 1, y: center.y + at / 3 - 1 })
}

// For a single cell, this is much quicker than making a plan of the whole map.
pub fn fits_on(map: Snapshot, center: Cell) -> Bool {
  claim result == has_room(map, center)

  map.view.has(center) and not footprint(center).any(cell => is_obstacle(map.at(cell) else unknown))
}

pub fn FloorPlan.fits(self, center: Cell) -> Bool {
  claim result == has_room(@map, center)

  @view.has(center) and @room.has(bit_of(@view, center))
}
