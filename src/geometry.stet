// Places in the world. x grows to the right, and y grows downward, as on the drawings.

// The old module keeps coordinates in C ints, and subtracts one from another.
pub type Coordinate = Int where -1_000_000_000 <= it <= 1_000_000_000

// The old module takes no wider map than this (OG_MAX_SIDE).
pub const max_side = 4096

// A map's width in cells.
pub type Side = Int where 1 <= it <= max_side

// A square of the floor. It keeps its coordinates however the map slides.
pub data Cell { x: Coordinate, y: Coordinate }

Cell is Shown {
  fn text(self) -> Text { "({@x}, {@y})" }
}

// The square of cells that a map has in view. With an even side, the extra column and row are at
// the left and the top.
pub data View { center: Cell, side: Side }

pub fn View.left(self) -> Int { @center.x - @side / 2 }
pub fn View.top(self) -> Int { @center.y - @side / 2 }

pub fn View.has(self, cell: Cell) -> Bool {
  @left() <= cell.x < @left() + @side and @top() <= cell.y < @top() + @side
}

// A cell's position when the view is listed row by row, from the top left.
pub fn View.index_of(self, cell: Cell) -> Int {
  require @has(cell)

  (cell.y - @top()) * @side + (cell.x - @left())
}

pub fn View.cell_at(self, index: Int) -> Cell {
  require 0 <= index < @side * @side
  claim @has(result) and @index_of(result) == index

  Cell { x: @left() + index % @side, y: @top() + index / @side }
}

test "a view reaches half of its side each way" {
  view = View { center: Cell { x: 10, y: -10 }, side: 5 }
  expect view.has(Cell { x: 8, y: -12 }) and view.has(Cell { x: 12, y: -8 })
  expect not view.has(Cell { x: each(7, 13), y: -10 })
  expect not view.has(Cell { x: 10, y: each(-13, -7) })
}

test "an even side has its extra cells at the left and the top" {
  view = View { center: Cell { x: 0, y: 0 }, side: 4 }
  expect (view.left(), view.top()) == (-2, -2)
}
