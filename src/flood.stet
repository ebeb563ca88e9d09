// Searches outward from a cell, through whichever cells its caller lets it enter.
import ./geometry { Cell }

pub fn neighbors(cell: Cell) -> [Cell; 4] {
  [
    Cell { x: cell.x, y: cell.y - 1 },
    Cell { x: cell.x - 1, y: cell.y },
    Cell { x: cell.x + 1, y: cell.y },
    Cell { x: cell.x, y: cell.y + 1 },
  ]
}

// A breadth-first search, which spreads one step at a time so that its caller can stop early.
pub type Flood {
  pub readonly steps_to: Map<Cell, Int>,
  pub readonly steps: Int = 0,
  frontier: List<Cell>,
}

pub fn Flood.new(start: Cell) -> Flood {
  Flood { steps_to: Map.of_pairs([(start, 0)]), frontier: [start] }
}

// Spreads as far as it can.
pub fn Flood.fill(start: Cell, can_enter: fn(Cell) -> Bool) -> Flood {
  var flood = Flood.new(start)
  while not flood.is_spent() { flood.spread(can_enter) }
  flood
}

pub fn Flood.is_spent(self) -> Bool { @frontier.is_empty() }

pub fn Flood.spread(edit self, can_enter: fn(Cell) -> Bool) {
  @steps += 1
  for cell in replace(edit @frontier, []) {
    for next in neighbors(cell) {
      if can_enter(next) and not @steps_to.has(next) {
        @steps_to[next] = @steps
        @frontier.push(next)
      }
    }
  }
}

// A shortest route from the start to a cell that's been reached, including both.
pub fn Flood.route_to(self, end: Cell) -> List<Cell> {
  var route: List<Cell> = [end], cell = end
  for steps in reverse 0..@steps_to[end] {
    cell = neighbors(cell).first_where(next => @steps_to.get(next) == steps)
      else panic("each cell was reached from a neighbor")
    route.push(cell)
  }

  route.reversed()
}
