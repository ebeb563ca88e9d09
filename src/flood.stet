// Searches outward from a cell, through whichever cells its caller lets it enter.
import ./geometry { Cell }
import ./routes { has_route_of, is_step, leads }
import ./route_lemmas

pub fn neighbors(cell: Cell) -> [Cell; 4] {
  claim every next: Cell { result.has(next) == is_step(cell, next) }

  [
    Cell { x: cell.x, y: cell.y - 1 },
    Cell { x: cell.x - 1, y: cell.y },
    Cell { x: cell.x + 1, y: cell.y },
    Cell { x: cell.x, y: cell.y + 1 },
  ]
}

// A breadth-first search, which spreads one step at a time so that its caller can stop early.
pub type Flood {
  pub readonly start: ProofOnly<Cell>,
  pub readonly steps_to: Map<Cell, Int>,
  pub readonly steps: Int = 0,
  frontier: List<Cell>,
}
  // The frontier is the cells that the last step reached, and each cell leads back to the start.
  claim @steps_to.get(@start) == 0
  claim every _, steps in @steps_to { 0 <= steps <= @steps }
  claim every cell: Cell { @frontier.has(cell) == (@steps_to.get(cell) == @steps) }
  claim every cell, steps in @steps_to {
    cell == @start or follows_a_neighbor(@steps_to, cell, steps)
  }

spec fn follows_a_neighbor(steps_to: Map<Cell, Int>, cell: Cell, steps: Int) -> Bool {
  any from: Cell {
    is_step(from, cell) and steps_to.get(from) is some(before) and before == steps - 1
  }
}

// It has entered only the cells that it may, and has passed over none of those.
pub spec fn Flood.keeps_to(self, can_enter: fn(Cell) -> Bool) -> Bool {
  (every cell, _ in @steps_to { can_enter(cell) }) and every cell, steps in @steps_to {
    every next: Cell {
      if steps < @steps and is_step(cell, next) and can_enter(next) {
        @steps_to.get(next) is some(after) and after <= steps + 1
      }
    }
  }
}

pub fn Flood.new(start: Cell) -> Flood {
  claim result.start == start and result.steps == 0
  claim every cell: Cell { result.steps_to.has(cell) == (cell == start) }

  Flood { start: proof_only(start), steps_to: Map.of_pairs([(start, 0)]), frontier: [start] }
}

// Spreads as far as it can.
pub fn Flood.fill(start: Cell, can_enter: fn(Cell) -> Bool) -> Flood {
  proved require can_enter(start)
  claim result.start == start and result.is_spent() and result.keeps_to(can_enter)

  var flood = Flood.new(start)
  while not flood.is_spent() { flood.spread(can_enter) }
  flood
}

// Spreads for this many steps, or until it's spent.
pub fn Flood.within(steps: Size, start: Cell, can_enter: fn(Cell) -> Bool) -> Flood {
  proved require can_enter(start)
  claim result.start == start and result.keeps_to(can_enter)
  claim result.steps == steps or (result.steps < steps and result.is_spent())

  var flood = Flood.new(start)
  while flood.steps < steps and not flood.is_spent() { flood.spread(can_enter) }
  flood
}

pub fn Flood.is_spent(self) -> Bool {
  claim result == every _, steps in @steps_to { steps < @steps }

  @frontier.is_empty()
}

pub fn Flood.spread(edit self, can_enter: fn(Cell) -> Bool) {
  claim @start == old @start and @steps == old @steps + 1
  claim every cell: Cell {
    if (old @steps_to).has(cell) {
      @steps_to.get(cell) == (old @steps_to).get(cell)
    } else {
      (@steps_to.get(cell) else @steps) == @steps
    }
  }

  claim if (old self).keeps_to(can_enter) { @keeps_to(can_enter) }

  @steps += 1
  edge = replace(edit @frontier, [])
  for done, cell in edge {
    invariant has_spread(old @steps_to, @steps_to, @frontier, @steps, edge, can_enter)
    invariant every from in edge[..done] {
      every next: Cell {
        if is_step(from, next) and can_enter(next) { @steps_to.has(next) }
      }
    }

    nearby = neighbors(cell)
    for at, next in nearby {
      invariant has_spread(old @steps_to, @steps_to, @frontier, @steps, edge, can_enter)
      invariant every from in edge[..done] {
        every other: Cell {
          if is_step(from, other) and can_enter(other) { @steps_to.has(other) }
        }
      }

      invariant every other in nearby[..at] {
        if can_enter(other) { @steps_to.has(other) }
      }

      if can_enter(next) and not @steps_to.has(next) {
        @steps_to[next] = @steps
        @frontier.push(next)
      }
    }
  }
}

// What's been added so far is the new frontier, and each of its cells is beside the old one.
spec fn has_spread(
  before: Map<Cell, Int>,
  now: Map<Cell, Int>,
  added: [Cell],
  steps: Int,
  edge: [Cell],
  can_enter: fn(Cell) -> Bool,
) -> Bool {
  every cell: Cell {
    if added.has(cell) {
      not before.has(cell)
        and now.get(cell) is some(found)
        and found == steps
        and can_enter(cell)
        and any from in edge { is_step(from, cell) }
    } else {
      now.get(cell) == before.get(cell)
    }
  }
}

// A shortest route from the start to a cell that's been reached, including both.
pub fn Flood.route_to(self, end: Cell) -> List<Cell> {
  claim leads(result, @start, end, cell => @steps_to.has(cell))
  claim result.size == @steps_to[end] + 1

  var route: List<Cell> = [end], cell = end
  for steps in reverse 0..@steps_to[end] {
    invariant @steps_to.get(cell) == steps and route.size == @steps_to[end] - steps + 1
    invariant leads(route, end, cell, next => @steps_to.has(next))

    cell = neighbors(cell).first_where(next => @steps_to.get(next) == steps)
      else panic("each cell was reached from a neighbor")
    route.push(cell)
  }

  route.reversed()
}

// No route gets to a cell sooner than the flood did, and it misses none that's within its reach.
pub proof fn misses_no_route(flood: Flood, cells: [Cell], end: Cell, can_enter: fn(Cell) -> Bool) {
  require flood.keeps_to(can_enter) and leads(cells, flood.start, end, can_enter)
  claim if cells.size - 1 <= flood.steps or flood.is_spent() {
    flood.steps_to.get(end) is some(steps) and steps <= cells.size - 1
  }

  if cells.size > 1 {
    misses_no_route(flood, cells[..cells.size - 1], cells[cells.size - 2], can_enter)
  }
}

// Each cell that it has reached has a route of just that many steps.
pub proof fn has_a_route(flood: Flood, end: Cell, can_enter: fn(Cell) -> Bool) {
  require flood.keeps_to(can_enter) and flood.steps_to.has(end)
  decreases flood.steps_to[end]
  claim has_route_of(flood.steps_to[end], flood.start, end, can_enter)

  steps = flood.steps_to[end]
  if end == flood.start {
    route_lemmas.is_a_route([end], end, end, can_enter)
  } else {
    prove every from: Cell {
      if is_step(from, end) and flood.steps_to.get(from) is some(before) and before == steps - 1 {
        has_route_of(steps, flood.start, end, can_enter)
      }
    } by {
      has_a_route(flood, from, can_enter)
      route_lemmas.one_step_further(steps - 1, flood.start, from, end, can_enter)
    }
  }
}
