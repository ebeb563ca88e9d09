// The terms that the claims about passages are stated in. None of this runs, and it shares no code
// with the search that it judges.
import ./geometry { Cell }
import ./snapshot { Snapshot }

// Whether the robot, which is 3 by 3 cells, covers this cell.
pub spec fn covers(center: Cell, cell: Cell) -> Bool {
  -1 <= cell.x - center.x <= 1 and -1 <= cell.y - center.y <= 1
}

// The robot's center is on the map, and it covers no cell with evidence above 0.
pub spec fn has_room(map: Snapshot, center: Cell) -> Bool {
  map.view.has(center) and every cell: Cell {
    if covers(center, cell) { (map.at(cell) else 0) <= 0 }
  }
}

// A step goes one cell up, down, left or right.
pub spec fn is_step(from: Cell, to: Cell) -> Bool {
  (from.x - to.x).abs() + (from.y - to.y).abs() == 1
}

// A list of cells of any length, for claims about every route that there could be.
pub spec data Route { cells: List<Cell> }

// The cells lead step by step from start to end, and each can be entered.
pub spec fn leads(cells: [Cell], start: Cell, end: Cell, can_enter: fn(Cell) -> Bool) -> Bool {
  cells.size > 0
    and cells[0] == start
    and cells[cells.size - 1] == end
    and (every cell in cells { can_enter(cell) })
    and (every at in 1..cells.size { is_step(cells[at - 1], cells[at]) })
}

pub spec fn has_route_of(steps: Int, start: Cell, end: Cell, can_enter: fn(Cell) -> Bool) -> Bool {
  any route: Route {
    leads(route.cells, start, end, can_enter) and route.cells.size == steps + 1
  }
}

// The robot can drive along these cells on this map.
pub spec fn is_route(cells: [Cell], map: Snapshot, start: Cell, end: Cell) -> Bool {
  leads(cells, start, end, cell => has_room(map, cell))
}

// The shortest route has this many steps, or if that's none, there's no route.
pub spec fn is_shortest(steps: Int?, map: Snapshot, start: Cell, end: Cell) -> Bool {
  (if steps is some(count) { has_route_of(count, start, end, cell => has_room(map, cell)) })
    and every route: Route {
      if is_route(route.cells, map, start, end) {
        steps is some(fewest) and fewest < route.cells.size
      }
    }
}

pub spec fn can_drive_within(steps: Int, map: Snapshot, start: Cell, end: Cell) -> Bool {
  any route: Route {
    is_route(route.cells, map, start, end) and route.cells.size - 1 <= steps
  }
}

// The map has room at both ends of these cells, but any route between them is over 12 steps longer.
// This spells out the limit instead of sharing passages.stet's, so that a slip there is caught.
pub spec fn blocks(map: Snapshot, cells: [Cell]) -> Bool {
  cells.first() is some(start)
    and cells.last() is some(end)
    and has_room(map, start)
    and has_room(map, end)
    and not can_drive_within(cells.size - 1 + 12, map, start, end)
}

// The robot can drive along these cells on the open map, and the closed one blocks that.
pub spec fn is_blocked(cells: [Cell], open: Snapshot, closed: Snapshot) -> Bool {
  blocks(closed, cells) and is_route(cells, open, cells[0], cells[cells.size - 1])
}

// A blocked route that crosses a single gap: the closed map has no room between its ends.
pub spec fn is_blocked_crossing(cells: [Cell], open: Snapshot, closed: Snapshot) -> Bool {
  cells.size > 2
    and is_blocked(cells, open, closed)
    and every at in 1..cells.size - 1 { not has_room(closed, cells[at]) }
}

pub spec fn can_drive(map: Snapshot, start: Cell, end: Cell) -> Bool {
  any route: Route { is_route(route.cells, map, start, end) }
}

// The robot could drive between two places on the open map but not on the closed one, though that
// has room for it at both.
pub spec fn is_cut_off(open: Snapshot, closed: Snapshot) -> Bool {
  any start: Cell {
    any end: Cell {
      can_drive(open, start, end)
        and has_room(closed, start)
        and has_room(closed, end)
        and not can_drive(closed, start, end)
    }
  }
}

pub spec fn has_blocked_crossing(open: Snapshot, closed: Snapshot) -> Bool {
  any crossing: Route { is_blocked_crossing(crossing.cells, open, closed) }
}

// However many gaps a route crosses, it's only cut off if one of those crossings is blocked.
pub proof fn is_cut_off_at_a_crossing(open: Snapshot, closed: Snapshot) {
  claim if is_cut_off(open, closed) { has_blocked_crossing(open, closed) }

  if not has_blocked_crossing(open, closed) {
    prove every route: Route {
      if route.cells.first() is some(start)
          and route.cells.last() is some(end)
          and is_route(route.cells, open, start, end)
          and has_room(closed, start)
          and has_room(closed, end) {
        can_drive(closed, start, end)
      }
    } by {
      goes_round_each_gap(
        route.cells,
        open,
        closed,
        route.cells[0],
        route.cells[route.cells.size - 1],
      )
    }
  }
}

proof fn goes_round_each_gap(
  cells: [Cell],
  open: Snapshot,
  closed: Snapshot,
  start: Cell,
  end: Cell,
) {
  require not has_blocked_crossing(open, closed)
  require is_route(cells, open, start, end) and has_room(closed, start) and has_room(closed, end)
  decreases cells.size
  claim can_drive(closed, start, end)

  if cells.size == 1 {
    is_a_route(cells, start, end, cell => has_room(closed, cell))
  } else if cells[..cells.size - 1].find_last_where(cell => has_room(closed, cell)) is some(at) {
    goes_round_each_gap(cells[..at + 1], open, closed, start, cells[at])
    goes_round_one_gap(cells[at..], open, closed, cells[at], end)
    drives_on(closed, start, cells[at], end)
  }
}

proof fn goes_round_one_gap(
  cells: [Cell],
  open: Snapshot,
  closed: Snapshot,
  start: Cell,
  end: Cell,
) {
  require not has_blocked_crossing(open, closed)
  require is_route(cells, open, start, end) and has_room(closed, start) and has_room(closed, end)
  require every at in 1..cells.size - 1 { not has_room(closed, cells[at]) }
  claim can_drive(closed, start, end)

  prove not is_blocked_crossing(Route { cells }.cells, open, closed)

  if cells.size <= 2 {
    is_a_route(cells, start, end, cell => has_room(closed, cell))
  }
}

proof fn drives_on(map: Snapshot, start: Cell, middle: Cell, end: Cell) {
  require can_drive(map, start, middle) and can_drive(map, middle, end)
  claim can_drive(map, start, end)

  prove every first: Route {
    if is_route(first.cells, map, start, middle) { can_drive(map, start, end) }
  } by {
    prove every second: Route {
      if is_route(second.cells, map, middle, end) { can_drive(map, start, end) }
    } by {
      is_a_route(first.cells + second.cells[1..], start, end, cell => has_room(map, cell))
    }
  }
}

pub proof fn blocks_both_ways(map: Snapshot, cells: [Cell]) {
  require blocks(map, cells)
  claim blocks(map, cells.reversed())

  (start, end) = (cells[0], cells[cells.size - 1])
  prove every route: Route {
    if is_route(route.cells, map, end, start) { route.cells.size > cells.size + 12 }
  } by {
    leads_back(route.cells, end, start, cell => has_room(map, cell))
    is_a_route(route.cells.reversed(), start, end, cell => has_room(map, cell))
  }
}

pub proof fn leads_back(cells: [Cell], start: Cell, end: Cell, can_enter: fn(Cell) -> Bool) {
  require leads(cells, start, end, can_enter)
  claim leads(cells.reversed(), end, start, can_enter)
}

pub proof fn is_a_route(cells: [Cell], start: Cell, end: Cell, can_enter: fn(Cell) -> Bool) {
  require leads(cells, start, end, can_enter)
  claim has_route_of(cells.size - 1, start, end, can_enter)

  prove leads(Route { cells }.cells, start, end, can_enter)
}

pub proof fn one_step_further(
  steps: Int,
  start: Cell,
  from: Cell,
  to: Cell,
  can_enter: fn(Cell) -> Bool,
) {
  require has_route_of(steps, start, from, can_enter) and is_step(from, to) and can_enter(to)
  claim has_route_of(steps + 1, start, to, can_enter)

  prove every route: Route {
    if leads(route.cells, start, from, can_enter) and route.cells.size == steps + 1 {
      has_route_of(steps + 1, start, to, can_enter)
    }
  } by {
    is_a_route(route.cells + [to], start, to, can_enter)
  }
}
