// The terms that the claims about passages are stated in. None of this runs, and it shares no code
// with the search that it judges.
import ./geometry { Cell }
import ./snapshot { Snapshot }
import ./route_lemmas

// Whether the robot, which is 3 by 3 cells, covers this cell.
pub spec fn covers(center: Cell, cell: Cell) -> Bool {
  -1 <= cell.x - center.x <= 1 and -1 <= cell.y - center.y <= 1
}

// The robot's center is on the map, and it covers no cell with evidence above 0.
pub spec fn has_room(map: Snapshot, center: Cell) -> Bool {
  map.view.has(center) and every cell: Cell {
    if covers(center, cell) { (map.at(cell) else 0) <= 0 }
  }
}

// A step goes one cell up, down, left or right.
pub spec fn is_step(from: Cell, to: Cell) -> Bool {
  (from.x - to.x).abs() + (from.y - to.y).abs() == 1
}

// A list of cells of any length, for claims about every route that there could be.
pub spec data Route { cells: List<Cell> }

// The cells lead step by step from start to end, and each can be entered.
pub spec fn leads(cells: [Cell], start: Cell, end: Cell, can_enter: fn(Cell) -> Bool) -> Bool {
  cells.size > 0
    and cells[0] == start
    and cells[cells.size - 1] == end
    and (every cell in cells { can_enter(cell) })
    and (every at in 1..cells.size { is_step(cells[at - 1], cells[at]) })
}

// Some route has exactly this many steps.
pub spec fn has_route_of(steps: Int, start: Cell, end: Cell, can_enter: fn(Cell) -> Bool) -> Bool {
  any route: Route {
    leads(route.cells, start, end, can_enter) and route.cells.size == steps + 1
  }
}

// The robot can drive along these cells on this map.
pub spec fn is_route(cells: [Cell], map: Snapshot, start: Cell, end: Cell) -> Bool {
  leads(cells, start, end, cell => has_room(map, cell))
}

// The shortest route has this many steps, or if that's none, there's no route.
pub spec fn is_shortest(steps: Int?, map: Snapshot, start: Cell, end: Cell) -> Bool {
  (if steps is some(count) { has_route_of(count, start, end, cell => has_room(map, cell)) })
    and every route: Route {
      if is_route(route.cells, map, start, end) {
        steps is some(fewest) and fewest < route.cells.size
      }
    }
}

// Some route has at most this many steps.
pub spec fn can_drive_within(steps: Int, map: Snapshot, start: Cell, end: Cell) -> Bool {
  any route: Route {
    is_route(route.cells, map, start, end) and route.cells.size - 1 <= steps
  }
}

// The map has room at both ends of these cells, but any route between them is over 12 steps longer.
// This spells out the limit instead of sharing gaps.stet's, so that a slip there is caught.
pub spec fn blocks(map: Snapshot, cells: [Cell]) -> Bool {
  cells.first() is some(start)
    and cells.last() is some(end)
    and has_room(map, start)
    and has_room(map, end)
    and not can_drive_within(cells.size - 1 + 12, map, start, end)
}

// The robot can drive along these cells on the open map, and the closed one blocks that.
pub spec fn is_blocked(cells: [Cell], open: Snapshot, closed: Snapshot) -> Bool {
  blocks(closed, cells) and is_route(cells, open, cells[0], cells[cells.size - 1])
}

// The cells are a route that stays in the region, and the closed map blocks it.
pub spec fn is_blocked_in(region: Set<Cell>, cells: [Cell], closed: Snapshot) -> Bool {
  blocks(closed, cells) and leads(cells, cells[0], cells[cells.size - 1], cell => region.has(cell))
}

// A blocked route that crosses a single gap: the closed map has no room between its ends.
pub spec fn is_blocked_crossing(cells: [Cell], open: Snapshot, closed: Snapshot) -> Bool {
  cells.size > 2
    and is_blocked(cells, open, closed)
    and every at in 1..cells.size - 1 { not has_room(closed, cells[at]) }
}

pub spec fn can_drive(map: Snapshot, start: Cell, end: Cell) -> Bool {
  any route: Route { is_route(route.cells, map, start, end) }
}

// The robot could drive between two places on the open map but not on the closed one, though that
// has room for it at both.
pub spec fn is_cut_off(open: Snapshot, closed: Snapshot) -> Bool {
  any start: Cell {
    any end: Cell {
      can_drive(open, start, end)
        and has_room(closed, start)
        and has_room(closed, end)
        and not can_drive(closed, start, end)
    }
  }
}

pub spec fn has_blocked_crossing(open: Snapshot, closed: Snapshot) -> Bool {
  any crossing: Route { is_blocked_crossing(crossing.cells, open, closed) }
}
