// Facts about routes, which the proofs of the search rely on.
import ./geometry { Cell }
import ./routes {
  Route, blocks, can_drive, has_blocked_crossing, has_room, has_route_of, is_blocked_crossing,
  is_cut_off, is_route, is_step, leads,
}
import ./snapshot { Snapshot }

// However many gaps a route crosses, it's only cut off if one of those crossings is blocked.
pub proof fn is_cut_off_at_a_crossing(open: Snapshot, closed: Snapshot) {
  claim if is_cut_off(open, closed) { has_blocked_crossing(open, closed) }

  if not has_blocked_crossing(open, closed) {
    prove every route: Route {
      if route.cells.first() is some(start)
          and route.cells.last() is some(end)
          and is_route(route.cells, open, start, end)
          and has_room(closed, start)
          and has_room(closed, end) {
        can_drive(closed, start, end)
      }
    } by {
      goes_round_each_gap(
        route.cells,
        open,
        closed,
        route.cells[0],
        route.cells[route.cells.size - 1],
      )
    }
  }
}

proof fn goes_round_each_gap(
  cells: [Cell],
  open: Snapshot,
  closed: Snapshot,
  start: Cell,
  end: Cell,
) {
  require not has_blocked_crossing(open, closed)
  require is_route(cells, open, start, end) and has_room(closed, start) and has_room(closed, end)
  decreases cells.size
  claim can_drive(closed, start, end)

  // Split the route at the last place before its end where the closed map has room.
  if cells[..cells.size - 1].find_last_where(cell => has_room(closed, cell)) is some(at) {
    goes_round_each_gap(cells[..at + 1], open, closed, start, cells[at])
    goes_round_one_gap(cells[at..], open, closed, cells[at], end)
    drives_on(closed, start, cells[at], end)
  }
}

proof fn goes_round_one_gap(
  cells: [Cell],
  open: Snapshot,
  closed: Snapshot,
  start: Cell,
  end: Cell,
) {
  require not has_blocked_crossing(open, closed)
  require is_route(cells, open, start, end) and has_room(closed, start) and has_room(closed, end)
  require every at in 1..cells.size - 1 { not has_room(closed, cells[at]) }
  claim can_drive(closed, start, end)
}

proof fn drives_on(map: Snapshot, start: Cell, middle: Cell, end: Cell) {
  require can_drive(map, start, middle) and can_drive(map, middle, end)
  claim can_drive(map, start, end)

  prove every first: Route {
    if is_route(first.cells, map, start, middle) { can_drive(map, start, end) }
  } by {
    prove every second: Route {
      if is_route(second.cells, map, middle, end) { can_drive(map, start, end) }
    } by {
      is_a_route(first.cells + second.cells[1..], start, end, cell => has_room(map, cell))
    }
  }
}

pub proof fn blocks_both_ways(map: Snapshot, cells: [Cell]) {
  require blocks(map, cells)
  claim blocks(map, cells.reversed())

  (start, end) = (cells[0], cells[cells.size - 1])
  prove every route: Route {
    if is_route(route.cells, map, end, start) { route.cells.size > cells.size + 12 }
  } by {
    leads_back(route.cells, end, start, cell => has_room(map, cell))
  }
}

pub proof fn leads_back(cells: [Cell], start: Cell, end: Cell, can_enter: fn(Cell) -> Bool) {
  require leads(cells, start, end, can_enter)
  claim leads(cells.reversed(), end, start, can_enter)
}

pub proof fn is_a_route(cells: [Cell], start: Cell, end: Cell, can_enter: fn(Cell) -> Bool) {
  require leads(cells, start, end, can_enter)
  claim has_route_of(cells.size - 1, start, end, can_enter)
}

pub proof fn one_step_further(
  steps: Int,
  start: Cell,
  from: Cell,
  to: Cell,
  can_enter: fn(Cell) -> Bool,
) {
  require has_route_of(steps, start, from, can_enter) and is_step(from, to) and can_enter(to)
  claim has_route_of(steps + 1, start, to, can_enter)

  prove every route: Route {
    if leads(route.cells, start, from, can_enter) and route.cells.size == steps + 1 {
      has_route_of(steps + 1, start, to, can_enter)
    }
  } by {
    is_a_route(route.cells + [to], start, to, can_enter)
  }
}
