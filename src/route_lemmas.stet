// Facts about routes, which the proofs of the search rely on.
import ./geometry { Cell }
import ./routes {
  Route, can_drive, can_drive_within, has_blocked_crossing, has_room, has_route_of, is_cut_off,
  is_route, is_shortest, is_step, leads,
}
import ./snapshot { Snapshot }

// However many gaps a route crosses, it's only cut off if one of those crossings is blocked.
pub proof fn is_cut_off_at_a_crossing(open: Snapshot, closed: Snapshot) {
  claim if is_cut_off(open, closed) { has_blocked_crossing(open, closed) }

  if not has_blocked_crossing(open, closed) {
    prove every route: Route {
      if route.cells.first() is some(start)
          and route.cells.last() is some(end)
          and is_route(route.cells, open, start, end)
          and has_room(closed, start)
          and has_room(closed, end) {
        can_drive(closed, start, end)
      }
    } by {
      goes_round_each_gap(
        route.cells,
        open,
        closed,
        route.cells[0],
        route.cells[route.cells.size - 1],
      )
    }
  }
}

proof fn goes_round_each_gap(
  cells: [Cell],
  open: Snapshot,
  closed: Snapshot,
  start: Cell,
  end: Cell,
) {
  require not has_blocked_crossing(open, closed)
  require is_route(cells, open, start, end) and has_room(closed, start) and has_room(closed, end)
  decreases cells.size
  claim can_drive(closed, start, end)

  // Split the route at the last place before its end where the closed map has room.
  if cells[..cells.size - 1].find_last_where(cell => has_room(closed, cell)) is some(at) {
    goes_round_each_gap(cells[..at + 1], open, closed, start, cells[at])
    goes_round_one_gap(cells[at..], open, closed, cells[at], end)
    drives_on(closed, start, cells[at], end)
  }
}

proof fn goes_round_one_gap(
  cells: [Cell],
  open: Snapshot,
  closed: Snapshot,
  start: Cell,
  end: Cell,
) {
  require not has_blocked_crossing(open, closed)
  require is_route(cells, open, start, end) and has_room(closed, start) and has_room(closed, end)
  require every at in 1..cells.size - 1 { not has_room(closed, cells[at]) }
  claim can_drive(closed, start, end)
}

proof fn drives_on(map: Snapshot, start: Cell, middle: Cell, end: Cell) {
  require can_drive(map, start, middle) and can_drive(map, middle, end)
  claim can_drive(map, start, end)

  prove every first: Route {
    if is_route(first.cells, map, start, middle) { can_drive(map, start, end) }
  } by {
    prove every second: Route {
      if is_route(second.cells, map, middle, end) { can_drive(map, start, end) }
    } by {
      is_a_route(first.cells + second.cells[1..], start, end, cell => has_room(map, cell))
    }
  }
}

proof fn leads_back(cells: [Cell], start: Cell, end: Cell, can_enter: fn(Cell) -> Bool) {
  require leads(cells, start, end, can_enter)
  claim leads(cells.reversed(), end, start, can_enter)
}

pub proof fn is_a_route(cells: [Cell], start: Cell, end: Cell, can_enter: fn(Cell) -> Bool) {
  require leads(cells, start, end, can_enter)
  claim has_route_of(cells.size - 1, start, end, can_enter)
}

pub proof fn one_step_further(
  steps: Int,
  start: Cell,
  from: Cell,
  to: Cell,
  can_enter: fn(Cell) -> Bool,
) {
  require has_route_of(steps, start, from, can_enter) and is_step(from, to) and can_enter(to)
  claim has_route_of(steps + 1, start, to, can_enter)

  prove every route: Route {
    if leads(route.cells, start, from, can_enter) and route.cells.size == steps + 1 {
      has_route_of(steps + 1, start, to, can_enter)
    }
  } by {
    is_a_route(route.cells + [to], start, to, can_enter)
  }
}

pub proof fn stays_put(steps: Int, map: Snapshot, start: Cell) {
  require steps >= 0 and has_room(map, start)
  claim can_drive_within(steps, map, start, start)

  is_a_route([start], start, start, cell => has_room(map, cell))
}

proof fn is_within(steps: Int, cells: [Cell], map: Snapshot, start: Cell, end: Cell) {
  require is_route(cells, map, start, end) and cells.size - 1 <= steps
  claim can_drive_within(steps, map, start, end) and can_drive_within(steps, map, end, start)

  leads_back(cells, start, end, cell => has_room(map, cell))
}

pub proof fn drives_back(steps: Int, map: Snapshot, start: Cell, end: Cell) {
  claim can_drive_within(steps, map, start, end) == can_drive_within(steps, map, end, start)

  prove every route: Route {
    if is_route(route.cells, map, start, end) and route.cells.size - 1 <= steps {
      can_drive_within(steps, map, end, start)
    }
  } by {
    is_within(steps, route.cells, map, start, end)
  }
}

pub proof fn adds_up(map: Snapshot, start: Cell, steps: Int, middle: Cell, more: Int, end: Cell) {
  require can_drive_within(steps, map, start, middle) and can_drive_within(more, map, middle, end)
  claim can_drive_within(steps + more, map, start, end)

  prove every first: Route {
    if is_route(first.cells, map, start, middle) and first.cells.size - 1 <= steps {
      can_drive_within(steps + more, map, start, end)
    }
  } by {
    prove every second: Route {
      if is_route(second.cells, map, middle, end) and second.cells.size - 1 <= more {
        can_drive_within(steps + more, map, start, end)
      }
    } by {
      leads_on(first.cells, second.cells, start, middle, end, cell => has_room(map, cell))
    }
  }
}

proof fn leads_on(
  first: [Cell],
  second: [Cell],
  start: Cell,
  middle: Cell,
  end: Cell,
  can_enter: fn(Cell) -> Bool,
) {
  require leads(first, start, middle, can_enter) and leads(second, middle, end, can_enter)
  claim leads(first + second[1..], start, end, can_enter)
}

// Two places are within some steps of each other exactly when a third divides those steps.
pub proof fn meets_on_the_way(map: Snapshot, start: Cell, steps: Int, end: Cell, more: Int) {
  require steps >= 0 and more >= 0
  claim can_drive_within(steps + more, map, start, end) == can_meet(map, start, steps, end, more)

  prove every middle: Cell {
    if can_drive_within(steps, map, start, middle) and can_drive_within(more, map, end, middle) {
      can_drive_within(steps + more, map, start, end)
    }
  } by {
    adds_up(map, start, steps, middle, more, end)
  }

  prove every route: Route {
    if is_route(route.cells, map, start, end) and route.cells.size - 1 <= steps + more {
      can_meet(map, start, steps, end, more)
    }
  } by {
    at = min(steps, route.cells.size - 1)
    is_within(steps, route.cells[..at + 1], map, start, route.cells[at])
    is_within(more, route.cells[at..], map, route.cells[at], end)
  }
}

spec fn can_meet(map: Snapshot, start: Cell, steps: Int, end: Cell, more: Int) -> Bool {
  any middle: Cell {
    can_drive_within(steps, map, start, middle) and can_drive_within(more, map, end, middle)
  }
}

pub proof fn arrives_from_a_neighbor(steps: Int, map: Snapshot, start: Cell, end: Cell) {
  require steps >= 0
  claim can_drive_within(steps + 1, map, start, end)
    == (has_room(map, end) and any from: Cell {
      (from == end or is_step(from, end)) and can_drive_within(steps, map, start, from)
    })

  meets_on_the_way(map, start, steps, end, 1)
  prove every from: Cell {
    can_drive_within(1, map, end, from)
      == (has_room(map, end) and has_room(map, from) and (from == end or is_step(from, end)))
  } by {
    is_one_step_away(map, end, from)
  }
}

proof fn is_one_step_away(map: Snapshot, start: Cell, end: Cell) {
  claim can_drive_within(1, map, start, end)
    == (has_room(map, start) and has_room(map, end) and (start == end or is_step(start, end)))

  if has_room(map, start) and has_room(map, end) {
    stays_put(1, map, start)
    if is_step(start, end) { is_within(1, [start, end], map, start, end) }
  }
}

// If one more step reaches nothing new, no number of them does.
pub proof fn goes_no_further(steps: Int, map: Snapshot, start: Cell) {
  require steps >= 0 and every cell: Cell {
    can_drive_within(steps + 1, map, start, cell) == can_drive_within(steps, map, start, cell)
  }

  claim every cell: Cell {
    can_drive(map, start, cell) == can_drive_within(steps, map, start, cell)
  }

  prove every route: Route {
    if route.cells.last() is some(end) and is_route(route.cells, map, start, end) {
      can_drive_within(steps, map, start, end)
    }
  } by {
    ends_within(steps, route.cells, map, start, route.cells[route.cells.size - 1])
  }
}

proof fn ends_within(steps: Int, cells: [Cell], map: Snapshot, start: Cell, end: Cell) {
  require steps >= 0 and is_route(cells, map, start, end) and every cell: Cell {
    can_drive_within(steps + 1, map, start, cell) == can_drive_within(steps, map, start, cell)
  }

  decreases cells.size
  claim can_drive_within(steps, map, start, end)

  if cells.size > 1 {
    ends_within(steps, cells[..cells.size - 1], map, start, cells[cells.size - 2])
    arrives_from_a_neighbor(steps, map, start, end)
  }
}

// No route joins a place that the robot can get to with one that it can't.
pub proof fn are_apart(map: Snapshot, from: Cell, start: Cell, end: Cell) {
  require can_drive(map, from, start) != can_drive(map, from, end)
  claim is_shortest(none, map, start, end)

  prove every route: Route { not is_route(route.cells, map, start, end) } by {
    if is_route(route.cells, map, start, end) {
      is_within(route.cells.size, route.cells, map, start, end)
      if can_drive(map, from, start) {
        drives_on(map, from, start, end)
      } else {
        drives_on(map, from, end, start)
      }
    }
  }
}
