// Where a map has room for the robot, and the routes between those cells. The robot covers 3 by 3
// cells, and a step takes it one cell up, down, left or right.
import ./evidence { is_obstacle, unknown }
import ./flood { Flood, has_a_route, meets_if_either_is_spent, misses_no_route }
import ./geometry { Cell, View }
import ./routes { Route, covers, has_room, is_route, is_shortest }
import ./snapshot { Snapshot }

pub type FloorPlan { pub readonly map: ProofOnly<Snapshot>, view: View, room: List<Bool> }
  claim @view == @map.view and @room.size == @view.side * @view.side
  claim every cell: Cell {
    if @view.has(cell) { @room[@view.index_of(cell)] == has_room(@map, cell) }
  }

// Only an obstacle takes up room. A cell that's unknown, or off the map, doesn't.
pub fn FloorPlan.new(map: Snapshot) -> FloorPlan {
  claim result.map == map

  var room = List.filled(map.cells.size, true)
  for index, evidence in map.cells {
    invariant every center: Cell {
      if map.view.has(center) {
        room[map.view.index_of(center)] == every cell: Cell {
          if covers(center, cell) and map.view.has(cell) and map.view.index_of(cell) < index {
            (map.at(cell) else 0) <= 0
          }
        }
      }
    }

    if not is_obstacle(evidence) { continue }
    take_up_room(edit room, map.view, map.view.cell_at(index))
  }

  FloorPlan { map: proof_only(map), view: map.view, room }
}

fn take_up_room(edit room: [Bool], view: View, obstacle: Cell) {
  require room.size == view.side * view.side
  claim every center: Cell {
    if view.has(center) {
      room[view.index_of(center)]
        == ((old room)[view.index_of(center)] and not covers(center, obstacle))
    }
  }

  nearby = footprint(obstacle)
  for at, cell in nearby {
    invariant every center: Cell {
      if view.has(center) {
        room[view.index_of(center)]
          == ((old room)[view.index_of(center)] and not nearby[..at].has(center))
      }
    }

    if view.has(cell) { room[view.index_of(cell)] = false }
  }
}

// The cells that the robot covers when it's centered on this one.
pub fn footprint(center: Cell) -> List<Cell> {
  claim every cell: Cell { result.has(cell) == covers(center, cell) }

  List.filled_by(9, at => Cell { x: center.x + at % 3 - 1, y: center.y + at / 3 - 1 })
}

// For a single cell, this is much quicker than making a plan of the whole map.
pub fn fits_on(map: Snapshot, center: Cell) -> Bool {
  claim result == has_room(map, center)

  map.view.has(center) and not footprint(center).any(cell => is_obstacle(map.at(cell) else unknown))
}

pub fn FloorPlan.fits(self, center: Cell) -> Bool {
  claim result == has_room(@map, center)

  @view.has(center) and @room[@view.index_of(center)]
}

// The length of the shortest route, or none if there isn't one. It searches from both ends, so that
// it needn't fill a large map to learn that one end is walled in.
pub fn FloorPlan.steps_between(self, start: Cell, end: Cell) -> Int? {
  require @fits(start) and @fits(end)
  claim is_shortest(result, @map, start, end)

  var forward = Flood.new(start), backward = Flood.new(end)
  while not forward.steps_to.has(end) {
    invariant forward.start == start and forward.keeps_to(cell => has_room(@map, cell))

    // The two floods keep in step, which is why either can show that there's no route.
    invariant backward.steps == forward.steps
    invariant (forward.steps_to.get(end) else forward.steps) == forward.steps

    if forward.is_spent() or backward.is_spent() {
      prove every route: Route { not is_route(route.cells, @map, start, end) } by {
        meets_if_either_is_spent(forward, backward, route.cells, cell => has_room(@map, cell))
      }

      return none
    }

    forward.spread(cell => @fits(cell))
    backward.spread(cell => @fits(cell))
  }

  proof has_a_route(forward, end, cell => has_room(@map, cell))
  prove every route: Route {
    if is_route(route.cells, @map, start, end) { forward.steps < route.cells.size }
  } by {
    misses_no_route(forward, route.cells, end, cell => has_room(@map, cell))
  }

  forward.steps
}
