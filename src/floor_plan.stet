// Where a map has room for the robot, and the routes between those cells. The robot covers 3 by 3
// cells, and a step takes it one cell up, down, left or right.
import ./evidence { is_obstacle }
import ./flood { Flood }
import ./geometry { Cell, View }
import ./snapshot { Snapshot }

pub type FloorPlan { view: View, has_room: List<Bool> }

// Only an obstacle takes up room. A cell that's unknown, or off the map, doesn't.
pub fn FloorPlan.new(map: Snapshot) -> FloorPlan {
  var has_room = List.filled(map.cells.size, true)
  for index, evidence in map.cells {
    if not is_obstacle(evidence) { continue }
    for cell in footprint(map.view.cell_at(index)) {
      if map.view.has(cell) { has_room[map.view.index_of(cell)] = false }
    }
  }

  FloorPlan { view: map.view, has_room }
}

// The cells that the robot covers when it's centered on this one.
pub fn footprint(center: Cell) -> List<Cell> {
  List.filled_by(9, at => Cell { x: center.x + at % 3 - 1, y: center.y + at / 3 - 1 })
}

pub fn FloorPlan.fits(self, center: Cell) -> Bool {
  @view.has(center) and @has_room[@view.index_of(center)]
}

// The length of the shortest route, or none if there isn't one. It searches from both ends, so that
// it needn't fill a large map to learn that one end is walled in.
pub fn FloorPlan.steps_between(self, start: Cell, end: Cell) -> Int? {
  var forward = Flood.new(start), backward = Flood.new(end)
  while not forward.steps_to.has(end) {
    if forward.is_spent() or backward.is_spent() { return none }
    forward.spread(cell => @fits(cell))
    backward.spread(cell => @fits(cell))
  }

  forward.steps
}
