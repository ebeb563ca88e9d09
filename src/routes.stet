// The terms that the claims about passages are stated in. None of this runs, and it shares no code
// with the search that it judges.
import ./geometry { Cell }
import ./snapshot { Snapshot }

// Whether the robot, which is 3 by 3 cells, covers this cell.
pub spec fn covers(center: Cell, cell: Cell) -> Bool {
  -1 <= cell.x - center.x <= 1 and -1 <= cell.y - center.y <= 1
}

// The robot's center is on the map, and it covers no cell with evidence above 0.
pub spec fn has_room(map: Snapshot, center: Cell) -> Bool {
  map.view.has(center) and every cell: Cell {
    if covers(center, cell) { (map.at(cell) else 0) <= 0 }
  }
}
