// Finds the passages that only one of the maps leaves open.
//
// A gap is a connected patch of cells where the robot fits on one map and not on the other. Its
// mouths are the cells beside it where the robot fits on both. The gap is a passage if it joins two
// mouths between which the other map has no route, or only a much longer one.
import ./floor_plan { FloorPlan, footprint }
import ./geometry { Cell }
import ./maps { Maps, Version }
import ./flood { Flood, neighbors }

// Stepping round a person or a post takes up to this many extra steps, and blocks nothing.
const max_sidestep = 12

pub data Passage {
  open_on: Version,
  gap: List<Cell>,
  route: List<Cell>,  // The shortest crossing that's blocked, from one mouth to another.
  way_round: Int?,    // The steps between the route's ends on the other map, if it has any route.
}

pub fn find(maps: Maps) -> List<Passage> {
  // The robot's room can only differ next to a cell that does.
  suspects = maps.differences().flat_map(cell => footprint(cell))
  old_plan = FloorPlan.new(maps.old_map)
  new_plan = FloorPlan.new(maps.new_map)
  open_only_on(:old_map, old_plan, new_plan, suspects)
    + open_only_on(:new_map, new_plan, old_plan, suspects)
}

fn open_only_on(
  open_on: Version,
  open: FloorPlan,
  closed: FloorPlan,
  suspects: [Cell],
) -> List<Passage> {
  var passages = List<Passage>(), seen = Set<Cell>()
  for suspect in suspects {
    if seen.has(suspect) or not is_in_gap(suspect, open, closed) { continue }
    gap = Flood.fill(suspect, cell => is_in_gap(cell, open, closed)).steps_to.keys()
    seen.extend(gap)
    route = shortest_blocked_crossing(gap, open, closed) else continue
    way_round = closed.steps_between(route[0], route[route.size - 1])
    passages.push(Passage { open_on, gap, route, way_round })
  }

  passages
}

fn is_in_gap(cell: Cell, open: FloorPlan, closed: FloorPlan) -> Bool {
  open.fits(cell) and not closed.fits(cell)
}

fn shortest_blocked_crossing(gap: [Cell], open: FloorPlan, closed: FloorPlan) -> List<Cell>? {
  var region = Set.of(gap), mouths = List<Cell>()
  for cell in gap {
    for next in neighbors(cell) {
      if open.fits(next) and not region.has(next) {
        region.add(next)
        mouths.push(next)
      }
    }
  }

  var crossings = List<List<Cell>>()
  for index, start in mouths {
    through = Flood.fill(start, cell => region.has(cell))
    var around = Flood.new(start)
    for end in mouths[index + 1..] {
      allowed = through.steps_to[end] + max_sidestep
      while around.steps < allowed and not around.steps_to.has(end) {
        around.spread(cell => closed.fits(cell))
      }

      if not (around.steps_to.get(end) is some(steps) and steps <= allowed) {
        crossings.push(through.route_to(end))
      }
    }
  }

  crossings.min_by(route => route.size)
}
