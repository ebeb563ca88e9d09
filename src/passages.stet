// Finds the passages that only one of the maps leaves open.
//
// A gap is a patch of cells where the robot fits on one map, the open one, and not on the closed
// one. A crossing is a route through it, between two places where the robot fits on both. The gap
// is a passage if the closed map blocks a crossing, by having no way round, or only one that's over
// `gaps.max_sidestep` steps longer.
//
// `find` runs after each scan whose maps differ:
// 1. floor_plan.stet works out where each map has room for the robot.
// 2. gaps.stet fills in each gap that's beside a differing cell.
// 3. crossings.stet finds that gap's shortest blocked crossing, if it has one.
// 4. surveys.stet speeds that up, by ruling out the crossings that have a way round close by.
// The last three all use flood.stet, a plain search that suits small areas.
//
// `find` only learns that a way round is too long. For a passage that's drawn, `ways_round` has
// trips.stet measure it, with a search of its own that suits a whole map.
//
// The claims are in the terms of routes.stet, and their proofs use route_lemmas.stet.
import ./crossings
import ./floor_plan { FloorPlan, footprint }
import ./gaps { Gap, is_in_gap }
import ./geometry { Cell }
import ./maps { Maps, Version }
import ./routes { Route, has_room, is_blocked, is_blocked_crossing, is_cut_off, is_shortest }
import ./snapshot { Snapshot }
import ./trips { Trip, fewest_steps }
import ./route_lemmas

pub data Passage {
  open_on: Version,
  gap: List<Cell>,
  route: List<Cell>,  // The shortest crossing that's blocked, from one mouth to another.
}

// The robot can drive its route on the open map. The closed map has room at both ends, but no way
// round or one that's over 12 steps longer.
pub spec fn Passage.is_real(self, open: Snapshot, closed: Snapshot) -> Bool {
  is_blocked(@route, open, closed)
}

// A passage lasts for many scans, and its edges shift. But a gap can also grow along a wall to
// another place, so it isn't enough that the gaps overlap.
pub fn Passage.is_same_as(self, other: Passage) -> Bool {
  claim result == are_the_same(self, other)

  @open_on == other.open_on
    and @gap.any(cell => other.gap.has(cell))
    and ground_covered(@route).has_any(ground_covered(other.route))
}

// They're open on the same map, their gaps overlap, and the robot covers some of the same ground on
// both routes.
pub spec fn are_the_same(one: Passage, other: Passage) -> Bool {
  one.open_on == other.open_on
    and (any cell in one.gap { other.gap.has(cell) })
    and any cell: Cell { goes_over(one.route, cell) and goes_over(other.route, cell) }
}

spec fn goes_over(route: [Cell], cell: Cell) -> Bool {
  any center in route { routes.covers(center, cell) }
}

fn ground_covered(route: [Cell]) -> Set<Cell> {
  claim every cell: Cell { result.has(cell) == goes_over(route, cell) }

  Set.of(route.flat_map(cell => footprint(cell)))
}

// Each blocked crossing is in the gap of a passage, whose route is no longer than it.
spec fn miss_no_crossing(
  passages: [Passage],
  open_on: Version,
  open: Snapshot,
  closed: Snapshot,
) -> Bool {
  every crossing: Route {
    if is_blocked_crossing(crossing.cells, open, closed) {
      is_flagged(passages, open_on, crossing.cells)
    }
  }
}

spec fn is_flagged(passages: [Passage], open_on: Version, crossing: [Cell]) -> Bool {
  any passage in passages {
    passage.open_on == open_on
      and crossing.get(1) is some(entry)
      and passage.gap.has(entry)
      and passage.route.size <= crossing.size
  }
}

// One map cuts off a route that the other has, or blocks the crossing of a gap.
pub spec fn must_be_flagged(maps: Maps) -> Bool {
  is_cut_off(maps.old_map, maps.new_map)
    or is_cut_off(maps.new_map, maps.old_map)
    or routes.has_blocked_crossing(maps.old_map, maps.new_map)
    or routes.has_blocked_crossing(maps.new_map, maps.old_map)
}

// One map has a route that the other blocks. That route may cross several gaps.
pub spec fn may_be_flagged(maps: Maps) -> Bool {
  any route: Route {
    is_blocked(route.cells, maps.old_map, maps.new_map)
      or is_blocked(route.cells, maps.new_map, maps.old_map)
  }
}

pub fn find(maps: Maps) -> List<Passage> {
  // Every passage that's flagged is real.
  claim every passage in result {
    match passage.open_on {
      :old_map => passage.is_real(maps.old_map, maps.new_map)
      :new_map => passage.is_real(maps.new_map, maps.old_map)
    }
  }

  // Every gap that has a blocked crossing is flagged, on whichever map leaves it open.
  claim miss_no_crossing(result, :old_map, maps.old_map, maps.new_map)
  claim miss_no_crossing(result, :new_map, maps.new_map, maps.old_map)

  // If the robot could drive between two places on only one map, that map has a passage.
  claim if is_cut_off(maps.old_map, maps.new_map) {
    result.any(passage => passage.open_on == :old_map)
  }

  claim if is_cut_off(maps.new_map, maps.old_map) {
    result.any(passage => passage.open_on == :new_map)
  }

  proof route_lemmas.is_cut_off_at_a_crossing(maps.old_map, maps.new_map)
  proof route_lemmas.is_cut_off_at_a_crossing(maps.new_map, maps.old_map)
  suspects = suspects_on(maps)
  plans = Plans.new(maps)
  open_only_on(:old_map, plans, suspects) + open_only_on(:new_map, plans, suspects)
}

// For each passage, the steps between its route's ends on the other map, if that has any route.
// One can take a search of the whole map, so `find` leaves them to whoever needs them.
pub fn ways_round(passages: [Passage], maps: Maps) -> List<Int?> {
  claim result.size == passages.size
  claim every at in 0..passages.size { passages[at].has_way_round(result[at], maps) }

  lengths = Map.of(Version.all, open_on => {
    (open_on, fewest_steps(maps.get(open_on.other()), trips_open_on(open_on, passages)))
  })

  passages.map(passage => lengths[passage.open_on][passage.trip()])
}

// This is exactly the shortest way round, on the map that blocks the passage.
pub spec fn Passage.has_way_round(self, steps: Int?, maps: Maps) -> Bool {
  closed = if @open_on == :old_map { maps.new_map } else { maps.old_map }
  @route.first() is some(start)
    and @route.last() is some(end)
    and is_shortest(steps, closed, start, end)
}

fn trips_open_on(open_on: Version, passages: [Passage]) -> List<Trip> {
  passages.filter_map(passage => if passage.open_on == open_on { passage.trip() } else { none })
}

fn Passage.trip(self) -> Trip { Trip { start: @route[0], end: @route[@route.size - 1] } }

// The robot's room can only differ next to a cell that does.
fn suspects_on(maps: Maps) -> List<Cell> {
  claim every cell: Cell {
    if has_room(maps.old_map, cell) != has_room(maps.new_map, cell) { result.has(cell) }
  }

  maps.differences().flat_map(cell => footprint(cell))
}

// Both maps' floor plans, which take too long to make more than once.
data Plans { old_map: FloorPlan, new_map: FloorPlan }

fn Plans.new(maps: Maps) -> Plans {
  Plans { old_map: FloorPlan.new(maps.old_map), new_map: FloorPlan.new(maps.new_map) }
}

fn Plans.get(self, version: Version) -> read FloorPlan {
  match version {
    :old_map => @old_map
    :new_map => @new_map
  }
}

fn open_only_on(open_on: Version, plans: Plans, suspects: [Cell]) -> List<Passage> {
  spec open_map = plans.get(open_on).map
  spec closed_map = plans.get(open_on.other()).map
  proved require every cell: Cell {
    if has_room(open_map, cell) != has_room(closed_map, cell) { suspects.has(cell) }
  }

  claim every passage in result {
    passage.open_on == open_on and passage.is_real(open_map, closed_map)
  }

  claim miss_no_crossing(result, open_on, open_map, closed_map)

  open = plans.get(open_on)
  closed = plans.get(open_on.other())
  var passages = List<Passage>(), seen = Set<Cell>()
  for done, suspect in suspects {
    invariant every passage in passages {
      passage.open_on == open_on and passage.is_real(open.map, closed.map)
    }

    invariant every cell in suspects[..done] {
      if is_in_gap(cell, open, closed) { seen.has(cell) }
    }

    invariant every crossing: Route {
      if is_blocked_crossing(crossing.cells, open.map, closed.map) and seen.has(crossing.cells[1]) {
        is_flagged(passages, open_on, crossing.cells)
      }
    }

    if seen.has(suspect) or not is_in_gap(suspect, open, closed) { continue }
    gap = Gap.around(suspect, open, closed)
    seen.extend(gap.cells)
    route = crossings.shortest_blocked(gap) else continue
    passages.push(Passage { open_on, gap: gap.cells, route })
  }

  passages
}
