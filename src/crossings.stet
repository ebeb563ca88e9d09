// Finds the shortest crossing of a gap that the closed map blocks. A crossing stays in the gap's
// region, which is the gap and its mouths.
//
// A low ledge along a wall, on just one map, makes a gap with thousands of mouths. That's too many
// to flood the closed map from each. So crossings are first ruled out by surveys, which only flood
// a band beside the gap.
import ./flood { Flood, has_a_route, misses_no_route }
import ./floor_plan { FloorPlan }
import ./gaps { Gap, max_sidestep }
import ./geometry { Cell }
import ./routes { Route, can_drive_within, has_room, is_blocked_in, is_route, leads }
import ./surveys { Band, Survey, rules_out_crossings }

// A survey looks this many times as far as its mouth's crossings have been ruled out. That only
// affects speed, and 8 is a compromise. With less, a long ledge is surveyed more times over. With
// more, long surveys are wasted on a gap that has a short blocked crossing, such as a lost wall.
const survey_growth = 8

// Each blocked crossing starts at one of these mouths, and has at least that mouth's steps.
spec fn are_bounds(at_least: Map<Cell, Size>, gap: Gap) -> Bool {
  every crossing: Route {
    if is_blocked_in(gap.region, crossing.cells, gap.closed.map) {
      at_least.get(crossing.cells[0]) is some(steps) and steps < crossing.cells.size
    }
  }
}

// Ties go to the start that comes first in the gap's mouths, and then to the end that does.
pub fn shortest_blocked(gap: Gap) -> List<Cell>? {
  claim if result is some(route) { is_blocked_in(gap.region, route, gap.closed.map) }
  claim every crossing: Route {
    if is_blocked_in(gap.region, crossing.cells, gap.closed.map) {
      result is some(route) and route.size <= crossing.cells.size
    }
  }

  // The mouths that may have a blocked crossing, each with the fewest steps that one could take.
  var at_least = Map.of(gap.mouths, mouth => (mouth, Size(0))), band = Band.new(gap.mouths)
  loop {
    invariant are_bounds(at_least, gap)
    invariant every mouth, _ in at_least { gap.mouths.has(mouth) and band.cells.has(mouth) }

    (start, steps) = try lowest(at_least)
    survey = Survey.new(start, survey_growth * (steps + 1), gap, band)
    raise_bounds(edit at_least, survey)
    proof rules_out_crossings(survey, gap)
    if at_least.get(start) != steps { continue }
    if blocked_crossing_from(start, steps, gap) is some(route) { return route }

    // There's a way round that the survey missed, so the band is too narrow.
    at_least[start] = steps + 1
    band.widen(gap.closed)
  }
}

// The first of the mouths that have the fewest steps.
fn lowest(at_least: Map<Cell, Size>) -> (Cell, Size)? {
  claim if result is some((mouth, fewest)) { at_least.get(mouth) == fewest }
  claim every _, steps in at_least { result is some((_, fewest)) and fewest <= steps }

  var best: (Cell, Size)? = none
  for mouth, steps in at_least {
    if best is some((_, fewest)) and fewest <= steps { continue }
    best = (mouth, steps)
  }

  best
}

fn raise_bounds(edit at_least: Map<Cell, Size>, survey: Survey) {
  claim every mouth, _ in at_least { (old at_least).has(mouth) }
  claim every mouth: Cell {
    at_least.get(mouth) == (old at_least).get(mouth)
      or follows_from(survey, mouth, at_least.get(mouth))
  }

  horizon = survey.horizon else {
    at_least.retain((mouth, _) => survey.offset_of(mouth) is none)
    return
  }

  for mouth, _ in survey.through.steps_to {
    offset = survey.offset_of(mouth) else continue
    if edit at_least.get(mouth) is some(steps) { steps = max(steps, horizon - offset) }
  }
}

spec fn follows_from(survey: Survey, mouth: Cell, bound: Size?) -> Bool {
  survey.offset_of(mouth) is some(offset)
    and if survey.horizon is some(horizon) { bound is some(steps) and steps + offset == horizon }
}

// A blocked crossing of up to `max_steps` from this start, to the first of the mouths that it can.
fn blocked_crossing_from(start: Cell, max_steps: Size, gap: Gap) -> List<Cell>? {
  proved require gap.mouths.has(start)
  claim if result is some(route) {
    is_blocked_in(gap.region, route, gap.closed.map) and route.size - 1 <= max_steps
  }

  claim if result is none { none_is_blocked(start, max_steps, gap.mouths, gap) }

  through = Flood.within(max_steps, start, cell => gap.region.has(cell))
  var around = Flood.new(start)
  for done, end in gap.mouths {
    invariant around.start == start and around.keeps_to(cell => has_room(gap.closed.map, cell))
    invariant none_is_blocked(start, max_steps, gap.mouths[..done], gap)

    prove every crossing: Route {
      if leads(crossing.cells, start, end, cell => gap.region.has(cell))
          and crossing.cells.size - 1 <= max_steps {
        through.steps_to.get(end) is some(steps) and steps < crossing.cells.size
      }
    } by {
      misses_no_route(through, crossing.cells, end, cell => gap.region.has(cell))
    }

    steps = through.steps_to.get(end) else continue
    if not gets_round(edit around, end, steps + max_sidestep, gap.closed) {
      return through.route_to(end)
    }
  }

  none
}

spec fn none_is_blocked(start: Cell, max_steps: Int, ends: [Cell], gap: Gap) -> Bool {
  every crossing: Route {
    cells = crossing.cells
    if is_blocked_in(gap.region, cells, gap.closed.map)
        and cells[0] == start
        and ends.has(cells[cells.size - 1]) {
      cells.size - 1 > max_steps
    }
  }
}

// Spreads only as far as it takes to tell whether the end is within this many steps.
fn gets_round(edit around: Flood, end: Cell, allowed: Int, closed: FloorPlan) -> Bool {
  proved require around.keeps_to(cell => has_room(closed.map, cell))
  claim around.start == old around.start and around.keeps_to(cell => has_room(closed.map, cell))
  claim result == can_drive_within(allowed, closed.map, around.start, end)

  while around.steps < allowed and not around.steps_to.has(end) {
    invariant around.start == old around.start
      and around.keeps_to(cell => has_room(closed.map, cell))

    around.spread(cell => closed.fits(cell))
  }

  proof if around.steps_to.has(end) { has_a_route(around, end, cell => has_room(closed.map, cell)) }
  prove every route: Route {
    if is_route(route.cells, closed.map, around.start, end) and route.cells.size - 1 <= allowed {
      around.steps_to.get(end) is some(steps) and steps <= allowed
    }
  } by {
    misses_no_route(around, route.cells, end, cell => has_room(closed.map, cell))
  }

  around.steps_to.get(end) is some(steps) and steps <= allowed
}
