// Shows quickly that crossings of a gap aren't blocked, by finding ways round in a band beside it.
import ./flood { Flood, has_a_route, misses_no_route, neighbors }
import ./floor_plan { FloorPlan }
import ./gaps { Gap, max_sidestep }
import ./geometry { Cell }
import ./routes { Route, can_drive_within, is_blocked_in, leads }
import ./route_lemmas

// The cells near a gap's mouths where the closed map has room. A survey of a narrow band is
// quicker, but may rule out less.
pub type Band { pub readonly cells: Set<Cell>, edge: List<Cell>, width: Int = 1 }

pub fn Band.new(mouths: [Cell]) -> Band { Band { cells: Set.of(mouths), edge: mouths } }

pub fn Band.widen(edit self, closed: FloorPlan) {
  claim every cell in old @cells { @cells.has(cell) }

  for _ in 0..@width {
    for cell in replace(edit @edge, []) {
      for next in neighbors(cell) {
        if closed.fits(next) and @cells.add(next) { @edge.push(next) }
      }
    }
  }

  @width *= 2
}

// What's known of the crossings from one mouth.
pub type Survey {
  pub readonly through: Flood,
  around: Flood,
  pub readonly horizon: Int?,  // No shorter crossing is blocked, or if this is none, none at all.
  detour: Int,                 // The ways round those crossings take at most this many extra steps.
}

spec fn is_before(steps: Int, horizon: Int?) -> Bool { horizon is not some(limit) or steps < limit }

pub spec fn Survey.holds(self, gap: Gap) -> Bool {
  @through.keeps_to(cell => gap.region.has(cell))
    and (@through.is_spent() or not is_before(@through.steps + 1, @horizon))
    and (every end, steps in @around.steps_to {
      can_drive_within(steps, gap.closed.map, @through.start, end)
    })
    and every end, steps in @through.steps_to {
      if gap.closed.fits(end) and is_before(steps, @horizon) {
        @around.steps_to.get(end) is some(way_round) and way_round <= steps + @detour
      }
    }
}

// Looks in the band for a way round each crossing from this mouth, of up to `reach` steps.
pub fn Survey.new(start: Cell, reach: Size, gap: Gap, band: Band) -> Survey {
  proved require gap.region.has(start) and band.cells.has(start) and gap.closed.fits(start)
  claim result.holds(gap)

  through = Flood.within(reach, start, cell => gap.region.has(cell))
  around = Flood.within(
    through.steps + max_sidestep,
    start,
    cell => gap.closed.fits(cell) and band.cells.has(cell),
  )
  prove every end, steps in around.steps_to {
    can_drive_within(steps, gap.closed.map, start, end)
  } by {
    has_a_route(around, end, cell => gap.closed.fits(cell) and band.cells.has(cell))
  }

  var horizon: Int? = if through.is_spent() { none } else { through.steps + 1 }, detour = 0
  for end, steps in through.steps_to {
    invariant through.is_spent() or not is_before(through.steps + 1, horizon)
    invariant every cell, fewest in through.steps_to {
      if not _rest.has(cell) and gap.closed.fits(cell) and is_before(fewest, horizon) {
        around.steps_to.get(cell) is some(way_round) and way_round <= fewest + detour
      }
    }

    if not gap.closed.fits(end) or (horizon is some(limit) and steps >= limit) { continue }
    if around.steps_to.get(end) is some(way_round) and way_round - steps <= max_sidestep {
      detour = max(detour, way_round - steps)
    } else {
      horizon = steps
    }
  }

  Survey { through, around, horizon, detour }
}

// A survey also serves a mouth that's so near its start that the ways round can go by there. For
// such a mouth, this is how much nearer the horizon is.
pub fn Survey.offset_of(self, mouth: Cell) -> Int? {
  steps = try @through.steps_to.get(mouth)
  way_round = try @around.steps_to.get(mouth)
  if steps + way_round + @detour <= max_sidestep { steps } else { none }
}

// No mouth that a survey serves has a blocked crossing that ends before the horizon.
pub proof fn rules_out_crossings(survey: Survey, gap: Gap) {
  require survey.holds(gap)
  claim every crossing: Route {
    if is_blocked_in(gap.region, crossing.cells, gap.closed.map)
        and survey.offset_of(crossing.cells[0]) is some(offset) {
      not is_before(offset + crossing.cells.size - 1, survey.horizon)
    }
  } by {
    goes_round_by_the_start(survey, crossing.cells, gap)
  }
}

proof fn goes_round_by_the_start(survey: Survey, cells: [Cell], gap: Gap) {
  require survey.holds(gap) and is_blocked_in(gap.region, cells, gap.closed.map)
  claim if survey.offset_of(cells[0]) is some(offset) {
    not is_before(offset + cells.size - 1, survey.horizon)
  }

  (start, mouth, end) = (survey.through.start, cells[0], cells[cells.size - 1])
  if survey.offset_of(mouth) is some(offset)
      and is_before(offset + cells.size - 1, survey.horizon) {
    // By way of the mouth, the survey got to the crossing's end before its horizon.
    has_a_route(survey.through, mouth, cell => gap.region.has(cell))
    prove every lead_in: Route {
      if leads(lead_in.cells, start, mouth, cell => gap.region.has(cell))
          and lead_in.cells.size == offset + 1 {
        survey.through.steps_to.get(end) is some(steps) and steps < offset + cells.size
      }
    } by {
      misses_no_route(survey.through, lead_in.cells + cells[1..], end, cell => gap.region.has(cell))
    }

    // So the robot can drive back to the start, and take the survey's way round from there.
    (back, onward) = (survey.around.steps_to[mouth], survey.around.steps_to[end])
    route_lemmas.drives_back(back, gap.closed.map, start, mouth)
    route_lemmas.adds_up(gap.closed.map, mouth, back, start, onward, end)
  }
}
