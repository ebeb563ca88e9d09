// Measures the shortest routes between places on a map, which may be thousands of steps long.
import bitset { BitSet }
import ./floor_plan { FloorPlan, bit_of, cell_of, row_bits }
import ./geometry { Cell }
import ./routes { can_drive, can_drive_within, is_shortest, is_step }
import ./snapshot { Snapshot }
import ./route_lemmas

pub data Trip { start: Cell, end: Cell }

// The length of each trip's shortest route, or none if it has no route.
pub fn fewest_steps(map: Snapshot, trips: [Trip]) -> Map<Trip, Int?> {
  claim every trip in trips { result.has(trip) }
  claim every trip, steps in result { is_shortest(steps, map, trip.start, trip.end) }

  var lengths = Map<Trip, Int?>()
  if trips.is_empty() { return lengths }

  plan = FloorPlan.new(map)
  for done, trip in trips {
    // Each length is final once it is stored, so a trip that has one can be skipped.
    invariant every known, steps in lengths { is_shortest(steps, map, known.start, known.end) }

    if lengths.has(trip) { continue }
    match search(plan, trip) {
      :met(steps) => lengths[trip] = steps
      :walled_in(wave) => {
        // A railing across a hall cuts off many trips, and the hall needn't be filled for each.
        for at, other in trips {
          invariant every earlier in trips[..done] { lengths.has(earlier) }
          invariant at <= done or lengths.has(trip)
          invariant every known, steps in lengths {
            is_shortest(steps, map, known.start, known.end)
          }

          if wave.has(other.start, plan) != wave.has(other.end, plan) {
            proof route_lemmas.are_apart(map, wave.start, other.start, other.end)
            lengths[other] = none
          }
        }
      }
    }
  }

  lengths
}

type Outcome = met(steps: Int) | walled_in(Wave)

// Spreads a wave from each end, until they meet or one has nowhere left to go.
fn search(plan: FloorPlan, trip: Trip) -> Outcome {
  require plan.fits(trip.start) and plan.fits(trip.end)
  claim if result is :met(steps) { is_shortest(steps, plan.map, trip.start, trip.end) }
  claim if result is :walled_in(wave) {
    wave.has(trip.start, plan) != wave.has(trip.end, plan) and every cell: Cell {
      wave.has(cell, plan) == can_drive(plan.map, wave.start, cell)
    }
  }

  var wave = Wave.new(trip.start, plan), other = Wave.new(trip.end, plan)
  loop {
    invariant (wave.start == trip.start and other.start == trip.end)
      or (wave.start == trip.end and other.start == trip.start)
    invariant not can_drive_within(wave.steps + other.steps - 1, plan.map, trip.start, trip.end)

    // They hadn't met before `wave` last spread, so only its frontier has to be looked at.
    invariant can_only_meet_at_frontier(wave, other, plan)

    if wave.has_met(other, proof_only(plan)) { return :met(wave.steps + other.steps) }

    if wave.frontier.is_empty() {
      proof has_filled_its_room(wave, plan)
      proof route_lemmas.stays_put(wave.steps, plan.map, wave.start)
      proof route_lemmas.stays_put(other.steps, plan.map, other.start)
      return :walled_in(wave)
    }

    if other.frontier.size < wave.frontier.size { swap(edit wave, edit other) }
    wave.spread(proof_only(plan))
  }
}

// A breadth-first search of a plan's bits. It costs more to start than a Flood, and can't give a
// route, but it covers ground far faster.
type Wave {
  start: ProofOnly<Cell>,
  steps: Size = 0,
  ahead: BitSet,         // The room that it hasn't reached.
  frontier: List<Size>,  // The bits that its last step reached.
}

fn Wave.has(self, cell: Cell, plan: FloorPlan) -> Bool {
  plan.fits(cell) and not @ahead.has(bit_of(plan.view, cell))
}

spec fn Wave.has_bit(self, bit: Int, plan: FloorPlan) -> Bool {
  plan.room.has(bit) and not @ahead.has(bit)
}

// It has just the cells that are within its steps, and can only go on from its frontier.
spec fn Wave.is_exact(self, plan: FloorPlan) -> Bool {
  (every cell: Cell {
    @has(cell, plan) == can_drive_within(@steps, plan.map, @start, cell)
  })
    and (every bit: Size {
      if @ahead.has(bit) { plan.room.has(bit) }
    })
    and (every bit in @frontier { @has_bit(bit, plan) })
    and every bit: Size {
      every next: Size {
        if @has_bit(bit, plan) and are_beside(bit, next) and @ahead.has(next) { @frontier.has(bit) }
      }
    }
}

spec fn are_beside(bit: Int, next: Int) -> Bool {
  (bit - next).abs() == 1 or (bit - next).abs() == row_bits
}

spec fn can_only_meet_at_frontier(wave: Wave, other: Wave, plan: FloorPlan) -> Bool {
  every bit: Size {
    if wave.has_bit(bit, plan) and other.has_bit(bit, plan) { wave.frontier.has(bit) }
  }
}

fn Wave.new(start: Cell, plan: FloorPlan) -> Wave {
  proved require plan.fits(start)
  claim result.start == start and result.steps == 0 and result.is_exact(plan)
  claim every bit: Size {
    if result.has_bit(bit, plan) { result.frontier.has(bit) }
  }

  proof route_lemmas.stays_put(0, plan.map, start)
  bit = bit_of(plan.view, start)
  var ahead = copy plan.room
  ahead.remove(bit)
  Wave { start: proof_only(start), ahead, frontier: [bit] }
}

fn Wave.has_met(self, other: Wave, plan: ProofOnly<FloorPlan>) -> Bool {
  proved require @is_exact(plan) and other.is_exact(plan)
  proved require can_only_meet_at_frontier(self, other, plan)
  claim result == any bit in @frontier { other.has_bit(bit, plan) }
  claim result == can_drive_within(@steps + other.steps, plan.map, @start, other.start)

  proof route_lemmas.meets_on_the_way(plan.map, @start, @steps, other.start, other.steps)
  prove every bit in @frontier {
    @has(cell_of(plan, bit), plan)
      and other.has(cell_of(plan, bit), plan) == other.has_bit(bit, plan)
  }

  @frontier.any(bit => not other.ahead.has(bit))
}

fn Wave.spread(edit self, plan: ProofOnly<FloorPlan>) {
  proved require @is_exact(plan)
  claim @start == old @start and @steps == old @steps + 1 and @is_exact(plan)
  claim every bit: Size {
    @ahead.has(bit) == ((old @ahead).has(bit) and not @frontier.has(bit))
  }

  spec before = self
  @steps += 1
  @frontier = take_neighbors(@frontier, edit @ahead)
  prove every cell: Cell {
    @has(cell, plan) == can_drive_within(@steps, plan.map, @start, cell)
  } by {
    is_reached_next(before, cell, plan)
  }
}

// Removes the bits that are beside the frontier, and returns them. Nearly all the time goes here.
fn take_neighbors(frontier: [Size], edit ahead: BitSet) -> List<Size> {
  claim every bit: Size {
    ahead.has(bit) == ((old ahead).has(bit) and not touches(frontier, bit))
  }

  claim every bit: Size {
    result.has(bit) == ((old ahead).has(bit) and not ahead.has(bit))
  }

  var taken = List<Size>()
  taken.reserve(frontier.size + 4)
  for done, from in frontier {
    invariant every bit: Size {
      ahead.has(bit) == ((old ahead).has(bit) and not touches(frontier[..done], bit))
    }

    move_bit(from - row_bits, edit ahead, edit taken)
    move_bit(from - 1, edit ahead, edit taken)
    move_bit(from + 1, edit ahead, edit taken)
    move_bit(from + row_bits, edit ahead, edit taken)
  }

  taken
}

spec fn touches(frontier: [Size], bit: Int) -> Bool {
  any from in frontier { are_beside(from, bit) }
}

inline fn move_bit(bit: Int, edit from: BitSet, edit to: List<Size>) {
  // Most bits have gone already, and looking is quicker than removing.
  if from.has(bit) {
    from.remove(bit)
    to.push(bit)
  }
}

// One more step reaches just the cells whose bits touch the frontier.
proof fn is_reached_next(wave: Wave, cell: Cell, plan: FloorPlan) {
  require wave.is_exact(plan)
  claim can_drive_within(wave.steps + 1, plan.map, wave.start, cell)
    == (wave.has(cell, plan)
      or (plan.fits(cell) and touches(wave.frontier, bit_of(plan.view, cell))))

  route_lemmas.arrives_from_a_neighbor(wave.steps, plan.map, wave.start, cell)
  if plan.fits(cell) {
    prove every from: Cell {
      if plan.fits(from) {
        is_step(from, cell) == are_beside(bit_of(plan.view, from), bit_of(plan.view, cell))
      }
    }

    prove every bit in wave.frontier { wave.has(cell_of(plan, bit), plan) }
  }
}

proof fn has_filled_its_room(wave: Wave, plan: FloorPlan) {
  require wave.is_exact(plan) and wave.frontier.is_empty()
  claim every cell: Cell {
    wave.has(cell, plan) == can_drive(plan.map, wave.start, cell)
  }

  prove every cell: Cell {
    can_drive_within(wave.steps + 1, plan.map, wave.start, cell) == wave.has(cell, plan)
  } by {
    is_reached_next(wave, cell, plan)
  }

  route_lemmas.goes_no_further(wave.steps, plan.map, wave.start)
}
