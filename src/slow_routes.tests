// A slow, plain model of where the robot can drive. It shares no code with the real search.
import ./geometry { Cell }
import ./snapshot { Snapshot }

// The cells where the robot fits.
pub fn room_on(map: Snapshot) -> Set<Cell> {
  var room = Set<Cell>()
  for y in map.view.top()..map.view.top() + map.view.side {
    for x in map.view.left()..map.view.left() + map.view.side {
      if has_room(map, x, y) { room.add(Cell { x, y }) }
    }
  }

  room
}

fn has_room(map: Snapshot, x: Int, y: Int) -> Bool {
  for dy in -1..=1 {
    for dx in -1..=1 {
      if map.at(Cell { x: x + dx, y: y + dy }) is some(evidence) and evidence > 0 { return false }
    }
  }

  true
}

// Up, left, right and down, which is the order that settles ties between routes.
pub fn beside(cell: Cell) -> List<Cell> {
  [(0, -1), (-1, 0), (1, 0), (0, 1)].map(((dx, dy)) => Cell { x: cell.x + dx, y: cell.y + dy })
}

// The fewest steps to each cell that can be reached without leaving the room.
pub fn distances(start: Cell, room: Set<Cell>) -> Map<Cell, Int> {
  var steps = Map.of_pairs([(start, 0)]), queue: List<Cell> = [start], done = 0
  while done < queue.size {
    cell = queue[done]
    done += 1
    for next in beside(cell) {
      if room.has(next) and not steps.has(next) {
        steps[next] = steps[cell] + 1
        queue.push(next)
      }
    }
  }

  steps
}

// Splits the room into its connected parts.
pub fn parts_of(room: Set<Cell>) -> List<Set<Cell>> {
  var parts = List<Set<Cell>>()
  for cell in room {
    if not parts.any(part => part.has(cell)) { parts.push(Set.of(distances(cell, room).keys())) }
  }

  parts
}

// `extra_steps` is how much longer the way round is, or none if there isn't one.
pub data Crossing { start: Cell, end: Cell, steps: Int, extra_steps: Int? }

// They're in the order of the gap's cells.
fn mouths_of(gap: Set<Cell>, open: Set<Cell>, closed: Set<Cell>) -> Set<Cell> {
  Set.of(gap.keys().flat_map(beside).filter(cell => open.has(cell) and closed.has(cell)))
}

// The best crossing of a gap between each two of its mouths.
pub fn crossings_of(gap: Set<Cell>, open: Set<Cell>, closed: Set<Cell>) -> List<Crossing> {
  mouths = mouths_of(gap, open, closed)
  var crossings = List<Crossing>()
  for start in mouths {
    through = distances(start, gap.union(mouths))
    around = distances(start, closed)
    for end in mouths {
      steps = through[end]
      extra_steps = around.get(end).map(all => all - steps)
      crossings.push(Crossing { start, end, steps, extra_steps })
    }
  }

  crossings
}

// Goes back from the crossing's end, always to the first cell that's nearer its start.
pub fn route_of(
  crossing: Crossing,
  gap: Set<Cell>,
  open: Set<Cell>,
  closed: Set<Cell>,
) -> List<Cell> {
  through = distances(crossing.start, gap.union(mouths_of(gap, open, closed)))
  var route: List<Cell> = [crossing.end]
  for steps in reverse 0..crossing.steps {
    route.insert(0, beside(route[0]).filter(cell => through.get(cell) == steps)[0])
  }

  route
}
