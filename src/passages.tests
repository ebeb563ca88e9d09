import math { pi }
import random
import ./drive { Drive }
import ./evidence { Evidence }
import ./geometry { View }
import ./shorthand { cell }
import ./sketches { maps_with_wall, sketch }
import ./slow_routes { Crossing, beside, crossings_of, distances, parts_of, room_on, route_of }
import ./snapshot { Snapshot }
import ./trial { Settings, Trial }

test "a doorway that only one map closes is a passage on the other" {
  (wall, open_on) =
    each(("##.N.##", Version.old_map), ("##.n.##", Version.old_map), ("##.O.##", Version.new_map))
  maps = maps_with_wall(wall, row: 3)
  [passage] = find(maps) else panic("expected one passage")
  expect passage.open_on == open_on and ways_round([passage], maps) == [none]
  expect passage.route == List.filled_by(5, step => cell(3, 1 + step))
}

test "every passage is found, whichever map has it" {
  expect find(maps_with_wall("#.N.####.O.####.N.#", row: 3))
      .map(passage => (passage.open_on, passage.route[0].x))
    == [(Version.old_map, 2), (Version.old_map, 16), (Version.new_map, 9)]
}

test "differences that block no route aren't passages" {
  wall = each(
    "###+###",  // Both maps have the obstacle.
    "##NN###",  // The hole is too narrow for the robot.
    "#N...##",  // The doorway is narrower, but still wide enough.
    "...N...",  // The robot can step round it.
  )
  expect find(maps_with_wall(wall, row: 3)).is_empty()
}

// Two routes between the same cells always differ by an even number of steps. So these ways round,
// which are 12 and 14 steps longer, are the nearest on each side of the limit.
test "a way round counts as a blockage once it's over 12 steps longer" {
  expect find(maps_with_wall("#.N.###...##", row: 3)).is_empty()
  maps = maps_with_wall("#.N.####...#", row: 3)
  expect ways_round(find(maps), maps) == [18]
}

test "the route that's shown is the shortest of those that are blocked" {
  // The robot can cross this doorway straight, in 4 steps, or from corner to corner, in 6.
  [passage] = find(maps_with_wall("#.NNN.#", row: 3)) else panic("expected one passage")
  expect passage.route == List.filled_by(5, step => cell(passage.route[0].x, 1 + step))
}

// Compares what's found with the slow model, and returns all the crossings that the model tried.
fn check_against_model(maps: Maps) -> List<Crossing> {
  passages = find(maps)
  ways = ways_round(passages, maps)
  on_old = room_on(maps.old_map)
  on_new = room_on(maps.new_map)
  var tried = List<Crossing>()
  for (version, open, closed) in [
    (Version.old_map, on_old, on_new),
    (Version.new_map, on_new, on_old),
  ] {
    found = passages.filter(passage => passage.open_on == version)
    check_none_is_cut_off(found, open, closed)
    for at, passage in passages {
      if passage.open_on == version { check_is_real(passage, ways[at], open, closed) }
    }

    // A gap is flagged once if any crossing is blocked, with the first of the shortest, and
    // otherwise not at all.
    gaps = parts_of(open.difference(closed))
    expect found.all(passage => gaps.has(Set.of(passage.gap)))
    for cells in gaps {
      shown = found.filter(passage => Set.of(passage.gap) == cells)
      gap = if shown.first() is some(passage) { Set.of(passage.gap) } else { cells }
      crossings = crossings_of(gap, open, closed)
      blocked = crossings.filter(crossing => crossing.extra_steps is not some(..=12))
      shortest = blocked.sorted_by(crossing => crossing.steps)
      expect shown.map(passage => passage.route)
        == shortest.first_items(1).map(crossing => route_of(crossing, gap, open, closed))
      tried.append(crossings)
    }
  }

  tried
}

// If the closed map splits a part of the open one, a passage has to be flagged in that part.
fn check_none_is_cut_off(found: [Passage], open: Set<Cell>, closed: Set<Cell>) {
  closed_parts = parts_of(closed)
  for part in parts_of(open) {
    if closed_parts.count(piece => piece.has_any(part)) > 1 {
      expect found.any(passage => part.has(passage.route[0]))
    }
  }
}

fn check_is_real(passage: Passage, way_round: Int?, open: Set<Cell>, closed: Set<Cell>) {
  route = passage.route
  expect route.all(place => open.has(place)) and route.any(place => passage.gap.has(place))
  for step in 1..route.size { expect beside(route[step - 1]).has(route[step]) }

  (start, end) = (route[0], route[route.size - 1])
  expect closed.has(start) and closed.has(end)
  expect way_round == distances(start, closed).get(end)
  if way_round is some(steps) { expect steps > route.size - 1 + 12 }
}

// Maps of any size up to 22, anywhere in the world, with posts, and walls that have holes. An
// obstacle has any strength, and some are on only one map.
fn random_walls_and_posts(seed: Int) -> Maps {
  var rng = random.new(seed)
  side = 1 + rng.below(22)
  spread = [10, 999_999_900][rng.below(2)]
  center = cell(rng.below(2 * spread) - spread, rng.below(2 * spread) - spread)

  var is_taken = List.filled_by(side * side, _ => rng.below(side * side) < 8)
  for _ in 0..rng.below(4) {
    (line, is_row) = (rng.below(side), rng.below(2) == 0)
    for along in rng.below(side / 3 + 1)..side - rng.below(side / 3 + 1) {
      is_taken[if is_row { line * side + along } else { along * side + line }] = true
    }
  }

  var old_cells = List<Evidence>(), new_cells = List<Evidence>(), hole = 0
  for has_obstacle in is_taken {
    if has_obstacle and rng.below(3) == 0 { hole = rng.below(4) }
    obstacle = Evidence(1 + rng.below([3, 60][rng.below(2)]))
    free = Evidence(-rng.below(3))
    old_cells.push(if has_obstacle and hole != 1 { obstacle } else { free })
    new_cells.push(if has_obstacle and hole != 2 { obstacle } else { free })
  }

  view = View { center, side }
  Maps {
    old_map: Snapshot { view, cells: old_cells },
    new_map: Snapshot { view, cells: new_cells },
  }
}

test "the passages on random maps are the model's" (seed: Int) {
  _ = check_against_model(random_walls_and_posts(seed))
}

test "random maps have crossings that are cut off, and some on each side of the limit" {
  crossings = List.filled_by(40, seed => random_walls_and_posts(seed)).flat_map(check_against_model)
  extra_steps = crossings.map(crossing => crossing.extra_steps)
  expect extra_steps.has(none) and extra_steps.has(12) and extra_steps.has(14)
}

// Maps with up to three walls, which may slant or curve. Each has a ledge, smooth or ragged, that's
// on just one map. Some have holes, and posts that stand near them.
fn random_ledges(seed: Int) -> Maps {
  var rng = random.new(seed)
  side = 20 + rng.below(11)
  var marks = Map<Cell, Char>()
  for _ in 0..=rng.below(3) {
    var x = F64(rng.below(side)), y = F64(rng.below(side)), heading = F64(rng.below(16)) * pi / 8.0
    bend = [0.0, 0.1, -0.1, 0.2][rng.below(4)]
    (depth, raggedness, clutter) = (1 + rng.below(2), 1 + rng.below(3), rng.below(4))
    ledge_mark: Char = if rng.below(2) == 0 { 'N' } else { 'O' }
    for _ in 0..2 * side {
      for out in 1..=depth + rng.below(raggedness) {
        marks[out_from(x, y, heading, out)] = ledge_mark
      }

      marks[out_from(x, y, heading, 0)] = if rng.below(10) < clutter { ledge_mark } else { '#' }
      if rng.below(12) < clutter { marks[out_from(x, y, heading, 4 + rng.below(3))] = '#' }
      (x, y, heading) = (x + heading.cos(), y + heading.sin(), heading + bend)
    }
  }

  rows = List.filled_by(
    side,
    y => List.filled_by(side, x => "{marks.get(cell(x, y)) else '.'}").join(""),
  )
  sketch(rows.join("\n"))
}

// The cell that's this far to one side of a wall.
fn out_from(x: F64, y: F64, heading: F64, distance: Int) -> Cell {
  (column, row) = (x - F64(distance) * heading.sin(), y + F64(distance) * heading.cos())
  (some(whole_x), some(whole_y)) =
    (column.round().to_int(), row.round().to_int()) else panic("a wall stays near the map")
  cell(whole_x, whole_y)
}

test "the passages along random ledges are the model's" (seed: Int) {
  set_time_limit(120s)
  _ = check_against_model(random_ledges(seed))
}

test "the passages on a drive are the model's" {
  var drive = Drive.new(1), trial = Trial.new(View { center: cell(0, 0), side: 37 }, Settings {})
  for number in 1..=72 {
    maps = trial.feed(drive.next_scan())

    // These scans have a way round that's far off, two that are cut off, and one that's just over.
    if [19, 47, 72].has(number) {
      expect check_against_model(maps).any(crossing => crossing.extra_steps is not some(..=12))
    }
  }
}
