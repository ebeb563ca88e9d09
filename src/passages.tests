import random
import ./sketches { sketch }
import ./snapshot { Snapshot }

fn cell(x: Int, y: Int) -> Cell { Cell { x, y } }

// Maps whose only marks are in row 3.
fn maps_with_wall(wall: Str) -> Maps {
  sketch(
    List
      .filled_by(wall.size, y => if y == 3 { copy wall } else { ".".repeat(wall.size) })
      .join("\n")
  )
}

test "a doorway that only one map closes is a passage on the other" {
  (wall, open_on) =
    each(("##.N.##", Version.old_map), ("##.n.##", Version.old_map), ("##.O.##", Version.new_map))
  [passage] = find(maps_with_wall(wall)) else panic("expected one passage")
  expect passage.open_on == open_on and passage.way_round is none
  expect passage.route == List.filled_by(5, step => cell(3, 1 + step))
}

test "every passage is found, whichever map has it" {
  expect find(maps_with_wall("#.N.####.O.####.N.#"))
      .map(passage => (passage.open_on, passage.route[0].x))
    == [(Version.old_map, 2), (Version.old_map, 16), (Version.new_map, 9)]
}

test "differences that block no route aren't passages" {
  wall = each(
    "###+###",  // Both maps have the obstacle.
    "##NN###",  // The hole is too narrow for the robot.
    "#N...##",  // The doorway is narrower, but still wide enough.
    "...N...",  // The robot can step round it.
  )
  expect find(maps_with_wall(wall)).is_empty()
}

// Two routes between the same cells always differ by an even number of steps. So these ways round,
// which are 12 and 14 steps longer, are the nearest on each side of the limit.
test "a way round counts as a blockage once it's over 12 steps longer" {
  expect find(maps_with_wall("#.N.###...##")).is_empty()
  expect find(maps_with_wall("#.N.####...#")).map(passage => passage.way_round) == [18]
}

test "the route that's shown is the shortest of those that are blocked" {
  // The robot can cross this doorway straight, in 4 steps, or from corner to corner, in 6.
  [passage] = find(maps_with_wall("#.NNN.#")) else panic("expected one passage")
  expect passage.route == List.filled_by(5, step => cell(passage.route[0].x, 1 + step))
}

// The slow, plain model. It shares no code with the search.
fn has_room(map: Snapshot, x: Int, y: Int) -> Bool {
  for dy in -1..=1 {
    for dx in -1..=1 {
      if map.at(cell(x + dx, y + dy)) is some(evidence) and evidence > 0 { return false }
    }
  }

  true
}

const side = 9
const no_route = 1000

// The steps between each pair of cells, by Floyd and Warshall's algorithm.
fn all_distances(map: Snapshot) -> List<List<Int>> {
  room = List.filled_by(side * side, at => has_room(map, at % side, at / side))
  var distances = List.filled_by(room.size, a => List.filled_by(room.size, b => {
    apart = (a % side - b % side).abs() + (a / side - b / side).abs()
    if room[a] and room[b] and apart <= 1 { apart } else { no_route }
  }))

  cells = List.filled_by(room.size, at => at).filter(at => room[at])
  for via in cells {
    for a in cells {
      for b in cells {
        distances[a][b] = min(distances[a][b], distances[a][via] + distances[via][b])
      }
    }
  }

  distances
}

fn index(place: Cell) -> Int { place.y * side + place.x }

test "no blocked route is missed, and each passage is real" (seed: Int) {
  var rng = random.new(seed), text = ""
  for at in 0..side * side {
    text.push(if rng.below(10) == 0 { "##NO".bytes[rng.below(4)] } else { '.' })
    if at % side == side - 1 { text.push('\n') }
  }

  maps = sketch(text)
  passages = find(maps)
  on_old = all_distances(maps.old_map)
  on_new = all_distances(maps.new_map)
  for (version, open, closed) in [
    (Version.old_map, on_old, on_new),
    (Version.new_map, on_new, on_old),
  ] {
    found = passages.filter(passage => passage.open_on == version)
    for a in 0..side * side {
      for b in 0..a {
        is_cut_off = closed[a][a] == 0 and closed[b][b] == 0 and closed[a][b] == no_route
        if not is_cut_off or open[a][b] == no_route { continue }

        // A passage has to be flagged in the part of the open map that holds both places.
        expect found.any(passage => open[a][index(passage.route[0])] < no_route)
      }
    }

    for passage in found {
      route = passage.route.map(place => index(place))
      for step in 1..route.size { expect open[route[step - 1]][route[step]] == 1 }
      (start, end) = (route[0], route[route.size - 1])
      expect closed[start][start] == 0 and closed[end][end] == 0
      expect closed[start][end] > route.size - 1 + 12
      expect (passage.way_round else no_route) == closed[start][end]
    }
  }
}
