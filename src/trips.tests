import random
import ./evidence { Evidence }
import ./geometry { View }
import ./sketches { maps_with_wall }
import ./slow_routes { distances, room_on }

test "the robot gets through a doorway of three cells, but not one of two" {
  (wall, steps) = each(("##...##", some(6)), ("...####", some(10)), ("##..###", none))
  map = maps_with_wall(wall, row: 3, floor: "?").new_map
  top_to_bottom = Trip { start: Cell { x: 3, y: 0 }, end: Cell { x: 3, y: 6 } }
  expect fewest_steps(map, [top_to_bottom])[top_to_bottom] == steps
}

test "trips among random posts take the slow model's steps" (seed: Int) {
  var rng = random.new(seed)
  center = Cell { x: rng.below(1_800_000_001) - 900_000_000, y: rng.below(21) - 10 }
  view = View { center, side: 1 + rng.below(70) }
  rarity = 5 + rng.below(20)  // The densest posts split the map into many rooms.
  cells = List.filled_by(view.side * view.side, _ => Evidence(Int(rng.below(rarity) == 0)))
  map = Snapshot { view, cells }

  room = room_on(map)
  places = room.keys()
  var trips = List<Trip>(), expected = Map<Trip, Int?>()
  for _ in 0..3 {
    start = rng.choice(places) else break
    steps_to = distances(start, room)
    for end in List.filled_by(6, _ => places[rng.below(places.size)]) + [start] {
      trips.push(Trip { start, end })
      expected[Trip { start, end }] = steps_to.get(end)
    }
  }

  expect fewest_steps(map, trips) == expected
}
