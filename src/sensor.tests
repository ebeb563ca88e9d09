const origin = Point { x: 0.0, y: 0.0 }

fn wall_at(x: F64) -> Shape { :wall(Point { x, y: -50.0 }, Point { x, y: 50.0 }) }

test "the nearest thing hides what's behind it" (seed: Int) {
  var rng = random.new(seed)
  hits = sweep(origin, [wall_at(9.0), wall_at(5.0)], edit rng).rays.filter(ray => ray.is_hit)

  // The wall is in range for 71.8 degrees on each side.
  expect hits.size is 143..=144 and hits.all(ray => ray.end.x == 5)
}

test "rays that meet nothing end at the sensor's range" (seed: Int) {
  var rng = random.new(seed)
  rays = sweep(origin, [wall_at(17.0)], edit rng).rays
  expect rays.size == 360
  for ray in rays {
    expect not ray.is_hit and 15 * 15 <= ray.end.x.pow(2) + ray.end.y.pow(2) <= 17 * 17
  }
}
