fn point(x: F64, y: F64) -> Point { Point { x, y } }

test "a ray meets a wall only if it's aimed at it" {
  wall = Shape.wall(point(3.0, -1.0), point(3.0, 1.0))
  expect wall.distance_along(point(0.0, 0.0), point(1.0, 0.0)) == 3.0
  expect wall.distance_along(point(0.0, 0.0), each(point(-1.0, 0.0), point(0.0, 1.0))) is none
  expect wall.distance_along(point(0.0, each(-1.5, 1.5)), point(1.0, 0.0)) is none
}

test "a ray meets the near side of a disc" {
  disc = Shape.disc(point(10.0, 3.0), 5.0)
  expect disc.distance_along(point(0.0, 0.0), point(1.0, 0.0)) == 6.0
  expect disc.distance_along(point(0.0, 0.0), each(point(-1.0, 0.0), point(0.0, 1.0))) is none
}

test "a wall's nearest part may be its middle or its end" {
  wall = Shape.wall(point(0.0, 0.0), point(4.0, 0.0))
  expect wall.distance_to(point(1.0, 2.0)) == 2.0
  expect wall.distance_to(point(7.0, 4.0)) == 5.0
}

expect point(-0.6, 2.4).cell() == Cell { x: -1, y: 2 }
