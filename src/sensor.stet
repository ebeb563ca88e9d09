// A simulated laser scanner.
import math { tau }
import random
import ./scan { Ray, Scan }
import ./shapes { Point, Shape }

const ray_count = 360
const range = 16.0
const max_range_error = 0.1

pub fn sweep(robot: Point, shapes: [Shape], edit rng: random.Rng) -> Scan {
  nearby = shapes.filter(shape => shape.distance_to(robot) <= range)
  first_angle = rng.float() * tau
  var rays = List<Ray>()
  for index in 0..ray_count {
    angle = first_angle + tau * F64(index) / F64(ray_count)
    direction = Point { x: angle.cos(), y: angle.sin() }
    var distance = range
    for shape in nearby {
      if shape.distance_along(robot, direction) is some(met) { distance = min(distance, met) }
    }

    reading = distance + (2.0 * rng.float() - 1.0) * max_range_error
    rays.push(Ray { end: robot.plus(direction.times(reading)).cell(), is_hit: distance < range })
  }

  Scan { robot: robot.cell(), rays }
}
