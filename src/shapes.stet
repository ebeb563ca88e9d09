// The things that a simulated ray can meet. Lengths are in cells, and a cell's center is at whole
// coordinates.
import ./geometry { Cell }

pub data Point { x: F64, y: F64 }

pub fn Point.plus(self, other: Point) -> Point { Point { x: @x + other.x, y: @y + other.y } }
pub fn Point.minus(self, other: Point) -> Point { Point { x: @x - other.x, y: @y - other.y } }
pub fn Point.times(self, factor: F64) -> Point { Point { x: @x * factor, y: @y * factor } }
fn Point.dot(self, other: Point) -> F64 { @x * other.x + @y * other.y }
fn Point.cross(self, other: Point) -> F64 { @x * other.y - @y * other.x }

pub fn Point.distance_to(self, other: Point) -> F64 {
  offset = other.minus(self)
  offset.dot(offset).sqrt()
}

// Returns the target itself if it's no further than one step.
pub fn Point.step_toward(self, target: Point, step: F64) -> Point {
  distance = @distance_to(target)
  if distance <= step { target } else { @plus(target.minus(self).times(step / distance)) }
}

pub fn Point.cell(self) -> Cell { Cell { x: nearest_whole(@x), y: nearest_whole(@y) } }

fn nearest_whole(coordinate: F64) -> Int {
  coordinate.round().to_int() else panic("a simulated point is in or near the building")
}

pub type Shape = wall(from: Point, to: Point) | disc(center: Point, radius: F64)

// The distance from a point to the nearest part of the shape.
pub fn Shape.distance_to(self, point: Point) -> F64 {
  match self {
    :wall(from, to) => {
      span = to.minus(from)
      share = (point.minus(from).dot(span) / span.dot(span)).clamp(0.0, 1.0)
      from.plus(span.times(share)).distance_to(point)
    }
    :disc(center, radius) => center.distance_to(point) - radius
  }
}

// How far a ray goes before it meets the shape, or none if it misses. The direction has length 1.
pub fn Shape.distance_along(self, origin: Point, direction: Point) -> F64? {
  distance = match self {
    :wall(from, to) => {
      span = to.minus(from)
      offset = from.minus(origin)
      slant = direction.cross(span)
      if slant == 0.0 or not (0.0 <= offset.cross(direction) / slant <= 1.0) { return none }
      offset.cross(span) / slant
    }
    :disc(center, radius) => {
      offset = center.minus(origin)
      aside = offset.cross(direction)
      if aside.abs() > radius { return none }
      offset.dot(direction) - (radius * radius - aside * aside).sqrt()
    }
  }

  if distance >= 0.0 { distance } else { none }
}
