// The simulated floor: a square of rooms, with a doorway in the middle of each inner partition.
import random
import ./shapes { Point, Shape }

pub const room_width = 16.0
const half_doorway = 3.0
const post_radius = 0.25
const post_spacing = 2.0  // This leaves too little room for the robot.

// Rooms are counted from the middle one, whose center is at (0, 0).
const last_room = 2
pub data Room { column: Int, row: Int }

pub fn Room.center(self) -> Point { Point { x: F64(@column), y: F64(@row) }.times(room_width) }

fn Room.exists(self) -> Bool { @column.abs() <= last_room and @row.abs() <= last_room }

pub fn Room.neighbors(self) -> List<Room> {
  [(1, 0), (0, 1), (-1, 0), (0, -1)]
    .map(((right, down)) => Room { column: @column + right, row: @row + down })
    .filter(room => room.exists())
}

pub fn rooms() -> List<Room> {
  var rooms = List<Room>()
  for row in -last_room..=last_room {
    for column in -last_room..=last_room { rooms.push(Room { column, row }) }
  }

  rooms
}

// Returns everything that stands still. Some partitions are railings, whose thin posts fill only
// part of a cell, so that one ray hits the cell and the next passes through it.
pub fn partitions(edit rng: random.Rng) -> List<Shape> {
  var shapes = List<Shape>()
  for line in -last_room - 1..=last_room {
    across = (F64(line) + 0.5) * room_width
    is_outer = line == -last_room - 1 or line == last_room
    for room in -last_room..=last_room {
      along = F64(room) * room_width
      for (middle, direction) in [
        (Point { x: across, y: along }, Point { x: 0.0, y: 1.0 }),
        (Point { x: along, y: across }, Point { x: 1.0, y: 0.0 }),
      ] {
        if is_outer {
          shapes.push(wall(middle, direction, -room_width / 2.0))
        } else {
          add_partition(edit shapes, middle, direction, is_railing: rng.below(5) == 0)
        }
      }
    }
  }

  shapes
}

fn add_partition(edit shapes: List<Shape>, middle: Point, direction: Point, is_railing: Bool) {
  for outward in [direction, direction.times(-1.0)] {
    if is_railing {
      var offset = half_doorway
      while offset < room_width / 2.0 {
        shapes.push(:disc(middle.plus(outward.times(offset)), post_radius))
        offset += post_spacing
      }
    } else {
      shapes.push(wall(middle, outward, half_doorway))
    }
  }
}

// A wall that starts some way from the middle of a room's side, and runs to its corner.
fn wall(middle: Point, outward: Point, start: F64) -> Shape {
  :wall(middle.plus(outward.times(start)), middle.plus(outward.times(room_width / 2.0)))
}
