// A simulated drive: the robot wanders from room to room, past a person who paces in each.
import random
import ./building { Room, room_width }
import ./scan { Scan }
import ./sensor
import ./shapes { Point, Shape }

// Speeds are in cells per scan.
const robot_speed = 0.5
const min_walking_speed = 0.15
const max_walking_speed = 0.45
const person_radius = 0.9

// The robot waits, and a person turns back, rather than bring their centers closer than this.
const personal_space = 3.0

// The robot goes straight through a doorway, from this far before it to this far after.
const approach = 2.0

// People turn at points that are this far from a room's center each way. That's more than
// personal_space from any path of the robot's, so that nobody is ever cornered in its way.
const corner_offset = 5.5

type Person { position: Point, from: Point, to: Point, speed: F64 }

pub type Drive {
  rng: random.Rng,
  partitions: List<Shape>,
  people: List<Person>,
  robot: Point,
  waypoints: List<Point> = [],  // These lead into `room`.
  room: Room,
  previous_room: Room,
}

// The same seed always gives the same drive.
pub fn Drive.new(seed: Int) -> Drive {
  var rng = random.new(seed)
  partitions = building.partitions(edit rng)
  room = Room { column: 0, row: 0 }
  people = building.rooms().map(each_room => Person.new(each_room, edit rng))
  Drive { rng, partitions, people, robot: room.center(), room, previous_room: room }
}

pub fn Drive.next_scan(edit self) -> Scan {
  @advance()
  bodies = @people.map(person => Shape.disc(person.position, person_radius))
  sensor.sweep(@robot, @partitions + bodies, edit @rng)
}

fn Drive.advance(edit self) {
  for edit person in @people { person.walk(@robot) }
  if @waypoints.is_empty() { @choose_next_room() }

  next = @robot.step_toward(@waypoints[0], robot_speed)
  if @people.any(person => next.distance_to(person.position) < personal_space) { return }
  @robot = next
  if next == @waypoints[0] { @waypoints.remove(0) }
}

fn Drive.choose_next_room(edit self) {
  onward = @room.neighbors().filter(room => room != @previous_room)
  next = @rng.choice(onward) else panic("every room has at least two doorways")
  @waypoints = [room_width / 2.0 - approach, room_width / 2.0 + approach].map(
    distance => @room.center().step_toward(next.center(), distance)
  )
  @previous_room = @room
  @room = next
}

// A person starts in a corner of the room, and paces between it and another.
fn Person.new(room: Room, edit rng: random.Rng) -> Person {
  var corners = [(1.0, 1.0), (1.0, -1.0), (-1.0, 1.0), (-1.0, -1.0)].map(
    ((x, y)) => room.center().plus(Point { x, y }.times(corner_offset))
  )
  rng.shuffle(edit corners)
  speed = min_walking_speed + rng.float() * (max_walking_speed - min_walking_speed)
  Person { position: corners[0], from: corners[0], to: corners[1], speed }
}

fn Person.walk(edit self, robot: Point) {
  next = @position.step_toward(@to, @speed)
  if @position == @to or next.distance_to(robot) < personal_space {
    swap(edit @from, edit @to)
  } else {
    @position = next
  }
}
