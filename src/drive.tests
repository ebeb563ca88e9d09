test "the robot never touches anything, and is never held up for long" (seed: Int) {
  var drive = Drive.new(seed), waited = 0
  for _ in 0..300 {
    before = drive.robot
    drive.advance()
    waited = if drive.robot == before { waited + 1 } else { 0 }
    expect waited < 60
    expect drive.partitions.all(shape => shape.distance_to(drive.robot) > 1.5)
    expect drive.people.all(person => person.position.distance_to(drive.robot) >= 3.0)
  }
}

test "a seed repeats its drive, and another gives a different one" {
  var first = Drive.new(1), again = Drive.new(1), other = Drive.new(2)
  for _ in 0..5 {
    scan = first.next_scan()
    expect scan == again.next_scan() and scan != other.next_scan()
  }
}

test "people move, and the sensor sees them" {
  var drive = Drive.new(1)
  starts = drive.people.map(person => person.position)
  for _ in 0..10 { drive.advance() }
  scan = drive.next_scan()
  for index, person in drive.people { expect person.position != starts[index] }

  nearest =
    drive.people.min_by(person => person.position.distance_to(drive.robot)) else panic("nobody")
  expect scan.rays.any(
    ray => ray.is_hit and ray.end == nearest.position.step_toward(drive.robot, 0.9).cell()
  )
}
