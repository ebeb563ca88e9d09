import ./drive { Drive }
import ./geometry { Cell }
import ./scan { Ray }

test "both maps follow the robot, fade, and then take the scan" {
  start = Cell { x: 0, y: 0 }
  post = Cell { x: 2, y: 0 }
  var trial = Trial.new(View { center: start, side: 5 }, Settings { is_patched: each(false, true) })
  first = trial.feed(Scan { robot: start, rays: [Ray { end: post, is_hit: true }] })
  expect first.new_map.at(post) == 20 and first.differences().is_empty()

  second = trial.feed(Scan { robot: Cell { x: 3, y: 1 }, rays: [] })
  expect second.new_map.at(post) == 19 and second.new_map.at(start) is none
  expect second.differences().is_empty()
}

test "on a drive, the new map shows every hit, and never has less evidence than the old" {
  var drive = Drive.new(each(1, 2))
  var trial = Trial.new(View { center: Cell { x: 0, y: 0 }, side: 37 }, Settings {})
  var hits_lost = 0
  for _ in 0..40 {
    scan = drive.next_scan()
    maps = trial.feed(scan)
    for ray in scan.rays.filter(ray => ray.is_hit) {
      expect maps.new_map.at(ray.end) is some(evidence) and evidence > 0
      if maps.old_map.at(ray.end) is some(..=0) { hits_lost += 1 }
    }

    for index, evidence in maps.new_map.cells { expect evidence >= maps.old_map.cells[index] }
  }

  expect hits_lost > 0  // Otherwise the drive wouldn't put the rule to the test.
}
