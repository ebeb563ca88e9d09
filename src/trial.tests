import ./geometry { Cell }
import ./scan { Ray }

test "both maps follow the robot, fade, and then take the scan" {
  start = Cell { x: 0, y: 0 }
  post = Cell { x: 2, y: 0 }
  var trial = Trial.new(View { center: start, side: 5 }, is_patched: each(false, true))
  first = trial.feed(Scan { robot: start, rays: [Ray { end: post, is_hit: true }] })
  expect first.new_map.at(post) == 20 and first.differences().is_empty()

  second = trial.feed(Scan { robot: Cell { x: 3, y: 1 }, rays: [] })
  expect second.new_map.at(post) == 19 and second.new_map.at(start) is none
  expect second.differences().is_empty()
}
