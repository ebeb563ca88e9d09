import ./drive { Drive }
import ./geometry { Cell }
import ./scan { Ray }
import ./shorthand { cell, hit, miss }

test "both maps follow the robot, fade, and then take the scan" {
  start = Cell { x: 0, y: 0 }
  post = Cell { x: 2, y: 0 }
  var trial = Trial.new(View { center: start, side: 5 }, Settings { is_patched: each(false, true) })
  first = trial.feed(Scan { robot: start, rays: [Ray { end: post, is_hit: true }] })
  expect first.new_map.at(post) == 20 and first.differences().is_empty()

  second = trial.feed(Scan { robot: Cell { x: 3, y: 1 }, rays: [] })
  expect second.new_map.at(post) == 19 and second.new_map.at(start) is none
  expect second.differences().is_empty()
}

test "on a drive, the new map shows every hit, and never has less evidence than the old" {
  var drive = Drive.new(each(1, 2))
  var trial = Trial.new(View { center: Cell { x: 0, y: 0 }, side: 37 }, Settings {})
  var hits_lost = 0
  for _ in 0..40 {
    scan = drive.next_scan()
    maps = trial.feed(scan)
    for ray in scan.rays.filter(ray => ray.is_hit) {
      expect maps.new_map.at(ray.end) is some(evidence) and evidence > 0
      if maps.old_map.at(ray.end) is some(..=0) { hits_lost += 1 }
    }

    for index, evidence in maps.new_map.cells { expect evidence >= maps.old_map.cells[index] }
  }

  expect hits_lost > 0  // Otherwise the drive wouldn't put the rule to the test.
}

fn clearing_trial(side: Int, is_patched: Bool) -> Trial {
  Trial.new(View { center: cell(0, 0), side }, Settings { is_patched, clears_footprint: true })
}

test "a leftover under the robot is cleared, and one that it has driven over isn't" {
  var trial = clearing_trial(11, is_patched: each(false, true))
  trial.advance(Scan { robot: cell(0, 0), rays: [hit(5, 1), hit(2, 0)] })
  maps = trial.feed(Scan { robot: cell(4, 0), rays: [] })
  expect maps.new_map.at(cell(5, 1)) == -60 and maps.new_map.at(cell(2, 0)) == 19
  expect maps.differences().is_empty()
}

test "a cleared cell fades, takes rays and scrolls away like any other" {
  var trial = clearing_trial(7, is_patched: each(false, true))
  trial.advance(Scan { robot: cell(0, 0), rays: [] })
  away = trial.feed(Scan { robot: cell(3, 0), rays: [hit(1, 0)] })
  expect away.new_map.at(cell(0, 0)) == -59 and away.new_map.at(cell(1, 0)) == 20

  back = trial.feed(Scan { robot: cell(2, 0), rays: [] })
  expect back.new_map.at(cell(0, 0)) == -58 and back.new_map.at(cell(-1, 0)) == 0
  expect away.differences().is_empty() and back.differences().is_empty()
}

test "a hit under the robot isn't cleared from either map until the next scan" {
  (is_patched, on_old_map) = each((false, 12), (true, 20))
  var trial = clearing_trial(5, is_patched)
  first = trial.feed(Scan { robot: cell(0, 0), rays: [hit(1, 0), miss(2, 0)] })
  expect first.new_map.at(cell(1, 0)) == 20 and first.old_map.at(cell(1, 0)) == i8(on_old_map)

  second = trial.feed(Scan { robot: cell(0, 0), rays: [] })
  expect second.new_map.at(cell(1, 0)) == -60 and second.differences().is_empty()
}

type Near = Int where -3 <= it <= 3
type SmallSide = Int where 1 <= it <= 8
data NearScan { x: Near, y: Near, rays: List<(Near, Near, Bool)> }

fn NearScan.scan(self) -> Scan {
  Scan { robot: cell(@x, @y), rays: @rays.map(((x, y, is_hit)) => Ray { end: cell(x, y), is_hit }) }
}

test "on both maps, clearing changes just the cells under the robot that weren't hit" (
  side: SmallSide,
  is_patched: Bool,
  earlier: List<NearScan>,
  latest: NearScan,
) {
  view = View { center: cell(0, 0), side }
  var plain = Trial.new(view, Settings { is_patched })
  var clearing = Trial.new(view, Settings { is_patched })
  for near in earlier {
    plain.advance(near.scan())
    clearing.advance(near.scan())
  }

  clearing.settings.clears_footprint = true
  before = plain.feed(latest.scan())
  after = clearing.feed(latest.scan())
  for index in 0..side * side {
    place = after.view().cell_at(index)
    is_under = (place.x - latest.x).abs() <= 1 and (place.y - latest.y).abs() <= 1
    if is_under and not latest.rays.any(ray => ray.2 and cell(ray.0, ray.1) == place) {
      expect after.old_map.at(place) == -60 and after.new_map.at(place) == -60
    } else {
      expect after.old_map.at(place) == before.old_map.at(place)
      expect after.new_map.at(place) == before.new_map.at(place)
    }
  }

  if is_patched { expect after.old_map == after.new_map }
}
