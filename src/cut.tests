import random
import ./drive { Drive }
import ./geometry { Cell }
import ./scan { Ray }
import ./shorthand { cell_near, hit, miss }
import ./slow_routes { room_on }

const origin = Cell { x: 0, y: 0 }

fn hits(x: Int, y: Int, count: Int) -> List<Ray> { List.filled(count, hit(x, y)) }
fn misses(x: Int, y: Int, count: Int) -> List<Ray> { List.filled(count, miss(x, y)) }

fn parked(rays: List<Ray>) -> Scan { Scan { robot: origin, rays } }

fn cut_of(scans: [Scan], side: Side, settings: Settings = Settings {}) -> Cut {
  var trial = Trial.new(View { center: origin, side }, settings), ending = Ending.new()
  for scan in scans { ending.add(scan, trial.feed(scan)) }
  ending.cut(settings)
}

// The old map loses the first scan's post. Later hits top it up as fast as it fades, so the new map
// stays ahead, and only scans that include the first can strand the robot at the end.
fn long_stranding(length: Int) -> List<Scan> {
  List.filled_by(length, index => parked(match index {
    0 => hits(1, 0, 3) + misses(2, 0, 8)
    20 | 40 | 60 => hits(1, 0, 1)
    else => []
  }))
}

test "a cut has up to 100 scans" {
  idle = List.filled(each(0, 1, 1233), parked([]))
  expect cut_of(idle + long_stranding(100), 5) == :found(idle.size + 1, long_stranding(100))
  expect cut_of(idle + long_stranding(101), 5) == :not_enough
}

test "there's no cut if only an earlier scan blocked a route" {
  stranding = parked(hits(1, 0, 1) + misses(2, 0, 3))
  expect cut_of([stranding], 5) == :found(1, [stranding])
  expect cut_of([stranding, parked(each(hits(1, 0, 1), misses(2, 0, 3)))], 5) == :nothing_blocked
}

test "a cut is described with commas, as the summary is" {
  expect Cut.found(1234, [parked([])]).describe() == "The cut has 1 scan, from scan 1,234."
  expect Cut.found(96, long_stranding(3)).describe() == "The cut has 3 scans, from scan 96."
  expect Cut.not_enough.describe() == "Nothing was saved: the last 100 scans aren't enough."
}

// The slow model follows README.md's account of a cut, and shares no code with cut.stet.
fn maps_after(scans: [Scan], side: Side, settings: Settings) -> Maps {
  var trial = Trial.new(View { center: origin, side }, settings)
  scans.map(scan => trial.feed(scan))[scans.size - 1]
}

fn room_for_robot(maps: Maps) -> (Bool, Bool) {
  (room_on(maps.old_map).has(maps.view().center), room_on(maps.new_map).has(maps.view().center))
}

fn slow_shows(maps: Maps, last: Maps) -> Bool {
  room = room_for_robot(last)
  if room.0 != room.1 and room_for_robot(maps) != room { return false }

  passages.find(last).all(wanted => passages.find(maps).any(found => {
    shares_ground =
      found.route.any(a => wanted.route.any(b => (a.x - b.x).abs() <= 2 and (a.y - b.y).abs() <= 2))
    found.open_on == wanted.open_on
      and Set.of(found.gap).has_any(Set.of(wanted.gap))
      and shares_ground
  }))
}

fn slow_cut(scans: [Scan], side: Side, settings: Settings) -> Cut {
  last = maps_after(scans, side, settings)
  room = room_for_robot(last)
  if room.0 == room.1 and passages.find(last).is_empty() { return :nothing_blocked }

  for first in reverse max(scans.size - 100, 0)..scans.size {
    if slow_shows(maps_after(scans[first..], side, settings), last) {
      return :found(first + 1, copy scans[first..])
    }
  }

  :not_enough
}

// Each scan hits a few cells, and the old module loses some of those.
fn random_scan(edit rng: random.Rng) -> Scan {
  var rays = List<Ray>()
  for _ in 0..rng.below(3) {
    post = cell_near(origin, 5, edit rng)
    rays += hits(post.x, post.y, 1) + misses(post.x, post.y, 3 * rng.below(2))
  }

  Scan { robot: cell_near(origin, 1, edit rng), rays }
}

test "random scans are cut as the slow model says" (seed: Int) {
  var rng = random.new(seed)
  scans = List.filled_by(1 + rng.below(12), _ => random_scan(edit rng))
  side = 7 + rng.below(5)
  settings = Settings { clears_footprint: each(false, true) }
  expect cut_of(scans, side, settings) == slow_cut(scans, side, settings)
}

test "a simulated drive is cut as the slow model says" {
  (seed, length, side) = each((1, 19, 37), (1, 98, 37), (15, 98, 37), (64, 40, 7))
  var drive = Drive.new(seed)
  scans = List.filled_by(length, _ => drive.next_scan())
  cut = cut_of(scans, side)
  expect cut is :found(_, _) and cut == slow_cut(scans, side, Settings {})
}
