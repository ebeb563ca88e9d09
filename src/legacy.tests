// These tests call the real C code.

import random
import ./grid { Grid }
import ./scan { Ray }
import ./shorthand { cell, cell_near, hit, miss }

// These tests' rays are short, so none of them leaves this view.
fn whole_trace(scan: Scan) -> Trace { Legacy.trace(scan, View { center: scan.robot, side: 4096 }) }

test "a ray passes through every cell but the one that it hits" {
  expect whole_trace(Scan { robot: cell(0, 0), rays: [hit(3, -1), miss(0, 1), hit(0, 0)] })
    == Trace {
      hits: [cell(3, -1), cell(0, 0)],
      passes: [cell(0, 0), cell(1, 0), cell(2, -1), cell(0, 0), cell(0, 1)],
    }
}

test "a scan with no rays touches nothing" {
  expect whole_trace(Scan { robot: cell(4, 4), rays: [] }) == Trace { hits: [], passes: [] }
}

test "a trace leaves out just the passes that are out of view" {
  view = View { center: cell(each(-3, 0), each(0, 2)), side: each(1, 4, 5) }
  scan = Scan { robot: cell(0, 0), rays: [hit(9, 0), miss(-9, 1), miss(1, 9), hit(-2, -9)] }
  whole = whole_trace(scan)
  expect Legacy.trace(scan, view)
    == Trace { ..whole, passes: whole.passes.filter(passed => view.has(passed)) }
}

test "a ray has no gaps, and stays within half a cell of the true line" {
  // This goes a little past the sensor's range.
  robot = cell(-999_999_980, 999_999_980)
  for dy in -20..=20 {
    for dx in -20..=20 {
      end = miss(robot.x + dx, robot.y + dy)
      cells = whole_trace(Scan { robot, rays: [end] }).passes
      length = max(dx.abs(), dy.abs())
      expect cells.size == length + 1
      for step, passed in cells {
        expect 2 * ((passed.x - robot.x) * length - dx * step).abs() <= length
        expect 2 * ((passed.y - robot.y) * length - dy * step).abs() <= length
      }

      expect cells.first() == robot and cells.last() == end.end
    }
  }
}

test "the old module lets a ray clear a cell that another has just hit, and the new grid doesn't" {
  view = View { center: cell(0, 0), side: 7 }
  scan = Scan { robot: cell(0, 0), rays: [hit(2, 0), miss(3, 0), miss(4, 0), miss(5, 0)] }
  var old_grid = OldGrid.new(view), grid = Grid.new(view)
  old_grid.add_scan(scan)
  grid.record(Legacy.trace(scan, grid.view))
  expect old_grid.snapshot().at(cell(2, 0)) == -4
  expect grid.snapshot().at(cell(2, 0)) == 20
}

// A slow, plain map, which holds the evidence of just the cells that are in view. Its keys aren't
// Cells, since a view at the edge of the world reaches past the last Coordinate.
type Model { side: Int, cells: Map<(Int, Int), Int> = Map() }

fn Model.scroll_to(edit self, center: Cell) {
  var cells = Map<(Int, Int), Int>()
  for row in 0..@side {
    for column in 0..@side {
      place = (center.x + column - @side / 2, center.y + row - @side / 2)
      cells[place] = @cells.get(place) else 0
    }
  }

  @cells = cells
}

fn Model.fade(edit self) {
  for place in @cells.keys() { @cells[place] -= @cells[place].sign() }
}

fn Model.add(edit self, trace: Trace, protected: [Cell]) {
  for passed in trace.passes {
    if protected.has(passed) { continue }
    if edit @cells.get((passed.x, passed.y)) is some(value) { value = max(value - 8, -60) }
  }

  for end in trace.hits {
    if edit @cells.get((end.x, end.y)) is some(value) { value = min(max(value, 0) + 20, 60) }
  }
}

fn Model.clear(edit self, cells: [Cell]) {
  for cleared in cells {
    if edit @cells.get((cleared.x, cleared.y)) is some(value) { value = -60 }
  }
}

fn Model.matches(self, map: Snapshot) -> Bool {
  @cells.values() == map.cells.map(value => Int(value))
    and @cells.keys()[0] == (map.view.left(), map.view.top())
}

// The world is small, so that rays cross and views overlap.
type Near = Int where -4 <= it <= 4
type SmallSide = Int where 1 <= it <= 8
data NearRay { x: Near, y: Near, is_hit: Bool }
type Place = near(Near, Near) | anywhere(Cell)
type Step = scroll(Place) | fade | scan(Near, Near, List<NearRay>) | clear(List<Place>)

fn Place.cell(self) -> Cell {
  match self {
    :near(x, y) => cell(x, y)
    :anywhere(far) => far
  }
}

test "each module agrees with a plain map after every step" (side: SmallSide, steps: List<Step>) {
  view = View { center: cell(0, 0), side }
  var old_grid = OldGrid.new(view), patched = OldGrid.new(view), grid = Grid.new(view)
  var old_model = Model { side }
  old_model.scroll_to(view.center)
  var model = copy old_model
  for step in steps {
    match step {
      :scroll(place) => {
        center = place.cell()
        old_grid.scroll_to(center)
        patched.scroll_to(center)
        grid.scroll_to(center)
        old_model.scroll_to(center)
        model.scroll_to(center)
      }
      :fade => {
        old_grid.fade()
        patched.fade()
        grid.fade()
        old_model.fade()
        model.fade()
      }
      :scan(x, y, rays) => {
        scan = Scan {
          robot: cell(x, y),
          rays: rays.map(ray => Ray { end: cell(ray.x, ray.y), is_hit: ray.is_hit }),
        }

        old_grid.add_scan(scan)
        patched.add_scan_patched(scan)
        grid.record(Legacy.trace(scan, grid.view))
        hit_cells = scan.rays.filter(ray => ray.is_hit).map(ray => ray.end)
        for ray in scan.rays {
          trace = whole_trace(Scan { robot: scan.robot, rays: [ray] })
          old_model.add(trace, protected: [])
          model.add(trace, protected: hit_cells)
        }
      }
      :clear(places) => {
        cells = places.map(place => place.cell())
        old_grid.clear(cells)
        patched.clear(cells)
        grid.clear(cells)
        old_model.clear(cells)
        model.clear(cells)
      }
    }

    expect old_model.matches(old_grid.snapshot())
    expect model.matches(grid.snapshot())
    expect patched.snapshot() == grid.snapshot()
  }
}

// The plain map is too slow at these sizes, so the proved grid stands in for it.
test "the patched module agrees with the new grid on large maps, after long scrolls" (seed: Int) {
  var rng = random.new(seed), robot = cell(0, 0)
  view = View { center: robot, side: 9 + rng.below(120) }
  var patched = OldGrid.new(view), grid = Grid.new(view)
  for _ in 0..4 {
    rays = List.filled_by(20, _ => Ray {
      end: cell_near(robot, view.side, edit rng),
      is_hit: rng.below(2) == 0,
    })

    patched.add_scan_patched(Scan { robot, rays })
    grid.record(Legacy.trace(Scan { robot, rays }, grid.view))
    patched.fade()
    grid.fade()
    expect patched.snapshot() == grid.snapshot()

    robot = cell_near(robot, view.side, edit rng)
    patched.scroll_to(robot)
    grid.scroll_to(robot)
    expect patched.snapshot() == grid.snapshot()
  }
}
