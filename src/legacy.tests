// These tests call the real C code.
import ./geometry { Cell }
import ./scan { Ray }

fn cell(x: Int, y: Int) -> Cell { Cell { x, y } }
fn hit(x: Int, y: Int) -> Ray { Ray { end: cell(x, y), is_hit: true } }
fn miss(x: Int, y: Int) -> Ray { Ray { end: cell(x, y), is_hit: false } }

test "a ray passes through every cell but the one that it hits" {
  expect Legacy.trace(Scan { robot: cell(0, 0), rays: [hit(3, -1), miss(0, 1), hit(0, 0)] })
    == Trace {
      hits: [cell(3, -1), cell(0, 0)],
      passes: [cell(0, 0), cell(1, 0), cell(2, -1), cell(0, 0), cell(0, 1)],
    }
}

test "a scan with no rays touches nothing" {
  expect Legacy.trace(Scan { robot: cell(4, 4), rays: [] }) == Trace { hits: [], passes: [] }
}

test "a ray has no gaps, and stays within half a cell of the true line" {
  robot = cell(-999_999_990, 999_999_990)
  for dy in -10..=10 {
    for dx in -10..=10 {
      end = miss(robot.x + dx, robot.y + dy)
      cells = Legacy.trace(Scan { robot, rays: [end] }).passes
      length = max(dx.abs(), dy.abs())
      expect cells.size == length + 1
      for step, passed in cells {
        expect 2 * ((passed.x - robot.x) * length - dx * step).abs() <= length
        expect 2 * ((passed.y - robot.y) * length - dy * step).abs() <= length
      }

      expect cells.first() == robot and cells.last() == end.end
    }
  }
}
