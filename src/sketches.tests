// Builds small maps for tests from rows of text, with the top left cell at (0, 0).
import ./evidence { Evidence }
import ./geometry { Cell, View }
import ./maps { Maps }
import ./snapshot { Snapshot }

// `#` is an obstacle on both maps, `O` on just the old one, and `N` on just the new one. `.` is
// free, `?` is unknown, and `+` is an obstacle that the new map is surer of. `n` is an obstacle
// that has faded from the old map, and has one scan left on the new.
table evidence_pair(mark: u8) -> (Evidence, Evidence) {
  '#'  => (20, 20)
  'O'  => (20, 0)
  'N'  => (-8, 20)
  'n'  => (0, 1)
  '+'  => (12, 20)
  '?'  => (0, 0)
  else => (-8, -8)
}

pub fn sketch(text: Str) -> Maps {
  rows = text.lines()
  view = View { center: Cell { x: rows.size / 2, y: rows.size / 2 }, side: rows.size }
  pairs = rows.join("").bytes.map(mark => evidence_pair(mark))
  Maps {
    old_map: Snapshot { view, cells: pairs.map(pair => pair.0) },
    new_map: Snapshot { view, cells: pairs.map(pair => pair.1) },
  }
}

// Maps as wide as the wall, which runs along one row. Every other cell has the floor's mark.
pub fn maps_with_wall(wall: Str, row: Int = 2, floor: Str = ".") -> Maps {
  var rows = List.filled(wall.size, floor.repeat(wall.size))
  rows[row] = copy wall
  sketch(rows.join("\n"))
}
