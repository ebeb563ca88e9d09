// Draws the two maps side by side, as text.
import ./evidence { Evidence, is_obstacle, unknown }
import ./geometry { Cell }
import ./maps { Maps }
import ./snapshot { Snapshot }

const legend = "@ robot   # obstacle   . free   (blank) unknown"
const difference_legend = "Where the evidence differs:   X obstacle   o free   ? unknown"

// The cells to draw, including those at the edges.
type Area { left: Int, top: Int, right: Int, bottom: Int }

pub fn whole_maps(maps: Maps) -> Text {
  view = maps.view()
  area = Area {
    left: view.left(),
    top: view.top(),
    right: view.left() + view.side - 1,
    bottom: view.top() + view.side - 1,
  }

  picture = side_by_side(
    panel("old", area, cell => symbol(maps.old_map, maps.new_map, cell)),
    panel("new", area, cell => symbol(maps.new_map, maps.old_map, cell)),
  )
  "{picture}\n{legend}\n{difference_legend}\nThe robot is at {view.center}. x grows to the right, and y downward."
}

pub fn evidence_table(maps: Maps, cells: [Cell]) -> Text {
  var lines: List<Text> = [table_row("cell", "old", "new")]
  for cell in cells {
    lines.push(
      table_row("{cell}", "{evidence_at(maps.old_map, cell)}", "{evidence_at(maps.new_map, cell)}")
    )
  }

  lines.join("\n")
}

fn table_row(cell: Str, old_value: Str, new_value: Str) -> Text {
  "{cell.pad_start(12)}{old_value.pad_start(6)}{new_value.pad_start(6)}"
}

fn evidence_at(map: Snapshot, cell: Cell) -> Evidence {
  map.at(cell) else panic("only cells that are in view are drawn")
}

// A difference is shown even in the robot's own cell.
fn symbol(map: Snapshot, other: Snapshot, cell: Cell) -> Char {
  evidence = evidence_at(map, cell)
  differs = evidence != evidence_at(other, cell)
  if cell == map.view.center and not differs { return '@' }
  if is_obstacle(evidence) {
    return if differs { 'X' } else { '#' }
  }

  if evidence == unknown {
    return if differs { '?' } else { ' ' }
  }

  if differs { 'o' } else { '.' }
}

// Returns the lines of a framed map.
fn panel(title: Str, area: Area, symbol_at: fn(Cell) -> Char) -> List<Text> {
  width = area.right - area.left + 1
  border = "+{"-".repeat(width)}+"
  var lines: List<Text> = [title.pad_end(border.size), border]
  for y in area.top..=area.bottom {
    var line = "|"
    for x in area.left..=area.right { line.push_char(symbol_at(Cell { x, y })) }
    lines.push(line + "|")
  }

  lines.push(border)
  lines
}

fn side_by_side(left: [Text], right: [Text]) -> Text {
  List.filled_by(left.size, row => "{left[row]}  {right[row].trim_end()}").join("\n")
}
