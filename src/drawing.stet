// Draws the two maps side by side, as text.
import ./evidence { Evidence, is_obstacle, unknown }
import ./geometry { Cell, View }
import ./maps { Maps, Version }
import ./passages { Passage }
import ./snapshot { Snapshot }

pub const legend = """
  @ robot   # obstacle   . free   (blank) unknown   * route through a passage
  Where the evidence differs:   X obstacle   o free   ? unknown
  x grows to the right, and y downward.
  """

// How many cells a close-up shows on each side of a route, or of the robot.
const margin = 5

// The cells to draw, including those at the edges.
type Area { left: Int, top: Int, right: Int, bottom: Int }

pub fn whole_maps(maps: Maps) -> Text {
  view = maps.view()
  area = area_around([view.center], view.side, view)
  side_by_side(
    version => panel(version.word, area, is_wide: false, cell => symbol(maps, version, cell))
  )
}

// Shows the passage's route on the map that leaves it open.
pub fn close_up(maps: Maps, passage: Passage) -> Text {
  close_up_of(area_around(passage.route, margin, maps.view()), maps, passage.open_on, passage.route)
}

// Shows what's around the robot, when only one map has room for it.
pub fn robot_close_up(maps: Maps, open_on: Version) -> Text {
  close_up_of(area_around([maps.view().center], margin, maps.view()), maps, open_on, route: [])
}

// There's room here to give each cell two columns, which makes it square.
fn close_up_of(area: Area, maps: Maps, open_on: Version, route: [Cell]) -> Text {
  side_by_side(version => {
    is_open = version == open_on
    title = "{version.word}: {if is_open { "open" } else { "blocked" }}"
    panel(title, area, is_wide: true, cell => {
      if is_open and route.has(cell) { '*' } else { symbol(maps, version, cell) }
    })
  })
}

// The part of the view that's within reach of the rectangle around the cells.
fn area_around(cells: [Cell], reach: Int, view: View) -> Area {
  var area = Area { left: cells[0].x, top: cells[0].y, right: cells[0].x, bottom: cells[0].y }
  for cell in cells {
    area.left = min(area.left, max(cell.x - reach, view.left()))
    area.top = min(area.top, max(cell.y - reach, view.top()))
    area.right = max(area.right, min(cell.x + reach, view.left() + view.side - 1))
    area.bottom = max(area.bottom, min(cell.y + reach, view.top() + view.side - 1))
  }

  area
}

pub fn evidence_table(maps: Maps, cells: [Cell]) -> Text {
  var cell_width = 12
  for cell in cells { cell_width = max(cell_width, "{cell}".size) }

  var lines: List<Text> = [table_row("cell", "old", "new", cell_width)]
  for cell in cells {
    (old_value, new_value) = (evidence_at(maps.old_map, cell), evidence_at(maps.new_map, cell))
    lines.push(table_row("{cell}", "{old_value}", "{new_value}", cell_width))
  }

  lines.join("\n")
}

fn table_row(cell: Str, old_value: Str, new_value: Str, cell_width: Int) -> Text {
  "{cell.pad_start(cell_width)}{old_value.pad_start(6)}{new_value.pad_start(6)}"
}

fn evidence_at(map: Snapshot, cell: Cell) -> Evidence {
  map.at(cell) else panic("only cells that are in view are drawn")
}

// A difference is shown even in the robot's own cell.
fn symbol(maps: Maps, version: Version, cell: Cell) -> Char {
  evidence = evidence_at(maps.get(version), cell)
  differs = evidence != evidence_at(maps.get(version.other()), cell)
  if cell == maps.view().center and not differs { return '@' }
  if is_obstacle(evidence) {
    return if differs { 'X' } else { '#' }
  }

  if evidence == unknown {
    return if differs { '?' } else { ' ' }
  }

  if differs { 'o' } else { '.' }
}

// Returns the lines of a framed map. A wide one has a space after each cell.
fn panel(title: Str, area: Area, is_wide: Bool, draw: fn(Cell) -> Char) -> List<Text> {
  var rows = List<Text>()
  for y in area.top..=area.bottom {
    var row = "|"
    for x in area.left..=area.right {
      row.push_char(draw(Cell { x, y }))
      if is_wide { row.push(' ') }
    }

    rows.push(row + "|")
  }

  border = "+{"-".repeat(rows[0].size - 2)}+"
  [title.pad_end(border.size), border] + rows + [border]
}

fn side_by_side(panel_of: fn(Version) -> List<Text>) -> Text {
  (left, right) = (panel_of(:old_map), panel_of(:new_map))
  List.filled_by(left.size, row => "{left[row]}  {right[row].trim_end()}").join("\n")
}
