import ./evidence { Evidence }
import ./shorthand { cell }
import ./sketches { maps_with_wall }

test "the robot needs a cell to spare around its center" {
  plan = FloorPlan.new(maps_with_wall("...#...", row: 3, floor: "?").new_map)
  expect not plan.fits(cell(each(2..5), each(2..5)))
  expect plan.fits(cell(each(1, 5), 3)) and plan.fits(cell(3, each(1, 5)))
  expect plan.fits(cell(0, 0)) and not plan.fits(cell(-1, 0))
}

test "the faintest obstacle takes up room, and a free or unknown cell doesn't" {
  evidence = Evidence(each(-60..61))
  plan = FloorPlan.new(Snapshot { view: View { center: cell(0, 0), side: 1 }, cells: [evidence] })
  expect plan.fits(cell(0, 0)) == (evidence <= 0)
}

test "a step off either side of the largest map doesn't land in the next row" {
  view = View { center: cell(2048, 2048), side: 4096 }
  bits = every_cell_of(view)
  expect bits.count() == 4096 * 4096
  expect bits.has(bit_of(view, cell(each(0, 4095), 7)))
  expect not bits.has(bit_of(view, cell(each(-1, 4096), 7)))
}
