import ./floor_plan { FloorPlan }
import ./shorthand { cell }
import ./sketches { maps_with_wall }

test "a route goes step by step from its start to its end" {
  plan = FloorPlan.new(maps_with_wall("##...##", row: 3, floor: "?").new_map)
  route = Flood.fill(cell(2, 1), next => plan.fits(next)).route_to(cell(3, 3))
  expect route == [cell(2, 1), cell(3, 1), cell(3, 2), cell(3, 3)]
}
