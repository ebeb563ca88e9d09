import random
import ./passages { find }
import ./sketches { maps_with_wall, sketch }

test "the maps are drawn side by side, with each difference marked" {
  maps = sketch("#N?\n..+\nO..")
  expect whole_maps(maps) == """
    old    new
    +---+  +---+
    |#o |  |#X |
    |.@X|  |.@X|
    |X..|  |?..|
    +---+  +---+
    """
  expect evidence_table(maps, maps.differences()).lines() == [
    "        cell   old   new",
    "      (1, 0)    -8    20",
    "      (2, 1)    12    20",
    "      (0, 2)    20     0",
  ]
}

test "the robot doesn't hide a difference" { expect whole_maps(sketch("N")).contains("|o|  |X|") }

test "a close-up shows five cells on each side of the route, or up to the map's edge" {
  maps = maps_with_wall("########.O.####", row: 3)
  expect close_up(maps, find(maps)[0]) == """
    old: blocked              new: open
    +----------------------+  +----------------------+
    |. . . . . . . . . . . |  |. . . . . . . . . . . |
    |. . . . . . . . . . . |  |. . . . . * . . . . . |
    |. . . . . . . . . . . |  |. . . . . * . . . . . |
    |# # # # . X . # # # # |  |# # # # . * . # # # # |
    |. . . . . . . . . . . |  |. . . . . * . . . . . |
    |. . . . . . . . . . . |  |. . . . . * . . . . . |
    |. . . . . . . . . . . |  |. . . . . . . . . . . |
    |. . . @ . . . . . . . |  |. . . @ . . . . . . . |
    |. . . . . . . . . . . |  |. . . . . . . . . . . |
    |. . . . . . . . . . . |  |. . . . . . . . . . . |
    |. . . . . . . . . . . |  |. . . . . . . . . . . |
    +----------------------+  +----------------------+
    """
}

test "a close-up of the robot shows five cells each way, and no route" {
  floor = "..............\n"
  maps =
    sketch("{floor.repeat(2)}.##.........##\n{floor.repeat(5)}........O.....\n{floor.repeat(5)}")
  expect robot_close_up(maps, :new_map) == """
    old: blocked              new: open
    +----------------------+  +----------------------+
    |# . . . . . . . . . # |  |# . . . . . . . . . # |
    |. . . . . . . . . . . |  |. . . . . . . . . . . |
    |. . . . . . . . . . . |  |. . . . . . . . . . . |
    |. . . . . . . . . . . |  |. . . . . . . . . . . |
    |. . . . . . . . . . . |  |. . . . . . . . . . . |
    |. . . . . @ . . . . . |  |. . . . . @ . . . . . |
    |. . . . . . X . . . . |  |. . . . . . ? . . . . |
    |. . . . . . . . . . . |  |. . . . . . . . . . . |
    |. . . . . . . . . . . |  |. . . . . . . . . . . |
    |. . . . . . . . . . . |  |. . . . . . . . . . . |
    |. . . . . . . . . . . |  |. . . . . . . . . . . |
    +----------------------+  +----------------------+
    """
}

test "the faintest obstacle is drawn as one" { expect whole_maps(sketch("n")).contains("|?|  |X|") }

test "the robot is drawn over any cell that the maps agree on" {
  expect whole_maps(sketch(each(".", "?", "#"))).contains("|@|  |@|")
}

test "wherever the map is, each entry of the table ends under its heading" (seed: Int) {
  // Cells near a power of ten have names of different lengths.
  var rng = random.new(seed)
  x = [1, -1][rng.below(2)] * 10.pow(rng.below(9))
  y = [1, -1][rng.below(2)] * 10.pow(rng.below(9))
  view = View { center: Cell { x, y }, side: 3 }
  maps = Maps {
    old_map: Snapshot { view, cells: List.filled_by(9, _ => Evidence(rng.below(121) - 60)) },
    new_map: Snapshot { view, cells: List.filled_by(9, _ => Evidence(rng.below(121) - 60)) },
  }

  cells = maps.differences().first_items(1 + rng.below(9))
  lines = evidence_table(maps, cells).lines()
  width = lines[0].size - 12
  expect lines[0].trim_start() == "cell   old   new"
  expect width == 12 or (width > 12 and lines.any(line => line.starts_with("(")))
  for at, cell in cells {
    line = lines[at + 1]
    expect line.size == lines[0].size and line[..width].trim_start() == "{cell}"
    expect line[width..width + 6].trim_start() == "{evidence_at(maps.old_map, cell)}"
    expect line[width + 6..].trim_start() == "{evidence_at(maps.new_map, cell)}"
  }
}
