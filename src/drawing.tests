import ./passages { find }
import ./sketches { sketch }

test "the maps are drawn side by side, with each difference marked" {
  maps = sketch("#N?\n..+\nO..")
  expect whole_maps(maps) == """
    old    new
    +---+  +---+
    |#o |  |#X |
    |.@X|  |.@X|
    |X..|  |?..|
    +---+  +---+
    """
  expect evidence_table(maps, maps.differences()).lines() == [
    "        cell   old   new",
    "      (1, 0)    -8    20",
    "      (2, 1)    12    20",
    "      (0, 2)    20     0",
  ]
}

test "the robot doesn't hide a difference" { expect whole_maps(sketch("N")).contains("|o|  |X|") }

test "a close-up shows five cells on each side of the route, or up to the map's edge" {
  floor = "...............\n"
  maps = sketch("{floor.repeat(3)}########.O.####\n{floor.repeat(11)}")
  expect close_up(maps, find(maps)[0]) == """
    old: blocked              new: open
    +----------------------+  +----------------------+
    |. . . . . . . . . . . |  |. . . . . . . . . . . |
    |. . . . . . . . . . . |  |. . . . . * . . . . . |
    |. . . . . . . . . . . |  |. . . . . * . . . . . |
    |# # # # . X . # # # # |  |# # # # . * . # # # # |
    |. . . . . . . . . . . |  |. . . . . * . . . . . |
    |. . . . . . . . . . . |  |. . . . . * . . . . . |
    |. . . . . . . . . . . |  |. . . . . . . . . . . |
    |. . . @ . . . . . . . |  |. . . @ . . . . . . . |
    |. . . . . . . . . . . |  |. . . . . . . . . . . |
    |. . . . . . . . . . . |  |. . . . . . . . . . . |
    |. . . . . . . . . . . |  |. . . . . . . . . . . |
    +----------------------+  +----------------------+
    """
}

test "a close-up of the robot shows five cells each way, and no route" {
  floor = "..............\n"
  maps =
    sketch("{floor.repeat(2)}.##.........##\n{floor.repeat(5)}........O.....\n{floor.repeat(5)}")
  expect robot_close_up(maps, :new_map) == """
    old: blocked              new: open
    +----------------------+  +----------------------+
    |# . . . . . . . . . # |  |# . . . . . . . . . # |
    |. . . . . . . . . . . |  |. . . . . . . . . . . |
    |. . . . . . . . . . . |  |. . . . . . . . . . . |
    |. . . . . . . . . . . |  |. . . . . . . . . . . |
    |. . . . . . . . . . . |  |. . . . . . . . . . . |
    |. . . . . @ . . . . . |  |. . . . . @ . . . . . |
    |. . . . . . X . . . . |  |. . . . . . ? . . . . |
    |. . . . . . . . . . . |  |. . . . . . . . . . . |
    |. . . . . . . . . . . |  |. . . . . . . . . . . |
    |. . . . . . . . . . . |  |. . . . . . . . . . . |
    |. . . . . . . . . . . |  |. . . . . . . . . . . |
    +----------------------+  +----------------------+
    """
}

test "the faintest obstacle is drawn as one" { expect whole_maps(sketch("n")).contains("|?|  |X|") }

test "the robot is drawn over any cell that the maps agree on" {
  expect whole_maps(sketch(each(".", "?", "#"))).contains("|@|  |@|")
}
