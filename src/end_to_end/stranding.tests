// Scans after which only one map has room for the robot.
import system { FakeDisk, FakeEnv, FakeLog, FakeStdin, FakeStdout }
import ./command { exit_code_of, legend }

with Env = FakeEnv.new(), Log = FakeLog.new(), Stdout, Console = FakeStdout.new()
with Stdin = FakeStdin.new([]), Fs, Disk, FileInfo, FileControl = FakeDisk.new()

test "an obstacle under the robot on just one map blocks a route" {
  expect exit_code_of("--seed 49 --scans 28") == 3
  expect Stdout.out == """
    Scan 1: the maps first differ, in 14 cells. The robot is at (0, 1).

    old                                      new
    +-------------------------------------+  +-------------------------------------+
    |                                     |  |                                     |
    |                 ...                 |  |                 ...                 |
    |             ...........             |  |             ...........             |
    |             ..............          |  |             ..............          |
    |              ......... ..           |  |              ......... ..           |
    |          #   ............#          |  |          #   ............#          |
    |          #. #............#          |  |          #. #............#          |
    |      .   #.#X ...........#          |  |      .   #.#X ...........#          |
    |     . .   ...............#          |  |     . .   ...............#          |
    |    . .#.  ..X.X.....#.#.X#          |  |    . .#.  ..X.X.....#.#.X#          |
    |    ......  ..............#          |  |    ......  ..............#          |
    |     ... ..  .............#     ..   |  |     ... ..  .............#     ..   |
    |   ..  ...X. #............#   ....   |  |   ..  ...X. #............#   ....   |
    |  .....  ...##............# .......  |  |  .....  ...##............# .......  |
    |  ........#...............X........  |  |  ........#...............X........  |
    |  .................................  |  |  .................................  |
    |  .................................  |  |  .................................  |
    |  .................................  |  |  .................................  |
    |  ................@................  |  |  ................@................  |
    |  .................................  |  |  .................................  |
    |  ........X...............#........  |  |  ........X...............#........  |
    |  .....XX.................# .......  |  |  .....XX.................# .......  |
    |   ..   #.X...............#     ..   |  |   ..   #.X...............#     ..   |
    |        #.................#          |  |        #.................#          |
    |      ....X...............#          |  |      ....X...............#          |
    |     ######X.X.X.....#.#.##          |  |     ######X.X.X.....#.#.##          |
    |          #...............#          |  |          #...............#          |
    |          #.###...........#          |  |          #.###...........#          |
    |          #.   .......... #          |  |          #.   .......... #          |
    |          #   ............           |  |          #   ............           |
    |              ............           |  |              ............           |
    |              ......... ...          |  |              ......... ...          |
    |             ..............          |  |             ..............          |
    |             ...........             |  |             ...........             |
    |                 ...                 |  |                 ...                 |
    |                                     |  |                                     |
    |                                     |  |                                     |
    +-------------------------------------+  +-------------------------------------+

    {legend}

            cell   old   new
       (-5, -10)    44    60
        (-5, -8)    24    40
        (-3, -8)    52    60
         (7, -8)    32    40
        (-8, -5)    52    60
         (8, -3)    44    60
         (-8, 3)    52    60
        (-11, 4)    12    20
        (-10, 4)     4    20
         (-8, 5)    52    60
         (-8, 7)    44    60
         (-7, 8)    52    60
         (-5, 8)    52    60
         (-3, 8)    52    60

    Scan 28: only the old map has room for the robot where it stands, at (0, 12).

    old: open                 new: blocked
    +----------------------+  +----------------------+
    |. . . . . . . . . . . |  |. . . . . . . . . . . |
    |X . X . . . . . # . X |  |X . X . . . . . # . X |
    |. . . . . . . . . . . |  |. . . . . . . . . . . |
    |. . . . . . . . . . . |  |. . . . . . . . . . . |
    |. . . . . . . . . . . |  |. . . . . . . . . . . |
    |. . . . . @ . . . . . |  |. . . . . @ . . . . . |
    |. . . o o . . . . . . |  |. . . X X . . . . . . |
    |. . . # # . . . . . . |  |. . . # # . . . . . . |
    |. . . . . . . . . . . |  |. . . . . . . . . . . |
    |. . . . . . . . . . . |  |. . . . . . . . . . . |
    |. . . . . . . . . . . |  |. . . . . . . . . . . |
    +----------------------+  +----------------------+

    The maps differed after 28 of 28 scans, in up to 33 cells.
    A difference would block a route after 1 scan. 0 passages are drawn above.
    Only one map had room for the robot after 1 scan.

    """
}

test "a drive that ends before the robot is stranded isn't flagged" {
  expect exit_code_of("--seed 49 --scans 27 --size 5") == 1
  expect Stdout.out == """
    Scan 21: the maps first differ, in 1 cell. The robot is at (0, 11).

    old      new
    +-----+  +-----+
    |.....|  |.....|
    |.....|  |.....|
    |..@..|  |..@..|
    |o....|  |X....|
    |#....|  |#....|
    +-----+  +-----+

    {legend}

            cell   old   new
        (-2, 12)   -60    60

    The maps differed after 5 of 27 scans, in up to 2 cells.
    No difference would block a route.

    """
}

test "a robot that's stranded twice is drawn twice, and each scan is counted" {
  expect exit_code_of("--seed 49 --scans 60 --size 5") == 3
  expect Stdout.out == """
    Scan 21: the maps first differ, in 1 cell. The robot is at (0, 11).

    old      new
    +-----+  +-----+
    |.....|  |.....|
    |.....|  |.....|
    |..@..|  |..@..|
    |o....|  |X....|
    |#....|  |#....|
    +-----+  +-----+

    {legend}

            cell   old   new
        (-2, 12)   -60    60

    Scan 28: only the old map has room for the robot where it stands, at (0, 12).

    old: open     new: blocked
    +----------+  +----------+
    |. . . . . |  |. . . . . |
    |. . . . . |  |. . . . . |
    |. . @ . . |  |. . @ . . |
    |o o . . . |  |X X . . . |
    |# # . . . |  |# # . . . |
    +----------+  +----------+

    Scan 59: only the old map has room for the robot where it stands, at (0, 17).

    old: open     new: blocked
    +----------+  +----------+
    |. . . . . |  |. . . . . |
    |. . . . . |  |. . . . . |
    |. . @ . # |  |. . @ . # |
    |. . . o # |  |. . . X # |
    |. . . . # |  |. . . . # |
    +----------+  +----------+

    The maps differed after 37 of 60 scans, in up to 2 cells.
    A difference would block a route after 3 scans. 0 passages are drawn above.
    Only one map had room for the robot after 3 scans.

    """
}

test "a robot that's still stranded at the next scan isn't drawn again" {
  expect exit_code_of("--seed 56 --scans 59 --size 7") == 3
  expect Stdout.out == """
    Scan 10: the maps first differ, in 1 cell. The robot is at (0, 5).

    old        new
    +-------+  +-------+
    |.......|  |.......|
    |.......|  |.......|
    |.......|  |.......|
    |...@...|  |...@...|
    |.......|  |.......|
    |.......|  |.......|
    |#.....X|  |#.....X|
    +-------+  +-------+

    {legend}

            cell   old   new
          (3, 8)    20    60

    Scan 58: only the old map has room for the robot where it stands, at (-16, 16).

    old: open         new: blocked
    +--------------+  +--------------+
    |. . . . . . . |  |. . . . . . . |
    |. . . . . . . |  |. . . . . . . |
    |. . . . . . . |  |. . . . . . . |
    |. . . @ . . . |  |. . . @ . . . |
    |. o o . . . . |  |. X X . . . . |
    |  # # . . . . |  |  # # . . . . |
    |  X . . . . . |  |  X . . . . . |
    +--------------+  +--------------+

    The maps differed after 38 of 59 scans, in up to 3 cells.
    A difference would block a route after 2 scans. 0 passages are drawn above.
    Only one map had room for the robot after 2 scans.

    """
}

test "a stranded robot is drawn after the first differing maps" {
  expect exit_code_of("--seed 52 --scans 7 --size 4") == 3
  expect Stdout.out == """
    Scan 7: the maps first differ, in 1 cell. The robot is at (0, 4).

    old     new
    +----+  +----+
    |....|  |....|
    |....|  |....|
    |..@.|  |..@.|
    |...o|  |...X|
    +----+  +----+

    {legend}

            cell   old   new
          (1, 5)   -16    40

    Scan 7: only the old map has room for the robot where it stands, at (0, 4).

    old: open   new: blocked
    +--------+  +--------+
    |. . . . |  |. . . . |
    |. . . . |  |. . . . |
    |. . @ . |  |. . @ . |
    |. . . o |  |. . . X |
    +--------+  +--------+

    The maps differed after 1 of 7 scans, in up to 1 cell.
    A difference would block a route after 1 scan. 0 passages are drawn above.
    Only one map had room for the robot after 1 scan.

    """
}

test "a stranded robot is drawn before its scan's passages, and the scan counts once" {
  expect exit_code_of("--seed 64 --scans 41 --size 7") == 3
  expect Stdout.out == """
    Scan 10: the maps first differ, in 1 cell. The robot is at (0, 5).

    old        new
    +-------+  +-------+
    |.......|  |.......|
    |.......|  |.......|
    |.......|  |.......|
    |...@...|  |...@...|
    |.......|  |.......|
    |.......|  |.......|
    |#.....X|  |#.....X|
    +-------+  +-------+

    {legend}

            cell   old   new
          (3, 8)    28    60

    Scan 40: only the old map has room for the robot where it stands, at (0, 15).

    old: open         new: blocked
    +--------------+  +--------------+
    |. . . . . . . |  |. . . . . . . |
    |. . . . . . . |  |. . . . . . . |
    |. . . . . . . |  |. . . . . . . |
    |. . . @ . . . |  |. . . @ . . . |
    |. o o . . . . |  |. X X . . . . |
    |. . # # . . . |  |. . # # . . . |
    |.     . . . . |  |.     . . . . |
    +--------------+  +--------------+

    Scan 40: only the old map leaves a passage open, from (-3, 14) to (-3, 18).
    It takes 4 steps. On the new map, there's no way round.

    old: open       new: blocked
    +------------+  +------------+
    |. . . . . . |  |. . . . . . |
    |. . . . . . |  |. . . . . . |
    |* . . . . . |  |. . . . . . |
    |* . . @ . . |  |. . . @ . . |
    |* o o . . . |  |. X X . . . |
    |* . # # . . |  |. . # # . . |
    |*     . . . |  |.     . . . |
    +------------+  +------------+

    The maps differed after 31 of 41 scans, in up to 4 cells.
    A difference would block a route after 2 scans. 1 passage is drawn above.
    Only one map had room for the robot after 2 scans.

    """
}

test "the patched old module never strands the robot" {
  expect exit_code_of("--seed 49 --scans 60 --patched") == 0
  expect Stdout.out == "The maps agreed in every cell, for 60 scans.\n"
}
