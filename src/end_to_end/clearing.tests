// Freeing the cells under the robot with --clear-footprint.
import system { FakeDisk, FakeEnv, FakeLog, FakeStdin, FakeStdout }
import ./command { exit_code_of, legend, write_file }

with Env = FakeEnv.new(), Log = FakeLog.new(), Stdout, Console = FakeStdout.new()
with Stdin = FakeStdin.new([]), Fs, Disk, FileInfo, FileControl = FakeDisk.new()

test "--clear-footprint clears a leftover that the robot drives onto" {
  write_file("ghost.txt", "scan 0 0\nhit 2 0\nmiss 3 0\nmiss 3 0\nmiss 3 0\nscan 1 0\n")
  expect exit_code_of("--replay ghost.txt --size 7 --clear-footprint") == 1
  expect Stdout.out == """
    Scan 1: the maps first differ, in 1 cell. The robot is at (0, 0).

    old        new
    +-------+  +-------+
    |       |  |       |
    |       |  |       |
    |  ...  |  |  ...  |
    |  .@.o.|  |  .@.X.|
    |  ...  |  |  ...  |
    |       |  |       |
    |       |  |       |
    +-------+  +-------+

    {legend}

            cell   old   new
          (2, 0)    -4    20

    The maps differed after 1 of 2 scans, in up to 1 cell.
    No difference would block a route.

    """
}

test "a drive whose only blocked route is a leftover under the robot has none once that's cleared" {
  expect exit_code_of("--seed 97 --scans 400 --size 7 --clear-footprint") == 1
  expect Stdout.out == """
    Scan 10: the maps first differ, in 1 cell. The robot is at (-5, 0).

    old        new
    +-------+  +-------+
    |#......|  |#......|
    |.......|  |.......|
    |.......|  |.......|
    |...@...|  |...@...|
    |.......|  |.......|
    |.......|  |.......|
    |X......|  |X......|
    +-------+  +-------+

    {legend}

            cell   old   new
         (-8, 3)    28    60

    The maps differed after 223 of 400 scans, in up to 4 cells.
    No difference would block a route.

    """
}

test "what the sensor has just hit still strands the robot when the footprint is cleared" {
  expect exit_code_of("--seed 49 --scans 28 --clear-footprint") == 3
  expect Stdout.out.contains("Scan 28: only the old map has room for the robot where it stands")
}

test "the patched old module still agrees when the footprint is cleared" {
  expect exit_code_of("--seed 97 --scans 400 --patched --clear-footprint") == 0
  expect Stdout.out == "The maps agreed in every cell, for 400 scans.\n"
}

test "cleared cells that the robot has left take 60 scans to fade" {
  Stdin.input = concat(["scan 0 0\nscan 1 0\n", "scan 2 0\n".repeat(59), "hit 5 0\nmiss 6 0\n"])
  expect exit_code_of("--replay - --size 9 --clear-footprint") == 1
  expect Stdout.out == """
    Scan 61: the maps first differ, in 1 cell. The robot is at (2, 0).

    old          new
    +---------+  +---------+
    |         |  |         |
    |         |  |         |
    |         |  |         |
    |  ....   |  |  ....   |
    |  ..@..X.|  |  ..@..X.|
    |  ....   |  |  ....   |
    |         |  |         |
    |         |  |         |
    |         |  |         |
    +---------+  +---------+

    {legend}

            cell   old   new
          (5, 0)    12    20

    The maps differed after 1 of 61 scans, in up to 1 cell.
    No difference would block a route.

    """
}

test "the ground that the robot crossed between scans isn't cleared" {
  Stdin.input = copy "scan 0 0\nhit 5 1\nhit 5 2\nhit 2 0\nscan 4 0\nhit 4 -3\nmiss 4 -4\n".bytes
  expect exit_code_of("--replay - --size 12 --clear-footprint") == 1
  expect Stdout.out == """
    Scan 2: the maps first differ, in 1 cell. The robot is at (4, 0).

    old             new
    +------------+  +------------+
    |            |  |            |
    |            |  |            |
    |      .     |  |      .     |
    |      X     |  |      X     |
    |      .     |  |      .     |
    | ... ...    |  | ... ...    |
    | ...#.@.    |  | ...#.@.    |
    | .......    |  | .......    |
    |      .#    |  |      .#    |
    |            |  |            |
    |            |  |            |
    |            |  |            |
    +------------+  +------------+

    {legend}

            cell   old   new
         (4, -3)    12    20

    The maps differed after 1 of 2 scans, in up to 1 cell.
    No difference would block a route.

    """
}

test "the part of the footprint that's off the map is left out" {
  Stdin.input = copy """
    scan 900000000 -900000000
    hit 899999998 -900000000
    miss 899999997 -900000000
    scan 899999999 -900000000
    scan 12
    """.bytes
  expect exit_code_of("--replay - --size 2 --scans 2 --clear-footprint") == 0
  expect Stdout.out == "The maps agreed in every cell, for 2 scans.\n"
}
