// Gaps that only one map leaves open.
import system { FakeDisk, FakeEnv, FakeLog, FakeStdin, FakeStdout }
import ./command { exit_code_of, legend, printed_words, read_file, write_file }

with Env = FakeEnv.new(), Log = FakeLog.new(), Stdout, Console = FakeStdout.new()
with Stdin = FakeStdin.new([]), Fs, Disk, FileInfo, FileControl = FakeDisk.new()

// Rays that leave posts at full strength on both maps, along one row.
fn posts(columns: [Int], y: Int) -> Text { columns.map(x => "hit {x} {y}\n".repeat(3)).join("") }

// Rays that leave a post on just the new map.
fn lost_post(x: Int, y: Int) -> Text { "hit {x} {y}\n" + "miss {x} {y}\n".repeat(3) }

test "a passage that only one map leaves open is drawn, and sets the exit code" {
  expect exit_code_of("--scans 20") == 3
  expect Stdout.out.contains("Scan 19: only the old map leaves a passage open")
  expect Stdout.out.contains("old: open") and Stdout.out.ends_with("1 passage is drawn above.\n")
}

test "a wall that the old map has lost is drawn, though it's near an earlier passage" {
  expect exit_code_of("--seed=15 --scans=98") == 3
  expect Stdout.out.contains(
    "Scan 98: only the old map leaves a passage open, from (-26, -22) to (-22, -22)."
  )
}

test "a hole becomes a passage once its wall is too long to step round" {
  first = "scan 0 0\n{posts([-4, 4, -3, 3, -2, 2], -3)}{lost_post(0, -3)}"
  Stdin.input = concat([first, "scan 0 0\n{posts([-5, 5], -3)}"])
  expect exit_code_of("--replay - --size 17") == 3
  expect Stdout.out == """
    Scan 1: the maps first differ, in 1 cell. The robot is at (0, 0).

    old                  new
    +-----------------+  +-----------------+
    |                 |  |                 |
    |                 |  |                 |
    |                 |  |                 |
    |                 |  |                 |
    |                 |  |                 |
    |    ### o ###    |  |    ### X ###    |
    |     .......     |  |     .......     |
    |      .....      |  |      .....      |
    |        @        |  |        @        |
    |                 |  |                 |
    |                 |  |                 |
    |                 |  |                 |
    |                 |  |                 |
    |                 |  |                 |
    |                 |  |                 |
    |                 |  |                 |
    |                 |  |                 |
    +-----------------+  +-----------------+

    {legend}

            cell   old   new
         (0, -3)    -4    20

    Scan 2: only the old map leaves a passage open, from (0, -5) to (0, -1).
    It takes 4 steps. On the new map, the way round takes 18.

    old: open                 new: blocked
    +----------------------+  +----------------------+
    |                      |  |                      |
    |                      |  |                      |
    |                      |  |                      |
    |          *           |  |                      |
    |          *           |  |                      |
    |# # # #   *   # # # # |  |# # # #   X   # # # # |
    |  . . . . * . . . .   |  |  . . . . . . . . .   |
    |      . . * . .       |  |      . . . . .       |
    |          @           |  |          @           |
    |                      |  |                      |
    |                      |  |                      |
    |                      |  |                      |
    |                      |  |                      |
    +----------------------+  +----------------------+

    The maps differed after 2 of 2 scans, in up to 1 cell.
    A difference would block a route after 1 scan. 1 passage is drawn above.

    """
}

test "a passage is only drawn again once its place has been out of view" {
  doorway = "scan 0 0\n{posts([-3, 3], -2)}{lost_post(0, -2)}"
  Stdin.input = concat([doorway, "scan 1 0\n", doorway, "scan 20 0\n", doorway])
  expect exit_code_of("--replay - --size 9") == 3
  expect Stdout.out == """
    Scan 1: the maps first differ, in 1 cell. The robot is at (0, 0).

    old          new
    +---------+  +---------+
    |         |  |         |
    |         |  |         |
    | #  o  # |  | #  X  # |
    |  .....  |  |  .....  |
    |    @    |  |    @    |
    |         |  |         |
    |         |  |         |
    |         |  |         |
    |         |  |         |
    +---------+  +---------+

    {legend}

            cell   old   new
         (0, -2)    -4    20

    Scan 1: only the old map leaves a passage open, from (-1, -4) to (-1, 0).
    It takes 4 steps. On the new map, there's no way round.

    old: open             new: blocked
    +------------------+  +------------------+
    |      *           |  |                  |
    |      *           |  |                  |
    |  #   * o     #   |  |  #     X     #   |
    |    . * . . .     |  |    . . . . .     |
    |      * @         |  |        @         |
    |                  |  |                  |
    |                  |  |                  |
    |                  |  |                  |
    |                  |  |                  |
    +------------------+  +------------------+

    Scan 5: only the old map leaves a passage open, from (-1, -4) to (-1, 0).
    It takes 4 steps. On the new map, there's no way round.

    old: open             new: blocked
    +------------------+  +------------------+
    |      *           |  |                  |
    |      *           |  |                  |
    |  #   * o     #   |  |  #     X     #   |
    |    . * . . .     |  |    . . . . .     |
    |      * @         |  |        @         |
    |                  |  |                  |
    |                  |  |                  |
    |                  |  |                  |
    |                  |  |                  |
    +------------------+  +------------------+

    The maps differed after 4 of 5 scans, in up to 1 cell.
    A difference would block a route after 3 scans. 2 passages are drawn above.

    """
}

test "one scan can have passages with no way round, and another that has one" {
  Stdin.input = concat([
    "scan 0 0\n",
    posts([-12, 12, -10, 10, -8, 8], -8),
    lost_post(-6, -8),
    lost_post(6, -8),
    posts([-4, 4, -2, 2, 0], -8),
    posts([-6, 6, -4, 4, -2, 2], 5),
    lost_post(0, 5),
  ])
  expect exit_code_of("--replay - --size 25") == 3
  expect Stdout.out == """
    Scan 1: the maps first differ, in 3 cells. The robot is at (0, 0).

    old                          new
    +-------------------------+  +-------------------------+
    |                         |  |                         |
    |                         |  |                         |
    |                         |  |                         |
    |                         |  |                         |
    |# # # o # # # # # o # # #|  |# # # X # # # # # X # # #|
    | ... . . .. . .. . . ... |  | ... . . .. . .. . . ... |
    |   .... .. ... .. ....   |  |   .... .. ... .. ....   |
    |    ..... ..... .....    |  |    ..... ..... .....    |
    |      .............      |  |      .............      |
    |       ...........       |  |       ...........       |
    |         .......         |  |         .......         |
    |          .....          |  |          .....          |
    |            @            |  |            @            |
    |           ...           |  |           ...           |
    |         .......         |  |         .......         |
    |        . ..... .        |  |        . ..... .        |
    |       . .. . .. .       |  |       . .. . .. .       |
    |      # # # o # # #      |  |      # # # X # # #      |
    |                         |  |                         |
    |                         |  |                         |
    |                         |  |                         |
    |                         |  |                         |
    |                         |  |                         |
    |                         |  |                         |
    |                         |  |                         |
    +-------------------------+  +-------------------------+

    {legend}

            cell   old   new
        (-6, -8)    -4    20
         (6, -8)    -4    20
          (0, 5)    -4    20

    Scan 1: only the old map leaves a passage open, from (-6, -10) to (-6, -6).
    It takes 4 steps. On the new map, there's no way round.

    old: open                 new: blocked
    +----------------------+  +----------------------+
    |                      |  |                      |
    |                      |  |                      |
    |          *           |  |                      |
    |          *           |  |                      |
    |  #   #   *   #   #   |  |  #   #   X   #   #   |
    |. . .   . * .   . .   |  |. . .   .   .   . .   |
    |    . . . *   . .   . |  |    . . . .   . .   . |
    |      . . . . .   . . |  |      . . . . .   . . |
    |          . . . . . . |  |          . . . . . . |
    |            . . . . . |  |            . . . . . |
    |                . . . |  |                . . . |
    |                  . . |  |                  . . |
    +----------------------+  +----------------------+

    Scan 1: only the old map leaves a passage open, from (6, -10) to (6, -6).
    It takes 4 steps. On the new map, there's no way round.

    old: open                 new: blocked
    +----------------------+  +----------------------+
    |                      |  |                      |
    |                      |  |                      |
    |          *           |  |                      |
    |          *           |  |                      |
    |  #   #   *   #   #   |  |  #   #   X   #   #   |
    |  . .   . * .   . . . |  |  . .   .   .   . . . |
    |.   . .   * . . .     |  |.   . .   . . . .     |
    |. .   . . . . .       |  |. .   . . . . .       |
    |. . . . . .           |  |. . . . . .           |
    |. . . . .             |  |. . . . .             |
    |. . .                 |  |. . .                 |
    |. .                   |  |. .                   |
    +----------------------+  +----------------------+

    Scan 1: only the old map leaves a passage open, from (0, 3) to (0, 7).
    It takes 4 steps. On the new map, the way round takes 20.

    old: open                 new: blocked
    +----------------------+  +----------------------+
    |    . . . . . . .     |  |    . . . . . . .     |
    |      . . . . .       |  |      . . . . .       |
    |          @           |  |          @           |
    |        . . .         |  |        . . .         |
    |    . . . . . . .     |  |    . . . . . . .     |
    |  .   . . * . .   .   |  |  .   . . . . .   .   |
    |.   . .   *   . .   . |  |.   . .   .   . .   . |
    |  #   #   *   #   #   |  |  #   #   X   #   #   |
    |          *           |  |                      |
    |          *           |  |                      |
    |                      |  |                      |
    |                      |  |                      |
    |                      |  |                      |
    |                      |  |                      |
    |                      |  |                      |
    +----------------------+  +----------------------+

    The maps differed after 1 of 1 scan, in up to 3 cells.
    A difference would block a route after 1 scan. 3 passages are drawn above.

    """
}

test "a passage along the map's edge is found among clutter" {
  lost = [
    (-3, 10),
    (-3, 11),
    (-2, 6),
    (-2, 7),
    (-2, 8),
    (-2, 9),
    (-2, 11),
    (-2, 12),
    (-1, 0),
    (-1, 6),
    (-1, 7),
    (-1, 8),
    (-1, 9),
    (-1, 10),
    (0, 6),
    (0, 7),
    (0, 8),
    (0, 9),
    (0, 10),
    (1, 8),
    (1, 9),
    (1, 10),
    (1, 11),
    (1, 12),
    (2, 8),
    (2, 9),
    (2, 10),
    (10, 13),
    (11, 14),
    (11, 15),
    (11, 16),
    (12, 17),
    (12, 18),
    (12, 19),
    (13, 20),
    (17, 29),
    (17, 30),
    (17, 31),
    (18, 32),
    (18, 33),
    (19, 34),
  ]
  kept = [
    (16, 28),
    (16, 27),
    (15, 26),
    (15, 25),
    (14, 24),
    (14, 23),
    (14, 22),
    (13, 21),
    (9, 12),
    (9, 11),
    (9, 10),
    (8, 9),
    (8, 8),
    (7, 7),
    (-5, -8),
    (7, 6),
    (7, 5),
    (-3, 8),
    (-5, -6),
    (-3, 7),
    (6, 4),
    (-5, -4),
    (-2, 6),
    (5, -1),
    (1, 5),
    (-1, 5),
    (0, 5),
    (5, 0),
    (-4, -2),
    (4, 0),
    (1, -3),
    (-3, -1),
    (3, 0),
    (1, -2),
    (2, 0),
    (1, -1),
  ]
  Stdin.input.extend("scan 0 0\n")
  for (x, y) in lost { Stdin.input.extend(lost_post(x, y)) }
  for (x, y) in kept { Stdin.input.extend("hit {x} {y}\n") }

  expect exit_code_of("--replay - --size 21") == 3
  expect Stdout.out == """
    Scan 1: the maps first differ, in 22 cells. The robot is at (0, 0).

    old                      new
    +---------------------+  +---------------------+
    |                     |  |                     |
    |                     |  |                     |
    |     #               |  |     #               |
    |      .              |  |      .              |
    |     #.              |  |     #.              |
    |      ..             |  |      ..             |
    |     # ..            |  |     # ..            |
    |      . .  #         |  |      . .  #         |
    |      #... #         |  |      #... #         |
    |       #...# ..#     |  |       #...# ..#     |
    |         o@.####     |  |         X@.####     |
    |          ...        |  |          ...        |
    |         .....       |  |         .....       |
    |         .......     |  |         .......     |
    |        ........#    |  |        ........#    |
    |        .### ....#   |  |        .### ....#   |
    |       .Xoo. ....#   |  |       .XXX. ....#   |
    |       #ooo.. ...#   |  |       #XXX.. ...#   |
    |       #ooooo ....#  |  |       #XXXXX ....#  |
    |       .ooooo  ...#  |  |       .XXXXX  ...#  |
    |       o.oooo  ....# |  |       X.XXXX  ....# |
    +---------------------+  +---------------------+

    {legend}

            cell   old   new
         (-1, 0)   -20    20
         (-2, 6)    20    40
         (-1, 6)   -60    20
          (0, 6)   -60    20
         (-2, 7)   -60    20
         (-1, 7)   -60    20
          (0, 7)   -60    20
         (-2, 8)   -36    20
         (-1, 8)   -60    20
          (0, 8)   -60    20
          (1, 8)   -60    20
          (2, 8)   -60    20
         (-2, 9)   -36    20
         (-1, 9)   -36    20
          (0, 9)   -36    20
          (1, 9)   -60    20
          (2, 9)   -36    20
        (-3, 10)   -36    20
        (-1, 10)    -4    20
         (0, 10)    -4    20
         (1, 10)   -60    20
         (2, 10)    -4    20

    Scan 1: only the old map leaves a passage open, from (-1, -2) to (-1, 2).
    It takes 4 steps. On the new map, the way round takes 26.

    old: open                 new: blocked
    +----------------------+  +----------------------+
    |    .                 |  |    .                 |
    |  # .                 |  |  # .                 |
    |    . .               |  |    . .               |
    |  #   . .             |  |  #   . .             |
    |    .   .     #       |  |    .   .     #       |
    |    # . . *   #       |  |    # . . .   #       |
    |      # . * . #   . . |  |      # . . . #   . . |
    |          * @ . # # # |  |          X @ . # # # |
    |          * . . .     |  |            . . .     |
    |          * . . . .   |  |          . . . . .   |
    |          . . . . . . |  |          . . . . . . |
    |        . . . . . . . |  |        . . . . . . . |
    |        . # # #   . . |  |        . # # #   . . |
    |      . X o o .   . . |  |      . X X X .   . . |
    |      # o o o . .   . |  |      # X X X . .   . |
    +----------------------+  +----------------------+

    Scan 1: only the old map leaves a passage open, from (4, 10) to (-5, 10).
    It takes 9 steps. On the new map, the way round takes 23.

    old: open                                   new: blocked
    +----------------------------------------+  +----------------------------------------+
    |                . # # #   . . . . #     |  |                . # # #   . . . . #     |
    |              . X o o .   . . . . #     |  |              . X X X .   . . . . #     |
    |              # o o o . .   . . . #     |  |              # X X X . .   . . . #     |
    |              # o o o o o   . . . . #   |  |              # X X X X X   . . . . #   |
    |              . o o o o o     . . . #   |  |              . X X X X X     . . . #   |
    |          * * * * * * * * * * . . . . # |  |              X . X X X X     . . . . # |
    +----------------------------------------+  +----------------------------------------+

    The maps differed after 1 of 1 scan, in up to 22 cells.
    A difference would block a route after 1 scan. 2 passages are drawn above.

    """
}

test "each hole in a railing is a passage, with its own way round" {
  var railing = "scan 0 0\n"
  for x in -44..=44 by 2 {
    railing.add(if x % 20 == 0 { lost_post(x, 9) } else { "hit {x} 9\n" })
  }

  write_file("railing.txt", railing)
  expect exit_code_of("--replay railing.txt --size 95") == 3
  expect printed_words() == """
    Scan 1: the maps first differ, in 8 cells. The robot is at (0, 0).
            cell   old   new
        (-40, 9)    -4    20
        (-20, 9)    -4    20
          (0, 9)    -4    20
         (20, 9)    -4    20
         (36, 9)    12    20
         (38, 9)   -12    20
         (40, 9)   -12    20
         (42, 9)    12    20
    Scan 1: only the old map leaves a passage open, from (-20, 7) to (-20, 11).
    It takes 4 steps. On the new map, the way round takes 56.
    Scan 1: only the old map leaves a passage open, from (0, 7) to (0, 11).
    It takes 4 steps. On the new map, the way round takes 96.
    Scan 1: only the old map leaves a passage open, from (20, 7) to (20, 11).
    It takes 4 steps. On the new map, the way round takes 56.
    Scan 1: only the old map leaves a passage open, from (38, 7) to (38, 11).
    It takes 4 steps. On the new map, the way round takes 20.
    The maps differed after 1 of 1 scan, in up to 8 cells.
    A difference would block a route after 1 scan. 4 passages are drawn above.
    """
}

test "a low ledge along a wall blocks nothing" {
  ledge = List.filled_by(21, at => "hit {at - 10} 9\n").join("")
  wall = List.filled_by(21, at => "hit {at - 10} 10\n").join("")
  drive = "scan 0 0\n{ledge}{wall.repeat(4)}".repeat(2)
  write_file("ledge.txt", drive)
  expect exit_code_of("--replay ledge.txt --size 25 --cut --save ledge.txt") == 1
  expect read_file("ledge.txt") == drive
  expect Stdout.out.contains("|  #ooooooooooooooooooo#  |  |  #XXXXXXXXXXXXXXXXXXX#  |")
  expect printed_words().ends_with("""
          (9, 9)   -12    20
    The maps differed after 2 of 2 scans, in up to 19 cells.
    No difference would block a route.
    Nothing was saved: the last scan blocks no route.
    """)

  expect exit_code_of("--replay ledge.txt --size 25 --patched") == 0
  expect Stdout.out == "The maps agreed in every cell, for 2 scans.\n"
}
