// These tests run the real main, with the real C code.
import system { FakeDisk, FakeEnv, FakeLog, FakeStdin, FakeStdout }
import ./end_to_end/command {
  exit_code_of, legend, printed_words, read_file, was_logged, write_file,
}
import ./end_to_end/samples { seed_49_report, stranding_scan }

with Env = FakeEnv.new(), Log = FakeLog.new(), Stdout, Console = FakeStdout.new()
with Stdin = FakeStdin.new([]), Fs, Disk, FileInfo, FileControl = FakeDisk.new()

test "the first difference is reported once" {
  expect exit_code_of("--scans 3") == 1 and Stdout.out.starts_with("Scan 1: the maps first differ")
  expect Stdout.out.utf8_lossy().count("first differ") == 1
}

test "a passage that only one map leaves open is drawn, and sets the exit code" {
  expect exit_code_of("--scans 20") == 3
  expect Stdout.out.contains("Scan 19: only the old map leaves a passage open")
  expect Stdout.out.contains("old: open") and Stdout.out.ends_with("1 passage is drawn above.\n")
}

test "a report that couldn't be written is an error, whatever the maps showed" {
  // These would exit with 3, 1 and 0.
  arguments = each("--scans=20", "--scans=3", "--scans=3 --patched")
  Stdout.lost = true
  expect exit_code_of(arguments) == 101 and was_logged("output was lost")
}

test "a wall that the old map has lost is drawn, though it's near an earlier passage" {
  expect exit_code_of("--seed=15 --scans=98") == 3
  expect Stdout.out.contains(
    "Scan 98: only the old map leaves a passage open, from (-26, -22) to (-22, -22)."
  )
}

const readme: [u8] = embed "../README.md"

test "README.md's example is what a drive with no options prints" {
  example = readme.utf8_lossy().cut_text("\n    Scan 98:").1 else panic("the example has moved")
  indented = "Scan 98:{example.cut_text("\n\n`@` is the robot").0}"
  expect indented.lines().size == 19

  expect exit_code_of("") == 3
  expect Stdout.out.contains("\n\n{indented.replace("\n    ", "\n")}\n\n")
  expect Stdout.out.ends_with("""
    The maps differed after 200 of 200 scans, in up to 43 cells.
    A difference would block a route after 45 scans. 14 passages are drawn above.

    """)
}

test "a drive is cut down over its own recording, and the cut shows the stranded robot" {
  expect exit_code_of("--seed 49 --scans 28 --size 7 --save drive.txt") == 3
  expect exit_code_of("--replay drive.txt --size 7 --cut --save drive.txt") == 3
  expect Stdout.out == "{seed_49_report}The cut has 1 scan, from scan 28.\n"
  expect exit_code_of("--replay drive.txt --size 7") == 3
  expect Stdout.out == """
    Scan 1: the maps first differ, in 2 cells. The robot is at (0, 12).

    old        new
    +-------+  +-------+
    |.......|  |.......|
    |.......|  |.......|
    |.......|  |.......|
    |...@...|  |...@...|
    |.oo....|  |.XX....|
    |..#....|  |..#....|
    |  .....|  |  .....|
    +-------+  +-------+

    {legend}

            cell   old   new
        (-2, 13)   -60    60
        (-1, 13)   -28    60

    Scan 1: only the old map has room for the robot where it stands, at (0, 12).

    old: open         new: blocked
    +--------------+  +--------------+
    |. . . . . . . |  |. . . . . . . |
    |. . . . . . . |  |. . . . . . . |
    |. . . . . . . |  |. . . . . . . |
    |. . . @ . . . |  |. . . @ . . . |
    |. o o . . . . |  |. X X . . . . |
    |. . # . . . . |  |. . # . . . . |
    |    . . . . . |  |    . . . . . |
    +--------------+  +--------------+

    Scan 1: only the old map leaves a passage open, from (-3, 11) to (-3, 15).
    It takes 4 steps. On the new map, there's no way round.

    old: open       new: blocked
    +------------+  +------------+
    |. . . . . . |  |. . . . . . |
    |. . . . . . |  |. . . . . . |
    |* . . . . . |  |. . . . . . |
    |* . . @ . . |  |. . . @ . . |
    |* o o . . . |  |. X X . . . |
    |* . # . . . |  |. . # . . . |
    |*   . . . . |  |    . . . . |
    +------------+  +------------+

    The maps differed after 1 of 1 scan, in up to 2 cells.
    A difference would block a route after 1 scan. 1 passage is drawn above.
    Only one map had room for the robot after 1 scan.

    """
}

const door = """
  scan 0 0
  miss 0 3
  scan 0 0
  hit -3 -2
  hit 3 -2
  scan 0 0
  scan 0 0
  hit 0 -2
  miss 0 -4
  miss 0 -4
  miss 0 -4
  scan 0 0
  scan 0 0
  the battery died

  """

test "a cut goes back as far as its passage needs, though the last scan didn't draw that" {
  write_file("door.txt", door)
  expect exit_code_of("--replay door.txt --size 9 --scans 5 --cut --save cut.txt") == 3
  expect read_file("cut.txt") == door.lines()[2..12].join("\n") + "\n"
  expect Stdout.out == """
    Scan 4: the maps first differ, in 1 cell. The robot is at (0, 0).

    old          new
    +---------+  +---------+
    |    .    |  |    .    |
    |    .    |  |    .    |
    | #  o  # |  | #  X  # |
    |  .....  |  |  .....  |
    |    @    |  |    @    |
    |    .    |  |    .    |
    |    .    |  |    .    |
    |    .    |  |    .    |
    |         |  |         |
    +---------+  +---------+

    {legend}

            cell   old   new
         (0, -2)    -4    20

    Scan 4: only the old map leaves a passage open, from (-1, -4) to (-1, 0).
    It takes 4 steps. On the new map, there's no way round.

    old: open             new: blocked
    +------------------+  +------------------+
    |      * .         |  |        .         |
    |      * .         |  |        .         |
    |  #   * o     #   |  |  #     X     #   |
    |    . * . . .     |  |    . . . . .     |
    |      * @         |  |        @         |
    |        .         |  |        .         |
    |        .         |  |        .         |
    |        .         |  |        .         |
    |                  |  |                  |
    +------------------+  +------------------+

    The maps differed after 2 of 5 scans, in up to 1 cell.
    A difference would block a route after 2 scans. 1 passage is drawn above.
    The cut has 4 scans, from scan 2.

    """
}

test "nothing is saved if the last scan blocks no route, and the exit code is the whole drive's" {
  Stdin.input = copy """
    scan 0 0
    hit 2 0
    miss 3 0
    scan 900000000 -900000000
    hit 900000000 -900000000
    miss 899999998 -900000000
    miss 899999998 -900000000
    miss 899999998 -900000000
    scan 0 0

    """.bytes
  if each(false, true) { write_file("cut.txt", "scan 1 1\n") }
  files = copy Fs.files
  expect exit_code_of("--replay - --size 5 --scans 50 --cut --save cut.txt") == 3
  expect Fs.files == files
  expect Stdout.out == """
    Scan 1: the maps first differ, in 1 cell. The robot is at (0, 0).

    old      new
    +-----+  +-----+
    |     |  |     |
    |     |  |     |
    |  @.X|  |  @.X|
    |     |  |     |
    |     |  |     |
    +-----+  +-----+

    {legend}

            cell   old   new
          (2, 0)    12    20

    Scan 2: only the old map has room for the robot where it stands, at (900000000, -900000000).

    old: open     new: blocked
    +----------+  +----------+
    |          |  |          |
    |          |  |          |
    |. . o     |  |. . X     |
    |          |  |          |
    |          |  |          |
    +----------+  +----------+

    The maps differed after 2 of 3 scans, in up to 1 cell.
    A difference would block a route after 1 scan. 0 passages are drawn above.
    Only one map had room for the robot after 1 scan.
    Nothing was saved: the last scan blocks no route.

    """
}

test "nothing is saved if the last 100 scans aren't enough" {
  // Only the new map keeps the first scan's hits, and the later ones stop them from fading away.
  first = "scan 0 0\n{"hit 1 0\n".repeat(3)}{"miss 2 0\n".repeat(8)}"
  top_up = "{"scan 0 0\n".repeat(20)}hit 1 0\n"
  write_file("a", first + top_up.repeat(3) + "scan 0 0\n".repeat(40))
  files = copy Fs.files
  expect exit_code_of("--replay a --size 5 --cut --save a") == 3 and Fs.files == files
  expect Stdout.out.ends_with(" scans.\nNothing was saved: the last 100 scans aren't enough.\n")

  expect exit_code_of("--replay a --size 5 --scans 100 --cut --save a") == 3
  expect Stdout.out.ends_with(" scans.\nThe cut has 100 scans, from scan 1.\n")
}

test "a patched drive has nothing to cut" {
  expect exit_code_of("--seed 49 --scans 28 --patched --cut --save a") == 0 and Fs.files.is_empty()
  expect Stdout.out.ends_with("28 scans.\nNothing was saved: the last scan blocks no route.\n")
}

test "--cut needs --save" {
  expect exit_code_of("--cut") == 2 and Stdout.out == "" and was_logged("--cut needs --save")
}

test "a bad recording isn't cut" {
  write_file("door.txt", door)
  files = copy Fs.files
  expect exit_code_of("--replay door.txt --size 9 --cut --save {each("door.txt", "cut.txt")}") == 2
  expect was_logged("line 14") and Fs.files == files
  expect not Stdout.out.contains("The maps") and not Stdout.out.contains("The cut")
}

test "a cut that can't be written isn't said to be saved" {
  write_file("a", "scan 5 5\n{stranding_scan}")
  files = copy Fs.files
  Fs.free_bytes = 0
  expect exit_code_of("--replay a --cut --save a") == 101
  expect was_logged("\"a\"") and Fs.files == files and not Stdout.out.contains("The cut")
}

test "--clear-footprint clears a leftover that the robot drives onto" {
  write_file("ghost.txt", "scan 0 0\nhit 2 0\nmiss 3 0\nmiss 3 0\nmiss 3 0\nscan 1 0\n")
  expect exit_code_of("--replay ghost.txt --size 7 --clear-footprint") == 1
  expect Stdout.out == """
    Scan 1: the maps first differ, in 1 cell. The robot is at (0, 0).

    old        new
    +-------+  +-------+
    |       |  |       |
    |       |  |       |
    |  ...  |  |  ...  |
    |  .@.o.|  |  .@.X.|
    |  ...  |  |  ...  |
    |       |  |       |
    |       |  |       |
    +-------+  +-------+

    {legend}

            cell   old   new
          (2, 0)    -4    20

    The maps differed after 1 of 2 scans, in up to 1 cell.
    No difference would block a route.

    """
}

test "a drive whose only blocked route is a leftover under the robot has none once that's cleared" {
  expect exit_code_of("--seed 97 --scans 400 --size 7 --clear-footprint") == 1
  expect Stdout.out == """
    Scan 10: the maps first differ, in 1 cell. The robot is at (-5, 0).

    old        new
    +-------+  +-------+
    |#......|  |#......|
    |.......|  |.......|
    |.......|  |.......|
    |...@...|  |...@...|
    |.......|  |.......|
    |.......|  |.......|
    |X......|  |X......|
    +-------+  +-------+

    {legend}

            cell   old   new
         (-8, 3)    28    60

    The maps differed after 223 of 400 scans, in up to 4 cells.
    No difference would block a route.

    """
}

test "the patched old module still agrees when the footprint is cleared" {
  expect exit_code_of("--seed 97 --scans 400 --patched --clear-footprint") == 0
  expect Stdout.out == "The maps agreed in every cell, for 400 scans.\n"
}

test "cleared cells that the robot has left take 60 scans to fade" {
  Stdin.input = concat(["scan 0 0\nscan 1 0\n", "scan 2 0\n".repeat(59), "hit 5 0\nmiss 6 0\n"])
  expect exit_code_of("--replay - --size 9 --clear-footprint") == 1
  expect Stdout.out == """
    Scan 61: the maps first differ, in 1 cell. The robot is at (2, 0).

    old          new
    +---------+  +---------+
    |         |  |         |
    |         |  |         |
    |         |  |         |
    |  ....   |  |  ....   |
    |  ..@..X.|  |  ..@..X.|
    |  ....   |  |  ....   |
    |         |  |         |
    |         |  |         |
    |         |  |         |
    +---------+  +---------+

    {legend}

            cell   old   new
          (5, 0)    12    20

    The maps differed after 1 of 61 scans, in up to 1 cell.
    No difference would block a route.

    """
}

test "the ground that the robot crossed between scans isn't cleared" {
  Stdin.input = copy "scan 0 0\nhit 5 1\nhit 5 2\nhit 2 0\nscan 4 0\nhit 4 -3\nmiss 4 -4\n".bytes
  expect exit_code_of("--replay - --size 12 --clear-footprint") == 1
  expect Stdout.out == """
    Scan 2: the maps first differ, in 1 cell. The robot is at (4, 0).

    old             new
    +------------+  +------------+
    |            |  |            |
    |            |  |            |
    |      .     |  |      .     |
    |      X     |  |      X     |
    |      .     |  |      .     |
    | ... ...    |  | ... ...    |
    | ...#.@.    |  | ...#.@.    |
    | .......    |  | .......    |
    |      .#    |  |      .#    |
    |            |  |            |
    |            |  |            |
    |            |  |            |
    +------------+  +------------+

    {legend}

            cell   old   new
         (4, -3)    12    20

    The maps differed after 1 of 2 scans, in up to 1 cell.
    No difference would block a route.

    """
}

test "the part of the footprint that's off the map is left out" {
  Stdin.input = copy """
    scan 900000000 -900000000
    hit 899999998 -900000000
    miss 899999997 -900000000
    scan 899999999 -900000000
    scan 12
    """.bytes
  expect exit_code_of("--replay - --size 2 --scans 2 --clear-footprint") == 0
  expect Stdout.out == "The maps agreed in every cell, for 2 scans.\n"
}

test "a cut is judged with the footprint cleared, and doesn't store the option" {
  write_file(
    "door.txt",
    """
      scan 0 2
      miss 0 4
      scan 0 2
      hit -3 -2
      hit 3 -2
      hit 0 0
      hit 0 0
      hit 0 0
      scan 0 0
      hit 0 -2
      miss 0 -4
      miss 0 -4
      miss 0 -4

      """,
  )
  expect exit_code_of("--replay door.txt --size 9 --clear-footprint --cut --save cut.txt") == 3
  expect Stdout.out == """
    Scan 3: the maps first differ, in 1 cell. The robot is at (0, 0).

    old          new
    +---------+  +---------+
    |    .    |  |    .    |
    |    .    |  |    .    |
    | #  o  # |  | #  X  # |
    |  .....  |  |  .....  |
    |   .@.   |  |   .@.   |
    |   ...   |  |   ...   |
    |   ...   |  |   ...   |
    |   ...   |  |   ...   |
    |    .    |  |    .    |
    +---------+  +---------+

    {legend}

            cell   old   new
         (0, -2)    -4    20

    Scan 3: only the old map leaves a passage open, from (-1, -4) to (-1, 0).
    It takes 4 steps. On the new map, there's no way round.

    old: open             new: blocked
    +------------------+  +------------------+
    |      * .         |  |        .         |
    |      * .         |  |        .         |
    |  #   * o     #   |  |  #     X     #   |
    |    . * . . .     |  |    . . . . .     |
    |      * @ .       |  |      . @ .       |
    |      . . .       |  |      . . .       |
    |      . . .       |  |      . . .       |
    |      . . .       |  |      . . .       |
    |        .         |  |        .         |
    +------------------+  +------------------+

    The maps differed after 1 of 3 scans, in up to 1 cell.
    A difference would block a route after 1 scan. 1 passage is drawn above.
    The cut has 2 scans, from scan 2.

    """

  expect exit_code_of("--replay cut.txt --size 9") == 1
  expect Stdout.out == """
    Scan 2: the maps first differ, in 1 cell. The robot is at (0, 0).

    old          new
    +---------+  +---------+
    |    .    |  |    .    |
    |    .    |  |    .    |
    | #  o  # |  | #  X  # |
    |  . . .  |  |  . . .  |
    |   .@.   |  |   .@.   |
    |   ...   |  |   ...   |
    |    .    |  |    .    |
    |         |  |         |
    |         |  |         |
    +---------+  +---------+

    {legend}

            cell   old   new
         (0, -2)    -4    20

    The maps differed after 1 of 2 scans, in up to 1 cell.
    No difference would block a route.

    """
}

test "what the sensor has just hit still strands the robot when the footprint is cleared" {
  expect exit_code_of("--seed 49 --scans 28 --clear-footprint") == 3
  expect Stdout.out.contains("Scan 28: only the old map has room for the robot where it stands")
}

test "each hole in a railing is a passage, with its own way round" {
  var railing = "scan 0 0\n"
  for x in -44..=44 by 2 {
    railing.add("hit {x} 9\n")
    if x % 20 == 0 { railing.add("miss {x} 9\n".repeat(3)) }
  }

  write_file("railing.txt", railing)
  expect exit_code_of("--replay railing.txt --size 95") == 3
  expect printed_words() == """
    Scan 1: the maps first differ, in 8 cells. The robot is at (0, 0).
            cell   old   new
        (-40, 9)    -4    20
        (-20, 9)    -4    20
          (0, 9)    -4    20
         (20, 9)    -4    20
         (36, 9)    12    20
         (38, 9)   -12    20
         (40, 9)   -12    20
         (42, 9)    12    20
    Scan 1: only the old map leaves a passage open, from (-20, 7) to (-20, 11).
    It takes 4 steps. On the new map, the way round takes 56.
    Scan 1: only the old map leaves a passage open, from (0, 7) to (0, 11).
    It takes 4 steps. On the new map, the way round takes 96.
    Scan 1: only the old map leaves a passage open, from (20, 7) to (20, 11).
    It takes 4 steps. On the new map, the way round takes 56.
    Scan 1: only the old map leaves a passage open, from (38, 7) to (38, 11).
    It takes 4 steps. On the new map, the way round takes 20.
    The maps differed after 1 of 1 scan, in up to 8 cells.
    A difference would block a route after 1 scan. 4 passages are drawn above.
    """
}

test "a low step along a wall blocks nothing" {
  step = List.filled_by(21, at => "hit {at - 10} 9\n").join("")
  wall = List.filled_by(21, at => "hit {at - 10} 10\n").join("")
  drive = "scan 0 0\n{step}{wall.repeat(4)}".repeat(2)
  write_file("step.txt", drive)
  expect exit_code_of("--replay step.txt --size 25 --cut --save step.txt") == 1
  expect read_file("step.txt") == drive
  expect Stdout.out.contains("|  #ooooooooooooooooooo#  |  |  #XXXXXXXXXXXXXXXXXXX#  |")
  expect printed_words().ends_with("""
          (9, 9)   -12    20
    The maps differed after 2 of 2 scans, in up to 19 cells.
    No difference would block a route.
    Nothing was saved: the last scan blocks no route.
    """)

  expect exit_code_of("--replay step.txt --size 25 --patched") == 0
  expect Stdout.out == "The maps agreed in every cell, for 2 scans.\n"
}

test "with --cut, a mistyped folder is refused before the drive" {
  expect exit_code_of("--scans 98 --cut --save absent/x") == 101
  expect was_logged("absent/x") and Stdout.out == ""
}

test "--cut refuses at the start whatever a plain --save does, whatever the drive" {
  write_file("logs/a.txt", "scan 0 0\n")
  write_file("bad.txt", "the battery died\n")
  files = copy Fs.files
  target = each("absent/x", "logs", "logs/", "logs/a.txt/x", ".")

  // These have a cut, have none, are bad, are missing, and would wait for ever.
  source = each(
    "--seed 49 --scans 28",
    "--replay logs/a.txt",
    "--replay bad.txt",
    "--replay absent.txt",
    "--replay -",
  )
  Stdin.stays_open = true

  expect exit_code_of("{source} --save {target}") == 101 and Stdout.out == ""
  refusal = copy Log.lines
  expect exit_code_of("{source} --cut --save {target}") == 101 and Stdout.out == ""
  expect Log.lines == refusal and was_logged(target) and Fs.files == files
}

test "far from (0, 0), each map's evidence is under its own heading" {
  (drive, rows) = each(
    (
      "scan 5000000 4649776\nhit 5000002 4649776\nmiss 5000003 4649776\n",
      """
                      cell   old   new
        (5000002, 4649776)    12    20
        """,
    ),
    (
      "scan -998 -100\nhit -998 -102\nmiss -998 -103\nhit -1000 -100\nmiss -1001 -100\nhit -998 -98\nmiss -998 -97\n",
      """
                 cell   old   new
         (-998, -102)    12    20
        (-1000, -100)    12    20
          (-998, -98)    12    20
        """,
    ),
    (
      "scan -1000 -100\nhit -998 -98\nmiss -997 -97\n",
      """
                cell   old   new
         (-998, -98)    12    20
        """,
    ),
  )
  Stdin.input = copy drive.bytes
  expect exit_code_of("--replay - --size 7") == 1 and Stdout.out.contains("\n\n{rows}\n\n")
}
