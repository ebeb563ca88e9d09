// Saving just a drive's final scans with --cut.
import system { FakeDisk, FakeEnv, FakeLog, FakeStdin, FakeStdout }
import ./command { exit_code_of, legend, read_file, was_logged, write_file }
import ./samples { seed_49_report, stranding_scan }

with Env = FakeEnv.new(), Log = FakeLog.new(), Stdout, Console = FakeStdout.new()
with Stdin = FakeStdin.new([]), Fs, Disk, FileInfo, FileControl = FakeDisk.new()

const door = """
  scan 0 0
  miss 0 3
  scan 0 0
  hit -3 -2
  hit 3 -2
  scan 0 0
  scan 0 0
  hit 0 -2
  miss 0 -4
  miss 0 -4
  miss 0 -4
  scan 0 0
  scan 0 0
  the battery died

  """

// Only the new map keeps the first scan's hits, and the later ones stop them from fading away.
fn long_stranding(scans: Int) -> Text {
  first = "scan 0 0\n{"hit 1 0\n".repeat(3)}{"miss 2 0\n".repeat(8)}"
  top_up = "{"scan 0 0\n".repeat(20)}hit 1 0\n"
  first + top_up.repeat(3) + "scan 0 0\n".repeat(scans - 61)
}

test "a drive is cut down over its own recording, and the cut shows the stranded robot" {
  expect exit_code_of("--seed 49 --scans 28 --size 7 --save drive.txt") == 3
  expect exit_code_of("--replay drive.txt --size 7 --cut --save drive.txt") == 3
  expect Stdout.out == "{seed_49_report}The cut has 1 scan, from scan 28.\n"
  expect exit_code_of("--replay drive.txt --size 7") == 3
  expect Stdout.out == """
    Scan 1: the maps first differ, in 2 cells. The robot is at (0, 12).

    old        new
    +-------+  +-------+
    |.......|  |.......|
    |.......|  |.......|
    |.......|  |.......|
    |...@...|  |...@...|
    |.oo....|  |.XX....|
    |..#....|  |..#....|
    |  .....|  |  .....|
    +-------+  +-------+

    {legend}

            cell   old   new
        (-2, 13)   -60    60
        (-1, 13)   -28    60

    Scan 1: only the old map has room for the robot where it stands, at (0, 12).

    old: open         new: blocked
    +--------------+  +--------------+
    |. . . . . . . |  |. . . . . . . |
    |. . . . . . . |  |. . . . . . . |
    |. . . . . . . |  |. . . . . . . |
    |. . . @ . . . |  |. . . @ . . . |
    |. o o . . . . |  |. X X . . . . |
    |. . # . . . . |  |. . # . . . . |
    |    . . . . . |  |    . . . . . |
    +--------------+  +--------------+

    Scan 1: only the old map leaves a passage open, from (-3, 11) to (-3, 15).
    It takes 4 steps. On the new map, there's no way round.

    old: open       new: blocked
    +------------+  +------------+
    |. . . . . . |  |. . . . . . |
    |. . . . . . |  |. . . . . . |
    |* . . . . . |  |. . . . . . |
    |* . . @ . . |  |. . . @ . . |
    |* o o . . . |  |. X X . . . |
    |* . # . . . |  |. . # . . . |
    |*   . . . . |  |    . . . . |
    +------------+  +------------+

    The maps differed after 1 of 1 scan, in up to 2 cells.
    A difference would block a route after 1 scan. 1 passage is drawn above.
    Only one map had room for the robot after 1 scan.

    """
}

test "a cut goes back as far as its passage needs, though the last scan didn't draw that" {
  write_file("door.txt", door)
  expect exit_code_of("--replay door.txt --size 9 --scans 5 --cut --save cut.txt") == 3
  expect read_file("cut.txt") == door.lines()[2..12].join("\n") + "\n"
  expect Stdout.out == """
    Scan 4: the maps first differ, in 1 cell. The robot is at (0, 0).

    old          new
    +---------+  +---------+
    |    .    |  |    .    |
    |    .    |  |    .    |
    | #  o  # |  | #  X  # |
    |  .....  |  |  .....  |
    |    @    |  |    @    |
    |    .    |  |    .    |
    |    .    |  |    .    |
    |    .    |  |    .    |
    |         |  |         |
    +---------+  +---------+

    {legend}

            cell   old   new
         (0, -2)    -4    20

    Scan 4: only the old map leaves a passage open, from (-1, -4) to (-1, 0).
    It takes 4 steps. On the new map, there's no way round.

    old: open             new: blocked
    +------------------+  +------------------+
    |      * .         |  |        .         |
    |      * .         |  |        .         |
    |  #   * o     #   |  |  #     X     #   |
    |    . * . . .     |  |    . . . . .     |
    |      * @         |  |        @         |
    |        .         |  |        .         |
    |        .         |  |        .         |
    |        .         |  |        .         |
    |                  |  |                  |
    +------------------+  +------------------+

    The maps differed after 2 of 5 scans, in up to 1 cell.
    A difference would block a route after 2 scans. 1 passage is drawn above.
    The cut has 4 scans, from scan 2.

    """
}

test "a cut is judged with the footprint cleared, and doesn't store the option" {
  write_file(
    "door.txt",
    """
      scan 0 2
      miss 0 4
      scan 0 2
      hit -3 -2
      hit 3 -2
      hit 0 0
      hit 0 0
      hit 0 0
      scan 0 0
      hit 0 -2
      miss 0 -4
      miss 0 -4
      miss 0 -4

      """,
  )
  expect exit_code_of("--replay door.txt --size 9 --clear-footprint --cut --save cut.txt") == 3
  expect Stdout.out == """
    Scan 3: the maps first differ, in 1 cell. The robot is at (0, 0).

    old          new
    +---------+  +---------+
    |    .    |  |    .    |
    |    .    |  |    .    |
    | #  o  # |  | #  X  # |
    |  .....  |  |  .....  |
    |   .@.   |  |   .@.   |
    |   ...   |  |   ...   |
    |   ...   |  |   ...   |
    |   ...   |  |   ...   |
    |    .    |  |    .    |
    +---------+  +---------+

    {legend}

            cell   old   new
         (0, -2)    -4    20

    Scan 3: only the old map leaves a passage open, from (-1, -4) to (-1, 0).
    It takes 4 steps. On the new map, there's no way round.

    old: open             new: blocked
    +------------------+  +------------------+
    |      * .         |  |        .         |
    |      * .         |  |        .         |
    |  #   * o     #   |  |  #     X     #   |
    |    . * . . .     |  |    . . . . .     |
    |      * @ .       |  |      . @ .       |
    |      . . .       |  |      . . .       |
    |      . . .       |  |      . . .       |
    |      . . .       |  |      . . .       |
    |        .         |  |        .         |
    +------------------+  +------------------+

    The maps differed after 1 of 3 scans, in up to 1 cell.
    A difference would block a route after 1 scan. 1 passage is drawn above.
    The cut has 2 scans, from scan 2.

    """

  expect exit_code_of("--replay cut.txt --size 9") == 1
  expect Stdout.out == """
    Scan 2: the maps first differ, in 1 cell. The robot is at (0, 0).

    old          new
    +---------+  +---------+
    |    .    |  |    .    |
    |    .    |  |    .    |
    | #  o  # |  | #  X  # |
    |  . . .  |  |  . . .  |
    |   .@.   |  |   .@.   |
    |   ...   |  |   ...   |
    |    .    |  |    .    |
    |         |  |         |
    |         |  |         |
    +---------+  +---------+

    {legend}

            cell   old   new
         (0, -2)    -4    20

    The maps differed after 1 of 2 scans, in up to 1 cell.
    No difference would block a route.

    """
}

test "nothing is saved if the last scan blocks no route, and the exit code is the whole drive's" {
  Stdin.input = copy """
    scan 0 0
    hit 2 0
    miss 3 0
    scan 900000000 -900000000
    hit 900000000 -900000000
    miss 899999998 -900000000
    miss 899999998 -900000000
    miss 899999998 -900000000
    scan 0 0

    """.bytes
  if each(false, true) { write_file("cut.txt", "scan 1 1\n") }
  files = copy Fs.files
  expect exit_code_of("--replay - --size 5 --scans 50 --cut --save cut.txt") == 3
  expect Fs.files == files
  expect Stdout.out == """
    Scan 1: the maps first differ, in 1 cell. The robot is at (0, 0).

    old      new
    +-----+  +-----+
    |     |  |     |
    |     |  |     |
    |  @.X|  |  @.X|
    |     |  |     |
    |     |  |     |
    +-----+  +-----+

    {legend}

            cell   old   new
          (2, 0)    12    20

    Scan 2: only the old map has room for the robot where it stands, at (900000000, -900000000).

    old: open     new: blocked
    +----------+  +----------+
    |          |  |          |
    |          |  |          |
    |. . o     |  |. . X     |
    |          |  |          |
    |          |  |          |
    +----------+  +----------+

    The maps differed after 2 of 3 scans, in up to 1 cell.
    A difference would block a route after 1 scan. 0 passages are drawn above.
    Only one map had room for the robot after 1 scan.
    Nothing was saved: the last scan blocks no route.

    """
}

test "nothing is saved if the last 100 scans aren't enough" {
  write_file("a", long_stranding(101))
  files = copy Fs.files
  expect exit_code_of("--replay a --size 5 --cut --save a") == 3 and Fs.files == files
  expect Stdout.out.ends_with(" scans.\nNothing was saved: the last 100 scans aren't enough.\n")

  expect exit_code_of("--replay a --size 5 --scans 100 --cut --save a") == 3
  expect Stdout.out.ends_with(" scans.\nThe cut has 100 scans, from scan 1.\n")
}

test "a long recording is left as it was if its last 100 scans aren't enough" {
  drive = "scan 0 0\n".repeat(1200) + long_stranding(101)
  write_file("long.txt", drive)
  expect exit_code_of("--replay long.txt --size 5 --cut --save long.txt") == 3
  expect read_file("long.txt") == drive
  expect Stdout.out == """
    Scan 1201: the maps first differ, in 1 cell. The robot is at (0, 0).

    old      new
    +-----+  +-----+
    |     |  |     |
    |     |  |     |
    |  @o.|  |  @X.|
    |     |  |     |
    |     |  |     |
    +-----+  +-----+

    {legend}

            cell   old   new
          (1, 0)    -4    60

    Scan 1201: only the old map has room for the robot where it stands, at (0, 0).

    old: open     new: blocked
    +----------+  +----------+
    |          |  |          |
    |          |  |          |
    |    @ o . |  |    @ X . |
    |          |  |          |
    |          |  |          |
    +----------+  +----------+

    Scan 1281: only the old map has room for the robot where it stands, at (0, 0).

    old: open     new: blocked
    +----------+  +----------+
    |          |  |          |
    |          |  |          |
    |    @ ?   |  |    @ X   |
    |          |  |          |
    |          |  |          |
    +----------+  +----------+

    The maps differed after 101 of 1,301 scans, in up to 1 cell.
    A difference would block a route after 41 scans. 0 passages are drawn above.
    Only one map had room for the robot after 41 scans.
    Nothing was saved: the last 100 scans aren't enough.

    """
}

test "a cut can be the last 100 of the scans that were run from a long recording" {
  write_file("long.txt", "scan 0 0\n".repeat(1200) + long_stranding(101))
  expect exit_code_of("--replay long.txt --size 5 --scans 1300 --cut --save cut.txt") == 3
  expect read_file("cut.txt") == long_stranding(100)
  expect Stdout.out == """
    Scan 1201: the maps first differ, in 1 cell. The robot is at (0, 0).

    old      new
    +-----+  +-----+
    |     |  |     |
    |     |  |     |
    |  @o.|  |  @X.|
    |     |  |     |
    |     |  |     |
    +-----+  +-----+

    {legend}

            cell   old   new
          (1, 0)    -4    60

    Scan 1201: only the old map has room for the robot where it stands, at (0, 0).

    old: open     new: blocked
    +----------+  +----------+
    |          |  |          |
    |          |  |          |
    |    @ o . |  |    @ X . |
    |          |  |          |
    |          |  |          |
    +----------+  +----------+

    Scan 1281: only the old map has room for the robot where it stands, at (0, 0).

    old: open     new: blocked
    +----------+  +----------+
    |          |  |          |
    |          |  |          |
    |    @ ?   |  |    @ X   |
    |          |  |          |
    |          |  |          |
    +----------+  +----------+

    The maps differed after 100 of 1,300 scans, in up to 1 cell.
    A difference would block a route after 40 scans. 0 passages are drawn above.
    Only one map had room for the robot after 40 scans.
    The cut has 100 scans, from scan 1,201.

    """
}

test "a patched drive has nothing to cut" {
  expect exit_code_of("--seed 49 --scans 28 --patched --cut --save a") == 0 and Fs.files.is_empty()
  expect Stdout.out.ends_with("28 scans.\nNothing was saved: the last scan blocks no route.\n")
}

test "--cut needs --save" {
  expect exit_code_of("--cut") == 2 and Stdout.out == "" and was_logged("--cut needs --save")
}

test "a bad recording isn't cut" {
  write_file("door.txt", door)
  files = copy Fs.files
  expect exit_code_of("--replay door.txt --size 9 --cut --save {each("door.txt", "cut.txt")}") == 2
  expect was_logged("line 14") and Fs.files == files
  expect not Stdout.out.contains("The maps") and not Stdout.out.contains("The cut")
}

test "a cut that can't be written isn't said to be saved" {
  write_file("a", "scan 5 5\n{stranding_scan}")
  files = copy Fs.files
  Fs.free_bytes = 0
  expect exit_code_of("--replay a --cut --save a") == 101
  expect was_logged("\"a\"") and Fs.files == files and not Stdout.out.contains("The cut")
}

test "with --cut, a mistyped folder is refused before the drive" {
  expect exit_code_of("--scans 98 --cut --save absent/x") == 101
  expect was_logged("absent/x") and Stdout.out == ""
}

test "--cut refuses at the start whatever a plain --save does, whatever the drive" {
  write_file("logs/a.txt", "scan 0 0\n")
  write_file("bad.txt", "the battery died\n")
  files = copy Fs.files
  target = each("absent/x", "logs", "logs/", "logs/a.txt/x", ".")

  // These have a cut, have none, are bad, are missing, and would wait for ever.
  source = each(
    "--seed 49 --scans 28",
    "--replay logs/a.txt",
    "--replay bad.txt",
    "--replay absent.txt",
    "--replay -",
  )
  Stdin.stays_open = true

  expect exit_code_of("{source} --save {target}") == 101 and Stdout.out == ""
  refusal = copy Log.lines
  expect exit_code_of("{source} --cut --save {target}") == 101 and Stdout.out == ""
  expect Log.lines == refusal and was_logged(target) and Fs.files == files
}
