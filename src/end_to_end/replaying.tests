// Running a recording with --replay.
import system { FakeDisk, FakeEnv, FakeLog, FakeStdin, FakeStdout }
import ./command { exit_code_of, legend, was_logged, write_file }
import ./samples { stranding_scan }

with Env = FakeEnv.new(), Log = FakeLog.new(), Stdout, Console = FakeStdout.new()
with Stdin = FakeStdin.new([]), Fs, Disk, FileInfo, FileControl = FakeDisk.new()

test "a recording is run in place of the simulation" {
  write_file(
    "post.txt",
    "# A post, and a ray that grazes it.\r\nscan 0 0\r\n\thit  3 0  # the post\r\nmiss 2048 0\r\n\r\nscan 1 0\r\nmiss -2 -2\r\nscan 1 0",
  )
  expect exit_code_of("--replay post.txt --size 7") == 1
  expect Stdout.out == """
    Scan 1: the maps first differ, in 1 cell. The robot is at (0, 0).

    old        new
    +-------+  +-------+
    |       |  |       |
    |       |  |       |
    |       |  |       |
    |   @..X|  |   @..X|
    |       |  |       |
    |       |  |       |
    |       |  |       |
    +-------+  +-------+

    {legend}

            cell   old   new
          (3, 0)    12    20

    The maps differed after 3 of 3 scans, in up to 1 cell.
    No difference would block a route.

    """
}

test "a recording is run to its end, even past 200 scans" {
  write_file("parked.txt", "scan 0 0\n".repeat(204) + "hit 1 0\nmiss 2 0\nmiss 2 0\nmiss 2 0\n")
  expect exit_code_of("--replay parked.txt --patched") == 0
  expect Stdout.out == "The maps agreed in every cell, for 204 scans.\n"
}

test "the robot can jump between the corners of the world" {
  for (x, y) in [(1, 1), (-1, -1), (1, -1), (-1, 1), (1, 1)] {
    (far_x, far_y) = (900_000_000 * x, 900_000_000 * y)
    Stdin.input.extend("scan {far_x} {far_y}\nhit {far_x - x} {far_y}\n")
    Stdin.input.extend("miss {far_x - 2048 * x} {far_y}\n".repeat(3))
  }

  expect exit_code_of("--replay - --size {each(3, 8, 37)}") == 3
  expect Stdout.out.ends_with("Only one map had room for the robot after 5 scans.\n")
}

test "--scans runs at most that many of a recording's scans" {
  (limit, exit_code, scans) = each((1, 0, "1 scan"), (2, 3, "2 scans"), (3, 3, "2 scans"))
  Stdin.input = concat(["scan 0 0\n", stranding_scan])
  expect exit_code_of("--replay - --scans {limit}") == exit_code
  expect Stdout.out.contains(if exit_code == 0 { "for {scans}." } else { "1 of {scans}," })
}

test "what follows the scans that are run is ignored, and isn't waited for" {
  Stdin.input =
    concat(["scan 0 0\nhit 1 0\n", each("scan 0 0\nthe battery died", "scan 1", "scan x\n")])
  Stdin.stays_open = true
  expect exit_code_of("--replay - --scans 1") == 0
  expect Stdout.out == "The maps agreed in every cell, for 1 scan.\n"
}

test "a bad line is named, and there's no summary, whatever the earlier scans showed" {
  write_file("bad.txt", stranding_scan + "scan 0 0\nthe battery died\nscan 0 0\n")
  expect exit_code_of("--replay bad.txt {each("", "--scans 2", "--patched")}") == 2
  expect was_logged("line 7: expected scan, hit or miss")
  expect not Stdout.out.contains("The maps")
}

test "the scans before a bad line are still reported" {
  first = "scan 0 0\nhit -1 0\nhit 1 0\nhit 1 0\n{"miss 2 0\n".repeat(5)}"
  Stdin.input = concat([first, "scan 0 0\nhit 1 1 1\n"])
  expect exit_code_of("--replay - --size 5") == 2 and was_logged("line 11")
  expect Stdout.out == """
    Scan 1: the maps first differ, in 1 cell. The robot is at (0, 0).

    old      new
    +-----+  +-----+
    |     |  |     |
    |     |  |     |
    | #@?.|  | #@X.|
    |     |  |     |
    |     |  |     |
    +-----+  +-----+

    {legend}

            cell   old   new
          (1, 0)     0    40

    Scan 1: only the old map leaves a passage open, from (1, -2) to (1, 2).
    It takes 4 steps. On the new map, there's no way round.

    old: open     new: blocked
    +----------+  +----------+
    |      *   |  |          |
    |      *   |  |          |
    |  # @ * . |  |  # @ X . |
    |      *   |  |          |
    |      *   |  |          |
    +----------+  +----------+


    """
}

test "a recording that's unreadable or has no scans is refused" {
  write_file("empty.txt", "# Nothing yet.\n")
  (name, message) = each(("absent.txt", "absent.txt"), ("empty.txt", "no scans"), ("-", "no scans"))
  expect exit_code_of("--replay {name}") == 2 and Stdout.out == "" and was_logged(message)
}
