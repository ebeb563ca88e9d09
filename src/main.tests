// These tests run the real main, with the real C code.
import system { FakeDisk, FakeEnv, FakeLog, FakeStdin, FakeStdout }
import ./end_to_end/command { exit_code_of, printed_words, read_file, was_logged, write_file }

with Env = FakeEnv.new(), Log = FakeLog.new(), Stdout, Console = FakeStdout.new()
with Stdin = FakeStdin.new([]), Fs, Disk, FileInfo, FileControl = FakeDisk.new()

test "the first difference is reported once" {
  expect exit_code_of("--scans 3") == 1 and Stdout.out.starts_with("Scan 1: the maps first differ")
  expect Stdout.out.utf8_lossy().count("first differ") == 1
}

test "a passage that only one map leaves open is drawn, and sets the exit code" {
  expect exit_code_of("--scans 20") == 3
  expect Stdout.out.contains("Scan 19: only the old map leaves a passage open")
  expect Stdout.out.contains("old: open") and Stdout.out.ends_with("1 passage is drawn above.\n")
}

test "a report that couldn't be written is an error, whatever the maps showed" {
  // These would exit with 3, 1 and 0.
  arguments = each("--scans=20", "--scans=3", "--scans=3 --patched")
  Stdout.lost = true
  expect exit_code_of(arguments) == 101 and was_logged("output was lost")
}

test "a wall that the old map has lost is drawn, though it's near an earlier passage" {
  expect exit_code_of("--seed=15 --scans=98") == 3
  expect Stdout.out.contains(
    "Scan 98: only the old map leaves a passage open, from (-26, -22) to (-22, -22)."
  )
}

const readme: [u8] = embed "../README.md"

test "README.md's example is what a drive with no options prints" {
  example = readme.utf8_lossy().cut_text("\n    Scan 98:").1 else panic("the example has moved")
  indented = "Scan 98:{example.cut_text("\n\n`@` is the robot").0}"
  expect indented.lines().size == 19

  expect exit_code_of("") == 3
  expect Stdout.out.contains("\n\n{indented.replace("\n    ", "\n")}\n\n")
  expect Stdout.out.ends_with("""
    The maps differed after 200 of 200 scans, in up to 43 cells.
    A difference would block a route after 45 scans. 14 passages are drawn above.

    """)
}

test "each hole in a railing is a passage, with its own way round" {
  var railing = "scan 0 0\n"
  for x in -44..=44 by 2 {
    railing.add("hit {x} 9\n")
    if x % 20 == 0 { railing.add("miss {x} 9\n".repeat(3)) }
  }

  write_file("railing.txt", railing)
  expect exit_code_of("--replay railing.txt --size 95") == 3
  expect printed_words() == """
    Scan 1: the maps first differ, in 8 cells. The robot is at (0, 0).
            cell   old   new
        (-40, 9)    -4    20
        (-20, 9)    -4    20
          (0, 9)    -4    20
         (20, 9)    -4    20
         (36, 9)    12    20
         (38, 9)   -12    20
         (40, 9)   -12    20
         (42, 9)    12    20
    Scan 1: only the old map leaves a passage open, from (-20, 7) to (-20, 11).
    It takes 4 steps. On the new map, the way round takes 56.
    Scan 1: only the old map leaves a passage open, from (0, 7) to (0, 11).
    It takes 4 steps. On the new map, the way round takes 96.
    Scan 1: only the old map leaves a passage open, from (20, 7) to (20, 11).
    It takes 4 steps. On the new map, the way round takes 56.
    Scan 1: only the old map leaves a passage open, from (38, 7) to (38, 11).
    It takes 4 steps. On the new map, the way round takes 20.
    The maps differed after 1 of 1 scan, in up to 8 cells.
    A difference would block a route after 1 scan. 4 passages are drawn above.
    """
}

test "a low step along a wall blocks nothing" {
  step = List.filled_by(21, at => "hit {at - 10} 9\n").join("")
  wall = List.filled_by(21, at => "hit {at - 10} 10\n").join("")
  drive = "scan 0 0\n{step}{wall.repeat(4)}".repeat(2)
  write_file("step.txt", drive)
  expect exit_code_of("--replay step.txt --size 25 --cut --save step.txt") == 1
  expect read_file("step.txt") == drive
  expect Stdout.out.contains("|  #ooooooooooooooooooo#  |  |  #XXXXXXXXXXXXXXXXXXX#  |")
  expect printed_words().ends_with("""
          (9, 9)   -12    20
    The maps differed after 2 of 2 scans, in up to 19 cells.
    No difference would block a route.
    Nothing was saved: the last scan blocks no route.
    """)

  expect exit_code_of("--replay step.txt --size 25 --patched") == 0
  expect Stdout.out == "The maps agreed in every cell, for 2 scans.\n"
}

test "far from (0, 0), each map's evidence is under its own heading" {
  (drive, rows) = each(
    (
      "scan 5000000 4649776\nhit 5000002 4649776\nmiss 5000003 4649776\n",
      """
                      cell   old   new
        (5000002, 4649776)    12    20
        """,
    ),
    (
      "scan -998 -100\nhit -998 -102\nmiss -998 -103\nhit -1000 -100\nmiss -1001 -100\nhit -998 -98\nmiss -998 -97\n",
      """
                 cell   old   new
         (-998, -102)    12    20
        (-1000, -100)    12    20
          (-998, -98)    12    20
        """,
    ),
    (
      "scan -1000 -100\nhit -998 -98\nmiss -997 -97\n",
      """
                cell   old   new
         (-998, -98)    12    20
        """,
    ),
  )
  Stdin.input = copy drive.bytes
  expect exit_code_of("--replay - --size 7") == 1 and Stdout.out.contains("\n\n{rows}\n\n")
}
