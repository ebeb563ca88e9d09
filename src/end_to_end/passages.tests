// Gaps that only one map leaves open.
import system { FakeDisk, FakeEnv, FakeLog, FakeStdin, FakeStdout }
import ./command { exit_code_of, printed_words, read_file, write_file }

with Env = FakeEnv.new(), Log = FakeLog.new(), Stdout, Console = FakeStdout.new()
with Stdin = FakeStdin.new([]), Fs, Disk, FileInfo, FileControl = FakeDisk.new()

test "a passage that only one map leaves open is drawn, and sets the exit code" {
  expect exit_code_of("--scans 20") == 3
  expect Stdout.out.contains("Scan 19: only the old map leaves a passage open")
  expect Stdout.out.contains("old: open") and Stdout.out.ends_with("1 passage is drawn above.\n")
}

test "a wall that the old map has lost is drawn, though it's near an earlier passage" {
  expect exit_code_of("--seed=15 --scans=98") == 3
  expect Stdout.out.contains(
    "Scan 98: only the old map leaves a passage open, from (-26, -22) to (-22, -22)."
  )
}

test "each hole in a railing is a passage, with its own way round" {
  var railing = "scan 0 0\n"
  for x in -44..=44 by 2 {
    railing.add("hit {x} 9\n")
    if x % 20 == 0 { railing.add("miss {x} 9\n".repeat(3)) }
  }

  write_file("railing.txt", railing)
  expect exit_code_of("--replay railing.txt --size 95") == 3
  expect printed_words() == """
    Scan 1: the maps first differ, in 8 cells. The robot is at (0, 0).
            cell   old   new
        (-40, 9)    -4    20
        (-20, 9)    -4    20
          (0, 9)    -4    20
         (20, 9)    -4    20
         (36, 9)    12    20
         (38, 9)   -12    20
         (40, 9)   -12    20
         (42, 9)    12    20
    Scan 1: only the old map leaves a passage open, from (-20, 7) to (-20, 11).
    It takes 4 steps. On the new map, the way round takes 56.
    Scan 1: only the old map leaves a passage open, from (0, 7) to (0, 11).
    It takes 4 steps. On the new map, the way round takes 96.
    Scan 1: only the old map leaves a passage open, from (20, 7) to (20, 11).
    It takes 4 steps. On the new map, the way round takes 56.
    Scan 1: only the old map leaves a passage open, from (38, 7) to (38, 11).
    It takes 4 steps. On the new map, the way round takes 20.
    The maps differed after 1 of 1 scan, in up to 8 cells.
    A difference would block a route after 1 scan. 4 passages are drawn above.
    """
}

test "a low step along a wall blocks nothing" {
  step = List.filled_by(21, at => "hit {at - 10} 9\n").join("")
  wall = List.filled_by(21, at => "hit {at - 10} 10\n").join("")
  drive = "scan 0 0\n{step}{wall.repeat(4)}".repeat(2)
  write_file("step.txt", drive)
  expect exit_code_of("--replay step.txt --size 25 --cut --save step.txt") == 1
  expect read_file("step.txt") == drive
  expect Stdout.out.contains("|  #ooooooooooooooooooo#  |  |  #XXXXXXXXXXXXXXXXXXX#  |")
  expect printed_words().ends_with("""
          (9, 9)   -12    20
    The maps differed after 2 of 2 scans, in up to 19 cells.
    No difference would block a route.
    Nothing was saved: the last scan blocks no route.
    """)

  expect exit_code_of("--replay step.txt --size 25 --patched") == 0
  expect Stdout.out == "The maps agreed in every cell, for 2 scans.\n"
}
