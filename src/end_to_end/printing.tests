// Printing the first difference, and failing to print at all.
import system { FakeDisk, FakeEnv, FakeLog, FakeStdin, FakeStdout }
import ./command { exit_code_of, was_logged }

with Env = FakeEnv.new(), Log = FakeLog.new(), Stdout, Console = FakeStdout.new()
with Stdin = FakeStdin.new([]), Fs, Disk, FileInfo, FileControl = FakeDisk.new()

test "the first difference is reported once" {
  expect exit_code_of("--scans 3") == 1 and Stdout.out.starts_with("Scan 1: the maps first differ")
  expect Stdout.out.utf8_lossy().count("first differ") == 1
}

test "far from (0, 0), each map's evidence is under its own heading" {
  (drive, rows) = each(
    (
      "scan 5000000 4649776\nhit 5000002 4649776\nmiss 5000003 4649776\n",
      """
                      cell   old   new
        (5000002, 4649776)    12    20
        """,
    ),
    (
      "scan -998 -100\nhit -998 -102\nmiss -998 -103\nhit -1000 -100\nmiss -1001 -100\nhit -998 -98\nmiss -998 -97\n",
      """
                 cell   old   new
         (-998, -102)    12    20
        (-1000, -100)    12    20
          (-998, -98)    12    20
        """,
    ),
    (
      "scan -1000 -100\nhit -998 -98\nmiss -997 -97\n",
      """
                cell   old   new
         (-998, -98)    12    20
        """,
    ),
  )
  Stdin.input = copy drive.bytes
  expect exit_code_of("--replay - --size 7") == 1 and Stdout.out.contains("\n\n{rows}\n\n")
}

test "a report that couldn't be written is an error, whatever the maps showed" {
  // These would exit with 3, 1 and 0.
  arguments = each("--scans=20", "--scans=3", "--scans=3 --patched")
  Stdout.lost = true
  expect exit_code_of(arguments) == 101 and was_logged("output was lost")
}
