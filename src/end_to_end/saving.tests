// Writing the scans that were run with --save.
import system { FakeDisk, FakeEnv, FakeLog, FakeStdin, FakeStdout }
import ./command { exit_code_of, read_file, was_logged, write_file }
import ./samples { seed_49_report }

with Env = FakeEnv.new(), Log = FakeLog.new(), Stdout, Console = FakeStdout.new()
with Stdin = FakeStdin.new([]), Fs, Disk, FileInfo, FileControl = FakeDisk.new()

test "a saved drive prints its report, and prints it again when it's replayed" {
  expect exit_code_of("--seed 49 --scans 28 --size 7 --save drive.txt") == 3
  expect Stdout.out == seed_49_report
  expect exit_code_of("--replay drive.txt --size 7") == 3 and Stdout.out == seed_49_report
}

type SmallSide = Int where 1 <= it <= 40

test "neither saving a drive nor replaying it changes the report" (
  seed: Int,
  size: SmallSide,
  is_patched: Bool,
  clears_footprint: Bool,
) {
  var map = "--size {size} {if is_patched { "--patched" } else { "" }}"
  if clears_footprint { map += " --clear-footprint" }
  exit_code = exit_code_of("--seed={seed} --scans 8 {map}")
  report = copy Stdout.out
  expect exit_code_of("--seed={seed} --scans 8 {map} --save a") == exit_code
    and Stdout.out == report
  expect exit_code_of("--replay a {map} --save b") == exit_code and Stdout.out == report
  expect read_file("a") == read_file("b")
}

test "just the scans that were run are saved, tidily, even over the recording itself" {
  write_file(
    "a",
    "# A post.\r\n scan  -0 007\r\n\thit 3\t-1 # it\nmiss -9 0\n\nscan 1 0\nscan 2 0\noops",
  )
  name = each("a", "b")
  expect exit_code_of("--replay a --scans 2 --save {name}") == 0
  expect read_file(name) == "scan 0 7\nhit 3 -1\nmiss -9 0\nscan 1 0\n"
}

test "a bad recording saves nothing" {
  write_file("bad.txt", "# Two scans.\nscan 0 0\nhit 2 0\n\nscan 10 0\nmiss -2039 0\n")
  write_file("kept.txt", "scan 1 1\n")
  files = copy Fs.files
  expect exit_code_of("--replay bad.txt --save {each("out.txt", "kept.txt", "bad.txt")}") == 2
  expect Stdout.out == "" and was_logged("line 6") and Fs.files == files
}

test "a recording that can't be read isn't taken for a failed write" {
  expect exit_code_of("--replay absent.txt --save out.txt") == 2 and Fs.files.is_empty()
}

test "a write that fails is named, and leaves the file as it was" {
  write_file("kept.txt", "scan 1 1\n")
  files = copy Fs.files

  // These fail at the start of the drive, at its end, and in the middle.
  (name, scans) = each(("absent/out.txt", 1), ("kept.txt", 1), ("kept.txt", 60))
  Fs.free_bytes = 1000
  expect exit_code_of("--scans {scans} --save {name}") == 101
  expect was_logged(name) and Fs.files == files and not Stdout.out.contains("The maps")
}
