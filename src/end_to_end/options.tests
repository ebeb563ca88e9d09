// Choosing the drive and the map, and refusing wrong options.
import system { FakeDisk, FakeEnv, FakeLog, FakeStdin, FakeStdout }
import ./command { exit_code_of, was_logged, write_file }

with Env = FakeEnv.new(), Log = FakeLog.new(), Stdout, Console = FakeStdout.new()
with Stdin = FakeStdin.new([]), Fs, Disk, FileInfo, FileControl = FakeDisk.new()

test "--seed chooses the drive, and is 1 by default" {
  var reports = List<Text>()
  for seed in [1, 2, -1, 4294967297] {
    _ = exit_code_of("--scans=3 --seed={seed}")
    reports.push(Stdout.out.utf8_lossy())
  }

  expect Set.of(reports).size == 4
  expect exit_code_of("--scans=3") == 1 and Stdout.out == reports[0]
}

test "--size sets the width and height of the maps, and is 37 by default" {
  size = each(24, 37, 38, 100)
  expect exit_code_of(if size == 37 { "--scans=1" } else { "--scans=1 --size={size}" }) == 1
  lines = Stdout.out.utf8_lossy().lines()
  border = "+{"-".repeat(size)}+"
  expect lines[3] == "{border}  {border}" and lines[4 + size] == lines[3]
}

test "the patched old module agrees with the new grid for a whole drive" {
  expect exit_code_of("--patched --scans 60 --size {each(1, 8, 37)} --seed {each(2, -3)}") == 0
  expect Stdout.out == "The maps agreed in every cell, for 60 scans.\n"
}

test "a number that's out of range is refused" {
  option = each("--size=0", "--size=4097", "--scans=0", "--seed=x")
  expect exit_code_of(option) == 2 and Stdout.out == ""
}

test "--seed is refused with --replay, even if it's the default" {
  write_file("drive.txt", "scan 0 0\n")
  Stdin.input.extend("scan 0 0\n")
  name = each("drive.txt", "-")
  expect exit_code_of("--replay {name} --seed {each(1, 2)}") == 2 and Stdout.out == ""
  expect was_logged("--seed can't be given with --replay")
}
