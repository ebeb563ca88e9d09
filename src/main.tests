// These tests run the real main, with the real C code.
import system { FakeEnv, FakeLog, FakeStdout }

with Env = FakeEnv.new(), Log = FakeLog.new(), Stdout, Console = FakeStdout.new()

test "the patched old module agrees with the new grid for a whole drive" {
  Env.arguments = [
    "--patched",
    "--scans",
    "60",
    "--size",
    each("1", "8", "37"),
    "--seed",
    each("2", "-3"),
  ]
  expect main() == 0 and Stdout.out == "The maps agreed in every cell, for 60 scans.\n"
}

test "the first difference is reported once" {
  Env.arguments = ["--scans", "3"]
  expect main() == 1 and Stdout.out.starts_with("Scan 1: the maps first differ")
  expect Stdout.out.utf8_lossy().count("first differ") == 1
}

test "a number that's out of range is refused" {
  Env.arguments = [each("--size=0", "--size=4097", "--scans=0", "--seed=x")]
  expect main() == 2 and Stdout.out == ""
}

test "a passage that only one map leaves open is drawn, and sets the exit code" {
  Env.arguments = ["--scans", "20"]
  expect main() == 3
  expect Stdout.out.contains("Scan 19: only the old map leaves a passage open")
  expect Stdout.out.contains("old: open") and Stdout.out.ends_with("1 passage is drawn above.\n")
}
