// README.md's examples have to run as they're shown.
import system { FakeDisk, FakeEnv, FakeLog, FakeStdin, FakeStdout }
import ./command { exit_code_of }

with Env = FakeEnv.new(), Log = FakeLog.new(), Stdout, Console = FakeStdout.new()
with Stdin = FakeStdin.new([]), Fs, Disk, FileInfo, FileControl = FakeDisk.new()

const readme: [u8] = embed "../../README.md"

// Whether README.md has these lines as a block of their own.
fn is_shown(text: Str) -> Bool {
  readme.contains("\n\n    {text.replace("\n", "\n    ")}\n\n")
}

fn check_example(arguments: Str, printed: Str) {
  expect is_shown("tmp/rolling-map {arguments}") and is_shown(printed)
  expect exit_code_of(arguments) == 3 and Stdout.out.contains("\n{printed}\n")
}

test "README.md's example is what a drive with no options prints" {
  example = readme.utf8_lossy().cut_text("\n    Scan 98:").1 else panic("the example has moved")
  indented = "Scan 98:{example.cut_text("\n\n`@` is the robot").0}"
  expect indented.lines().size == 19

  expect exit_code_of("") == 3
  expect Stdout.out.contains("\n\n{indented.replace("\n    ", "\n")}\n\n")

  summary = """
    The maps differed after 200 of 200 scans, in up to 43 cells.
    A difference would block a route after 45 scans. 14 passages are drawn above.
    """
  expect is_shown(summary) and Stdout.out.ends_with("{summary}\n")
}

test "README.md's cut is saved and replayed as it shows" {
  check_example("--scans 98 --cut --save cut.txt", "The cut has 23 scans, from scan 76.")
  check_example(
    "--replay cut.txt",
    """
      Scan 23: only the old map leaves a passage open, from (-14, -26) to (-15, -24).
      It takes 3 steps. On the new map, the way round takes 39.
      """,
  )
}
