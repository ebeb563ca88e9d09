// README.md's examples have to run as they're shown.
import system { FakeDisk, FakeEnv, FakeLog, FakeStdin, FakeStdout }
import ./command { exit_code_of }

with Env = FakeEnv.new(), Log = FakeLog.new(), Stdout, Console = FakeStdout.new()
with Stdin = FakeStdin.new([]), Fs, Disk, FileInfo, FileControl = FakeDisk.new()

const readme: [u8] = embed "../../README.md"

test "README.md's example is what a drive with no options prints" {
  example = readme.utf8_lossy().cut_text("\n    Scan 98:").1 else panic("the example has moved")
  indented = "Scan 98:{example.cut_text("\n\n`@` is the robot").0}"
  expect indented.lines().size == 19

  expect exit_code_of("") == 3
  expect Stdout.out.contains("\n\n{indented.replace("\n    ", "\n")}\n\n")
  expect Stdout.out.ends_with("""
    The maps differed after 200 of 200 scans, in up to 43 cells.
    A difference would block a route after 45 scans. 14 passages are drawn above.

    """)
}
