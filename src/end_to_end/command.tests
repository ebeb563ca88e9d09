// The tests in this folder run the real main, with the real C code, by way of these helpers. Each
// file repeats the `with` lines, since a test can only look inside the fakes that its file names.
import system { FakeDisk, FakeEnv, FakeLog, FakeStdin, FakeStdout }
import ../main

with Env = FakeEnv.new(), Log = FakeLog.new(), Stdout, Console = FakeStdout.new()
with Stdin = FakeStdin.new([]), Fs, Disk, FileInfo, FileControl = FakeDisk.new()

// This is spelled out instead of sharing drawing.stet's, so that a slip there is caught.
pub const legend = """
  @ robot   # obstacle   . free   (blank) unknown   * route through a passage
  Where the evidence differs:   X obstacle   o free   ? unknown
  x grows to the right, and y downward.
  """

// Runs main afresh, and returns its exit code. What it printed is then in Stdout.out.
pub fn exit_code_of(arguments: Str) -> u8 {
  Env.arguments = arguments.words().map(word => copy word)
  Stdout.out = []
  Log.lines = []
  main.main()
}

pub fn write_file(name: Str, text: Str) { Fs.files[name] = copy text.bytes }

pub fn read_file(name: Str) -> Text? { Fs.files.get(name)?.utf8_lossy() }

pub fn was_logged(text: Str) -> Bool { Log.lines.any(line => line.contains(text)) }

// All that was printed, but for the drawings, their legend and blank lines.
pub fn printed_words() -> Text {
  paragraphs = Stdout.out.utf8_lossy().trim().split_text("\n\n").map(text => copy text)
  paragraphs.filter(text => not text.has('|') and not text.starts_with("@ robot")).join("\n")
}
