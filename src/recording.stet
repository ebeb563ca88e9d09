// A drive as text. `scan X Y` starts a scan, and each `hit X Y` or `miss X Y` after it is a ray.
import io
import ./geometry { Cell, Coordinate }
import ./scan { Ray, Scan }

const max_number = 900_000_000
const max_reach = 2048
const max_rays = 10_000

// Reading has a failure of its own, so that it can't be taken for a failed write.
pub type BadRecording = unreadable(io.Error) | no_scans | bad_line(line_number: Int, Problem)

pub table Problem | message: LogLine {
  unknown_word    | "expected scan, hit or miss"
  not_a_number    | "expected two whole numbers, X and Y"
  extra_word      | "expected the line to end after X and Y"
  large_number    | "a number is over 900,000,000 from zero"
  ray_before_scan | "a ray comes before any scan"
  long_ray        | "the ray ends over 2,048 cells from its robot on an axis"
  too_many_rays   | "the scan has over 10,000 rays"
}

BadRecording is Shown {
  fn text(self) -> LogLine {
    match self {
      :unreadable(error) => "can't read the recording: {error}"
      :no_scans => "the recording has no scans"
      :bad_line(line_number, problem) => "line {line_number}: {problem.message}"
    }
  }
}

type Keyword = scan | hit | miss

// The scan's lines, as they're saved.
pub fn text_of(scan: Scan) -> Text {
  var text = "scan {scan.robot.x} {scan.robot.y}\n"
  for ray in scan.rays {
    text.add("{if ray.is_hit { "hit" } else { "miss" }} {ray.end.x} {ray.end.y}\n")
  }

  text
}

// It reads a byte at a time, and never holds a line, since a line can be of any length. Between
// scans, it has read the word that starts the next one, and nothing more of it.
pub unique type Recording { input: io.Reader, line_number: Int = 1, has_ended: Bool = false }

// Reads standard input if there's no path.
pub fn Recording.open(path: Path?) -> Recording {
  input = io.reader_or_stdin(path) catch e { fail BadRecording.unreadable(e) }
  var recording = Recording { input }
  keyword = recording.read_keyword() else fail BadRecording.no_scans
  if keyword != :scan { fail recording.error(:ray_before_scan) }
  recording
}

// Returns none after the last scan.
pub fn Recording.next_scan(edit self) -> Scan? {
  if @has_ended { return none }

  robot = @read_cell()
  var rays = List<Ray>()
  loop {
    keyword = @read_keyword()
    @has_ended = keyword is none
    if keyword is none | some(:scan) { return Scan { robot, rays } }

    end = @read_cell()
    if max((end.x - robot.x).abs(), (end.y - robot.y).abs()) > max_reach { fail @error(:long_ray) }
    if rays.size == max_rays { fail @error(:too_many_rays) }
    rays.push(Ray { end, is_hit: keyword == :hit })
  }
}

// Reads the first word of the next line that has any, or returns none if no line does.
fn Recording.read_keyword(edit self) -> Keyword? {
  while @skip_to_word() is none {
    if @peek() is none { return none }
    @input.skip(1)
    @line_number += 1
  }

  var word = ""
  while @next_in_word() is some(byte) {
    if not byte.is_letter() or word.size == "scan".size { fail @error(:unknown_word) }
    word.push(byte)
  }

  Keyword.from_name(word) else fail @error(:unknown_word)
}

// Reads the rest of a line, up to its LF.
fn Recording.read_cell(edit self) -> Cell {
  x = @read_number()
  y = @read_number()
  if @skip_to_word() is not none { fail @error(:extra_word) }
  Cell { x, y }
}

fn Recording.read_number(edit self) -> Coordinate {
  is_negative = @skip_to_word() == '-'
  if is_negative { @input.skip(1) }

  var magnitude = 0, has_digits = false
  while @next_in_word() is some(byte) {
    digit = byte.to_digit(10) else fail @error(:not_a_number)
    magnitude = 10 * magnitude + digit
    if magnitude > max_number { fail @error(:large_number) }
    has_digits = true
  }

  if not has_digits { fail @error(:not_a_number) }
  if is_negative { -magnitude } else { magnitude }
}

// Skips spaces, tabs and any comment. Returns the first byte of any further word on the line.
fn Recording.skip_to_word(edit self) -> u8? {
  var is_in_comment = false
  while @peek() is some(byte) and byte != '\n' {
    if byte == '#' { is_in_comment = true }
    if not is_in_comment and byte is not ' ' | '\t' { return byte }
    @input.skip(1)
  }

  none
}

// Reads a byte of the current word, or returns none at its end.
fn Recording.next_in_word(edit self) -> u8? {
  byte = try @peek()
  if byte is ' ' | '\t' | '#' | '\n' { return none }
  @input.skip(1)
  byte
}

// Returns the next byte and leaves it unread, or none at the end. It drops the CR of a CR LF.
fn Recording.peek(edit self) -> u8? {
  {
    if @input.fill(1) == 0 { return none }
    if @input.buffered()[0] == '\r' and @input.fill(2) >= 2 and @input.buffered()[1] == '\n' {
      @input.skip(1)
    }
  } catch e {
    fail BadRecording.unreadable(e)
  }

  @input.buffered()[0]
}

fn Recording.error(self, problem: Problem) -> BadRecording { :bad_line(@line_number, problem) }
