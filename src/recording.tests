import system { FakeDisk, FakeStdin }
import ./shorthand { cell, hit, miss }

with Stdin = FakeStdin.new([]), Fs, Disk, FileInfo, FileControl = FakeDisk.new()

fn read_all(path: Path?) -> List<Scan> {
  var recording = Recording.open(path), scans = List<Scan>()
  while recording.next_scan() is some(scan) { scans.push(scan) }
  scans
}

fn scans_in(text: [u8]) -> List<Scan> {
  Fs.files["drive"] = copy text
  read_all("drive")
}

test "scans and their rays are read in order, however they're laid out" {
  text = each(
    "scan 0 1\nhit 3 1\nmiss -16 2\nscan 5 5\n",
    "scan 0 1\r\nhit 3 1\r\nmiss -16 2\r\nscan 5 5",
    "\n \t\r\n# hit 1 1\n\tscan  0\t1 \nhit 3 1#é\r# x\n\nmiss -16 2 # scan 1 1\r\nscan 5 5#",
    "scan -0 01\nhit 3 1\nmiss -00000000000000000000000016 2\nscan 5 5\n\n  ",
  )
  expect scans_in(text) == [
    Scan { robot: cell(0, 1), rays: [hit(3, 1), miss(-16, 2)] },
    Scan { robot: cell(5, 5), rays: [] },
  ]
}

test "a bad line is named by its number, counting every line" {
  (line, problem) = each(
    ("the battery died", Problem.unknown_word),
    ("Hit 1 1", :unknown_word),
    ("scans 1 1", :unknown_word),
    ("hit1 1", :unknown_word),
    ("\u{feff}scan 1 1", :unknown_word),
    ("hit\u{c}1 1", :unknown_word),
    ("scan", :not_a_number),
    ("hit 1 # 1", :not_a_number),
    ("hit +1 1", :not_a_number),
    ("hit - 1 1", :not_a_number),
    ("hit --1 1", :not_a_number),
    ("hit 1-1", :not_a_number),
    ("hit 1.0 1", :not_a_number),
    ("hit 1 1\rhit 1 1", :not_a_number),
    ("hit 1 1 1", :extra_word),
    ("scan 900000001 0", :large_number),
    ("scan 0 -900000001", :large_number),
    ("scan 18446744073709551617 0", :large_number),
    ("hit 2059 10", :long_ray),
    ("hit -2039 10", :long_ray),
    ("miss 10 2059", :long_ray),
    ("miss 10 -2039", :long_ray),
  )
  text = "# A drive.\r\n\nscan 10 10\n{line}{each("", "\n", "\r\nscan 0 0\n")}"
  expect scans_in(text) fails BadRecording.bad_line(4, problem)
}

test "a CR doesn't end a line without its LF" {
  expect scans_in("scan 0 0\r") fails BadRecording.bad_line(1, :not_a_number)
}

test "each limit can be reached" {
  far = each(900_000_000, -900_000_000)
  near = far - 2048 * far.sign()
  expect scans_in("scan {far} {far}\nhit {near} {near}\nscan {-near} {near}\nmiss {-far} {far}")
    == [
      Scan { robot: cell(far, far), rays: [hit(near, near)] },
      Scan { robot: cell(-near, near), rays: [miss(-far, far)] },
    ]
  expect scans_in("scan {far} 0\nhit {far + far.sign()} 0") fails BadRecording.bad_line(
    2,
    :large_number,
  )
}

test "each scan has up to 10,000 rays" {
  full = "scan 0 0\n{"hit 0 0\r\n".repeat(10_000)}"
  expect scans_in(full + full).map(scan => scan.rays.size) == [10_000, 10_000]
  expect scans_in(full + "miss 0 0") fails BadRecording.bad_line(10_002, :too_many_rays)
}

test "a recording has to start with a scan" {
  expect scans_in("\n{each("hit", "miss")} 0 0\nscan 0 0") fails BadRecording.bad_line(
    2,
    :ray_before_scan,
  )
  expect scans_in(each("", "\n", " # scan 0 0")) fails BadRecording.no_scans
}

test "a file that's missing, or is a folder, is unreadable" {
  io.make_folders("drives")
  expect read_all("absent") fails BadRecording.unreadable(_)
  expect read_all("drives") fails BadRecording.unreadable(_)
}

test "standard input reads the same wherever it's split" {
  text = "scan 0 1\r\nhit -13 1 # a\r\n"
  at = each(1..text.size)
  Stdin.input = copy text.bytes[..at]
  Stdin.after(1s, text.bytes[at..])
  expect read_all(none) == [Scan { robot: cell(0, 1), rays: [hit(-13, 1)] }]
}

type Number = Int where -900_000_000 <= it <= 900_000_000
type Offset = Int where -2048 <= it <= 2048

test "any scan that's within the limits reads back as it was written" (
  x: Number,
  y: Number,
  rays: List<(Offset, Offset, Bool)>,
) {
  scan = Scan {
    robot: cell(x, y),
    rays: rays
      .map(((dx, dy, is_hit)) => Ray { end: cell(x + dx, y + dy), is_hit })
      .filter(ray => max(ray.end.x.abs(), ray.end.y.abs()) <= 900_000_000),
  }

  expect scans_in(text_of(scan) + text_of(scan)) == [scan, scan]
}

// The slow model splits the whole text into lines and words. It gives no scans for a bad recording,
// and the number of the line that's wrong, if one is.
fn slow_read(text: [u8]) -> (List<Scan>, Int?) {
  var scans = List<Scan>()
  for index, line in text.replace("\r\n", "\n").split('\n').list() {
    spaced = line.cut('#').0.replace("\t", " ")
    words = spaced.split(' ').filter(word => not word.is_empty())
    if words.is_empty() { continue }

    [word, x_word, y_word] = words else return ([], index + 1)
    (some(x), some(y)) = (slow_number(x_word), slow_number(y_word)) else return ([], index + 1)
    if word == "scan" {
      scans.push(Scan { robot: cell(x, y), rays: [] })
      continue
    }

    edit scan = scans.last() else return ([], index + 1)
    is_near = -2048 <= x - scan.robot.x <= 2048 and -2048 <= y - scan.robot.y <= 2048
    if not is_near or (word != "hit" and word != "miss") { return ([], index + 1) }
    scan.rays.push(Ray { end: cell(x, y), is_hit: word == "hit" })
  }

  (scans, none)
}

fn slow_number(word: [u8]) -> Int? {
  number = try word.to_int()
  if word[0] != '+' and -900_000_000 <= number <= 900_000_000 { number } else { none }
}

const sample =
  "# a\r\nscan 0 -1\n\thit 2048 1 # b\nmiss -3  12\r\n\nscan 900000000 7\nhit 899999999 7"

type Damage = delete | insert(u8) | insert_likely(u8) | cut_off

test "a damaged recording is read as the slow model says" (damages: List<(u8, Damage)>) {
  likely = " \t\r\n#-019s"
  var text = copy sample.bytes
  for (place, damage) in damages {
    at = Int(place) % (text.size + 1)
    match damage {
      :delete => if at < text.size { text.remove(at) }
      :insert(byte) => text.insert(at, byte)
      :insert_likely(choice) => text.insert(at, likely[Int(choice) % likely.size])
      :cut_off => text.truncate(at)
    }

    match slow_read(text) {
      (_, some(line_number)) => expect scans_in(text) fails BadRecording.bad_line(line_number, _)
      ([], none) => expect scans_in(text) fails BadRecording.no_scans
      (scans, none) => expect scans_in(text) == scans
    }
  }
}
