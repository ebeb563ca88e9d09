import random
import ./drive { Drive }
import ./geometry { Cell, View }
import ./sketches { maps_with_wall, sketch }
import ./slow_routes { room_on }
import ./snapshot { Snapshot }
import ./trial { Settings, Trial }

test "a passage is drawn on the map that leaves it open, after a robot that's stranded in it" {
  var report = Report.new()
  _ = report.add(maps_with_wall("#+###"))
  expect report.add(sketch(".....\n?....\n#.N.#\n.....\n.....")).join("\n") == """
    Scan 2: only the old map has room for the robot where it stands, at (2, 2).
    old: open     new: blocked
    +----------+  +----------+
    |. . . . . |  |. . . . . |
    |  . . . . |  |  . . . . |
    |# . o . # |  |# . X . # |
    |. . . . . |  |. . . . . |
    |. . . . . |  |. . . . . |
    +----------+  +----------+
    Scan 2: only the old map leaves a passage open, from (2, 0) to (2, 4).
    It takes 4 steps. On the new map, there's no way round.
    old: open     new: blocked
    +----------+  +----------+
    |. . * . . |  |. . . . . |
    |  . * . . |  |  . . . . |
    |# . * . # |  |# . X . # |
    |. . * . . |  |. . . . . |
    |. . * . . |  |. . . . . |
    +----------+  +----------+
    """
}

test "the verdict is the worst of the whole drive" {
  var report = Report.new()
  expect report.add(maps_with_wall("#####")).is_empty() and report.verdict() == :agree

  expect report.add(maps_with_wall("#+###"))[0]
    == "Scan 2: the maps first differ, in 1 cell. The robot is at (2, 2)."
  expect report.add(maps_with_wall("#++##")).is_empty() and report.verdict() == :differ
  expect report.summary().lines()[1] == "No difference would block a route."

  for wall in ["#.N.#", "#.N.#", "#####"] { _ = report.add(maps_with_wall(wall)) }
  expect report.verdict() == :block_a_route
  expect report.summary().lines() == [
    "The maps differed after 4 of 6 scans, in up to 2 cells.",
    "A difference would block a route after 2 scans. 1 passage is drawn above.",
    "Only one map had room for the robot after 2 scans.",
  ]
}

test "a passage is drawn again only if it changes maps, or has been out of view" {
  var report = Report.new()
  doorway = maps_with_wall("#.N.#")
  expect headlines(report.add(doorway))[0].contains("only the old map")
  expect report.add(doorway).is_empty()
  expect headlines(report.add(maps_with_wall("#.O.#")))[0].contains("only the new map")

  elsewhere = Snapshot { ..doorway.new_map, view: View { center: Cell { x: 9, y: 2 }, side: 5 } }
  expect report.add(Maps { old_map: elsewhere, new_map: elsewhere }).is_empty()
  expect headlines(report.add(doorway))[0].contains("only the old map")
}

// The first line of what's said about each passage that's drawn.
fn headlines(paragraphs: [Text]) -> List<Text> {
  paragraphs.filter(text => text.contains("passage open")).map(text => copy text.lines()[0])
}

test "a passage that was drawn before doesn't hide a new one in the same scan" {
  (first_wall, second_x) = each(("#.N.#######", 8), ("#######.N.#", 2))
  var report = Report.new()
  expect headlines(report.add(maps_with_wall(first_wall))).size == 1
  expect headlines(report.add(maps_with_wall("#.N.###.N.#")))
    == ["Scan 2: only the old map leaves a passage open, from ({second_x}, 0) to ({second_x}, 4)."]
  expect report.summary().ends_with("after 2 scans. 2 passages are drawn above.")
}

test "two new passages are both drawn, and their scan is counted once" {
  var report = Report.new()
  expect headlines(report.add(maps_with_wall("#.N.###.N.#"))).size == 2
  expect report.summary().ends_with("after 1 scan. 2 passages are drawn above.")
}

test "a passage whose edge has shifted isn't drawn again, but its scan is counted" {
  var report = Report.new()
  expect headlines(report.add(maps_with_wall("#.NN.######"))).size == 1
  shifted = each("#.NNN.#####", "##.NN.#####", ".NN.#######", "##.N.######")
  expect report.add(maps_with_wall(shifted)).is_empty()
  expect report.summary().ends_with("after 2 scans. 1 passage is drawn above.")
}

test "a passage with a way round says how long that is" {
  var report = Report.new()
  expect report.add(maps_with_wall("#.N.#####.."))
    .any(text => text.ends_with("It takes 4 steps. On the new map, the way round takes 20."))
}

test "the first difference is drawn whole, with a legend and every cell that differs" {
  var report = Report.new()
  expect report.add(sketch(".....\n?....\n+##O#\n.....\n.....")) == [
    "Scan 1: the maps first differ, in 2 cells. The robot is at (2, 2).",
    """
      old      new
      +-----+  +-----+
      |.....|  |.....|
      | ....|  | ....|
      |X#@X#|  |X#@?#|
      |.....|  |.....|
      |.....|  |.....|
      +-----+  +-----+
      """,
    drawing.legend,
    "        cell   old   new\n      (0, 2)    12    20\n      (3, 2)    20     0",
  ]
}

test "a passage that closes and opens again in view isn't drawn again" {
  var report = Report.new()
  doorway = maps_with_wall("#.N.#")
  expect headlines(report.add(doorway)).size == 1
  expect report.add(maps_with_wall(each("#####", "#+###"))).is_empty()

  // The robot stands in the doorway, so it's stranded afresh, but nothing else is said.
  expect report.add(doorway) == [
    "Scan 3: only the old map has room for the robot where it stands, at (2, 2).",
    drawing.robot_close_up(doorway, :old_map),
  ]
}

test "a passage in another place is drawn, even if its gap reaches one that was" {
  var report = Report.new()
  expect headlines(report.add(maps_with_wall("#######.N.#"))).size == 1
  expect headlines(report.add(maps_with_wall("#.NNNNNNN.#")))
    == ["Scan 2: only the old map leaves a passage open, from (2, 0) to (2, 4)."]
}

test "a passage with a gap of its own is drawn, even right beside one that was" {
  var report = Report.new()
  expect headlines(report.add(maps_with_wall("#.N.#######"))).size == 1
  expect headlines(report.add(maps_with_wall("##.N.######"))).size == 1
}

// The cells that the robot covers as it drives a route.
fn ground_under(route: [Cell]) -> Set<(Int, Int)> {
  var ground = Set<(Int, Int)>()
  for cell in route {
    for dy in -1..=1 {
      for dx in -1..=1 { ground.add((cell.x + dx, cell.y + dy)) }
    }
  }

  ground
}

// Whatever counts as a repeat, each passage has to have been shown: some route that was drawn on
// its map goes over the same ground. Nothing is drawn again while the maps stay as they are.
fn check_every_passage_is_shown(drive: [Maps]) {
  var report = Report.new(), shown = List<Passage>()
  for maps in drive {
    paragraphs = report.add(maps)
    found = passages.find(maps)
    shown.append(found.filter(passage => paragraphs.has(drawing.close_up(maps, passage))))
    for passage in found {
      ground = ground_under(passage.route)
      expect shown.any(
        drawn => drawn.open_on == passage.open_on and ground_under(drawn.route).has_any(ground)
      )
    }

    expect report.add(maps).is_empty()
  }
}

// A wall in which either map may have holes, of any width.
fn random_wall(edit rng: random.Rng) -> Text {
  var wall = ""
  while wall.size < 11 {
    wall.add(["#", "N", "O"][rng.below(3)].repeat(1 + rng.below(8)))
  }

  wall.first_bytes(11)
}

test "every passage is shown, however the holes in a wall come and go" (seed: Int) {
  var rng = random.new(seed)
  check_every_passage_is_shown(List.filled_by(6, _ => maps_with_wall(random_wall(edit rng))))
}

test "every passage on a drive is shown" {
  var drive = Drive.new(each(1, 15, 19))
  var trial = Trial.new(View { center: Cell { x: 0, y: 0 }, side: each(25, 37) }, Settings {})
  check_every_passage_is_shown(List.filled_by(110, _ => trial.feed(drive.next_scan())))
}

test "each scan that strands the robot is counted, though it has no passage" {
  (count, scans) = each((1, "1 scan"), (2, "2 scans"), (1000, "1,000 scans"))
  var report = Report.new()
  for _ in 0..count { _ = report.add(sketch("N..\n...\n...")) }
  _ = report.add(sketch("+..\n...\n..."))
  expect report.summary().lines()[1..] == [
    "A difference would block a route after {scans}. 0 passages are drawn above.",
    "Only one map had room for the robot after {scans}.",
  ]
}

fn strandings(paragraphs: [Text]) -> List<Text> {
  paragraphs.filter(text => text.contains("where it stands"))
}

test "a robot that stays stranded on the same map is drawn once, even if it moves" {
  var report = Report.new()
  maps = sketch("N..\n...\n...")
  expect strandings(report.add(maps)).size == 1

  view = View { center: Cell { x: each(1, 2, 50), y: 1 }, side: 3 }
  moved = Maps {
    old_map: Snapshot { ..maps.old_map, view },
    new_map: Snapshot { ..maps.new_map, view },
  }

  expect report.add(moved).is_empty()
}

test "a stranded robot is drawn again after a scan that didn't strand it on that map" {
  var report = Report.new()
  stranded = sketch("N..\n...\n...")
  _ = report.add(stranded)

  // The maps agree, or neither has room, or the other one does.
  _ = report.add(sketch("{each(".", "#", "+", "O")}..\n...\n..."))
  expect strandings(report.add(stranded))
    == ["Scan 3: only the old map has room for the robot where it stands, at (1, 1)."]
}

// Maps of this size with a few obstacles, each of which is on one map or on both.
fn random_clutter(side: Int, edit rng: random.Rng) -> Maps {
  marks = "#NOn+?......................"
  rows = List.filled_by(side, _ => {
    var row = ""
    for _ in 0..side { row.push(marks[rng.below(marks.size)]) }
    row
  })

  sketch(rows.join("\n"))
}

test "I'm told that no route would be blocked only if none would be" (seed: Int) {
  var rng = random.new(seed), report = Report.new(), is_blocked = false
  side = 1 + rng.below(7)
  for _ in 0..4 {
    maps = random_clutter(side, edit rng)
    robot = maps.view().center
    if room_on(maps.old_map).has(robot) != room_on(maps.new_map).has(robot) { is_blocked = true }
    if not passages.find(maps).is_empty() { is_blocked = true }

    _ = report.add(maps)
    expect report.summary().contains("\nA difference would block a route") == is_blocked
    if is_blocked { expect not report.summary().contains("No difference") }
  }
}

test "a stranded robot is drawn and counted as the slow model says" (seed: Int) {
  var rng = random.new(seed), report = Report.new(), previous = "", stranded = 0, blocked = 0
  side = 1 + rng.below(7)
  for scan in 1..=8 {
    maps = random_clutter(side, edit rng)
    robot = maps.view().center
    on_old = room_on(maps.old_map).has(robot)
    on_new = room_on(maps.new_map).has(robot)
    word = if on_old == on_new { "" } else if on_old { "old" } else { "new" }
    line = "Scan {scan}: only the {word} map has room for the robot where it stands, at {robot}."
    expect strandings(report.add(maps)) == if word == "" or word == previous { [] } else { [line] }

    previous = word
    if word != "" { stranded += 1 }
    if word != "" or not passages.find(maps).is_empty() { blocked += 1 }
  }

  summary = report.summary()
  if blocked > 0 {
    expect summary.contains("would block a route after {blocked} scan")
  }

  if stranded > 0 {
    expect summary.lines()[2]
      .starts_with("Only one map had room for the robot after {stranded} scan")
  } else {
    expect not summary.contains("Only one map")
  }
}
