// Cuts a drive down to the fewest final scans that show what its last scan shows.
import ./geometry { Side, View }
import ./maps { Maps, Version }
import ./passages { Passage }
import ./scan { Scan }
import ./stranding { only_map_with_room }
import ./trial { Trial }

const max_scans = 100

pub type Cut = found(first_number: Int, scans: List<Scan>) | nothing_blocked | not_enough

// The line that follows the summary.
pub fn Cut.describe(self) -> Text {
  match self {
    :found(first_number, scans) =>
      "The cut has {scans.size.with_noun("scan", "scans")}, from scan {first_number.with_commas()}."
    :nothing_blocked => "Nothing was saved: the last scan blocks no route."
    :not_enough => "Nothing was saved: the last {max_scans} scans aren't enough."
  }
}

// As much of a drive's end as a cut can need, with the maps after its last scan.
pub type Ending { last_number: Int = 0, scans: List<Scan> = [], maps: Maps? = none }
  claim @scans.size == min(@last_number, 100)

pub fn Ending.new() -> Ending { Ending {} }

pub fn Ending.add(edit self, scan: Scan, maps: Maps) {
  claim @scans == (old @scans).last_items(99) + [scan]
  claim @last_number == old @last_number + 1 and @maps == maps

  if @scans.size == max_scans { @scans.remove(0) }
  @scans.push(scan)
  @last_number += 1
  @maps = maps
}

pub fn Ending.cut(self, is_patched: Bool) -> Cut {
  maps = @maps else panic("a drive has at least one scan")
  wanted = Blockages.on(maps)
  if wanted.room_only_on is none and wanted.passages.is_empty() { return :nothing_blocked }

  count = fewest_scans(@scans, wanted, maps.view().side, is_patched) else return :not_enough
  :found(@last_number - count + 1, copy @scans.last_items(count))
}

// What a scan shows. If it stranded the robot, `room_only_on` is the map that had room.
data Blockages { room_only_on: Version?, passages: List<Passage> }

fn Blockages.on(maps: Maps) -> Blockages {
  Blockages { room_only_on: only_map_with_room(maps), passages: passages.find(maps) }
}

// These may include more besides.
fn Blockages.include(self, wanted: Blockages) -> Bool {
  (wanted.room_only_on is none or @room_only_on == wanted.room_only_on)
    and wanted.passages.all(passage => @passages.any(found => found.is_same_as(passage)))
}

// One more scan can move a passage as well as bring it about, so every count is tried in turn.
fn fewest_scans(scans: [Scan], wanted: Blockages, side: Side, is_patched: Bool) -> Int? {
  for count in 1..=scans.size {
    if replay(scans.last_items(count), side, is_patched).include(wanted) { return count }
  }

  none
}

// Runs the scans alone, from unknown maps, and returns what the last of them shows.
fn replay(scans: [Scan], side: Side, is_patched: Bool) -> Blockages {
  var trial = Trial.new(View { center: scans[0].robot, side }, is_patched)
  for scan in scans[..scans.size - 1] { trial.advance(scan) }
  Blockages.on(trial.feed(scans[scans.size - 1]))
}
