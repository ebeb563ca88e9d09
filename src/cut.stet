// Cuts a drive down to the fewest final scans that show what its last scan shows.
import ./blockages { Blockages, shows }
import ./geometry { Side, View }
import ./maps { Maps }
import ./passages
import ./scan { Scan }
import ./stranding { strands_robot }
import ./trial { Settings, Trial }

const max_scans = 100

pub type Cut = found(first_number: Int, scans: List<Scan>) | nothing_blocked | not_enough

// The line that follows the summary.
pub fn Cut.describe(self) -> Text {
  match self {
    :found(first_number, scans) =>
      "The cut has {scans.size.with_noun("scan", "scans")}, from scan {first_number.with_commas()}."
    :nothing_blocked => "Nothing was saved: the last scan blocks no route."
    :not_enough => "Nothing was saved: the last {max_scans} scans aren't enough."
  }
}

// As much of a drive's end as a cut can need, with the maps after its last scan.
pub type Ending { last_number: Int = 0, scans: List<Scan> = [], maps: Maps? = none }
  claim @scans.size == min(@last_number, 100)

pub fn Ending.new() -> Ending { Ending {} }

pub fn Ending.add(edit self, scan: Scan, maps: Maps) {
  claim @scans == (old @scans).last_items(99) + [scan]
  claim @last_number == old @last_number + 1 and @maps == maps

  if @scans.size == max_scans { @scans.remove(0) }
  @scans.push(scan)
  @last_number += 1
  @maps = maps
}

pub fn Ending.cut(self, settings: Settings) -> Cut {
  // Each try is judged against the drive's last scan, with its size and settings.
  claim before fewest_scans(scans, wanted, side, used) {
    @maps is some(maps)
      and wanted == Blockages.on(maps)
      and side == maps.view().side
      and scans == @scans
      and used == settings
  }

  // There's nothing to cut exactly when the last scan blocks no route.
  claim if @maps is some(maps) {
    (result is :nothing_blocked) == (not strands_robot(maps) and passages.find(maps).is_empty())
  }

  // Otherwise the cut is the fewest final scans, whole and in order.
  claim match result {
    :found(first_number, scans) => last fewest_scans returned count
      and count == scans.size
      and scans == @scans.last_items(scans.size)
      and first_number + scans.size - 1 == @last_number
    :not_enough => last fewest_scans returned none
    :nothing_blocked => true
  }

  maps = @maps else panic("a drive has at least one scan")
  wanted = Blockages.on(maps)
  if not wanted.block_a_route() { return :nothing_blocked }

  count = fewest_scans(@scans, wanted, maps.view().side, settings) else return :not_enough
  :found(@last_number - count + 1, copy @scans.last_items(count))
}

// One more scan can move a passage as well as bring it about, so every count is tried in turn.
fn fewest_scans(scans: [Scan], wanted: Blockages, side: Side, settings: Settings) -> Int? {
  // It replays the last scan, then the last two, and so on.
  claim before replay(tried, tried_side, used) {
    tried.size == replay.calls.size + 1
      and tried == scans.last_items(tried.size)
      and tried_side == side
      and used == settings
  }

  // The count that it gives shows what's wanted, and no smaller one does. If it gives none, none
  // does.
  claim replay.calls.size == (result else scans.size)
  claim every replay(tried, _, _) returned found { shows(found, wanted) == (result == tried.size) }
  claim if result is some(count) {
    1 <= count <= scans.size and last replay returned found and shows(found, wanted)
  }

  for count in 1..=scans.size {
    invariant every replay(tried, _, _) returned found {
      tried.size < count and not shows(found, wanted)
    }

    if replay(scans.last_items(count), side, settings).include(wanted) { return count }
  }

  none
}

// Runs the scans alone, from unknown maps, and returns what the last of them shows.
fn replay(scans: [Scan], side: Side, settings: Settings) -> Blockages {
  claim Trial.new.calls.size == 1 and Trial.feed.calls.size == 1
  claim before Trial.new(view, used) { view.side == side and used == settings }
  claim Trial.advance.calls.size == scans.size
  claim before Trial.advance(_, scan) { scans.get(Trial.advance.calls.size) == scan }
  claim before Trial.feed(_, _) { Trial.advance.calls.size == scans.size - 1 }
  claim last Trial.feed returned maps and result == Blockages.on(maps)

  var trial = Trial.new(View { center: scans[0].robot, side }, settings)
  for scan in scans[..scans.size - 1] { trial.advance(scan) }
  Blockages.on(trial.feed(scans[scans.size - 1]))
}
