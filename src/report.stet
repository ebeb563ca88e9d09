// Decides what to say about each scan of a drive, and about the whole of it.
import ./blockages { Blockages }
import ./drawing
import ./geometry { Cell }
import ./maps { Maps, Version }
import ./passages { Passage, may_be_flagged, must_be_flagged }
import ./repeats { RepeatFilter }
import ./stranding { strands_robot }
import ./tally { Tally, Verdict, cell_count }

pub type Report { tally: Tally, repeats: RepeatFilter }

pub fn Report.new() -> Report {
  claim result.verdict() == :agree

  Report { tally: Tally.new(), repeats: RepeatFilter.new() }
}

// Takes the maps after the next scan, and returns the paragraphs to print about them.
pub fn Report.add(edit self, maps: Maps) -> List<Text> {
  spec before = (old self).verdict()

  // The verdict is that the maps agree for just as long as they've always been the same.
  claim (@verdict() == :agree) == (before == :agree and maps.old_map == maps.new_map)

  // A blocked route or a stranded robot always sets the verdict, for good, and nothing else does.
  claim if before == :block_a_route or must_be_flagged(maps) or strands_robot(maps) {
    @verdict() == :block_a_route
  }

  claim if @verdict() == :block_a_route {
    before == :block_a_route or may_be_flagged(maps) or strands_robot(maps)
  }

  differences = maps.differences()

  // Maps that agree block nothing, and searching them takes a while if they're large.
  found = if differences.is_empty() { Blockages {} } else { Blockages.on(maps) }
  fresh = @repeats.pick_new(found, maps.view())
  is_first_difference = @verdict() == :agree and not differences.is_empty()
  @tally.add(differences.size, found, passages_drawn: fresh.passages.size)

  number = @tally.scans
  var paragraphs = List<Text>()
  if is_first_difference {
    paragraphs += about_first_difference(number, maps, differences)
  }

  if fresh.room_only_on is some(open_on) { paragraphs += about_stranding(number, maps, open_on) }
  paragraphs + about_passages(number, maps, fresh.passages)
}

fn about_first_difference(scan_number: Int, maps: Maps, differences: [Cell]) -> List<Text> {
  [
    "Scan {scan_number}: the maps first differ, in {cell_count(differences.size)}. The robot is at {maps.view().center}.",
    drawing.whole_maps(maps),
    drawing.legend,
    drawing.evidence_table(maps, differences),
  ]
}

fn about_stranding(scan_number: Int, maps: Maps, open_on: Version) -> List<Text> {
  [
    "Scan {scan_number}: only the {open_on.word} map has room for the robot where it stands, at {maps.view().center}.",
    drawing.robot_close_up(maps, open_on),
  ]
}

fn about_passages(scan_number: Int, maps: Maps, to_draw: [Passage]) -> List<Text> {
  claim before describe(passage, way_round) { passage.has_way_round(way_round, maps) }

  ways_round = passages.ways_round(to_draw, maps)
  var paragraphs = List<Text>()
  for at, passage in to_draw {
    paragraphs.push("Scan {scan_number}: {describe(passage, ways_round[at])}")
    paragraphs.push(drawing.close_up(maps, passage))
  }

  paragraphs
}

fn describe(passage: Passage, way_round: Int?) -> Text {
  steps = passage.route.size - 1
  ends = "from {passage.route[0]} to {passage.route[steps]}"
  otherwise = match way_round {
    some(detour) => "the way round takes {detour}"
    none => "there's no way round"
  }

  """
    only the {passage.open_on.word} map leaves a passage open, {ends}.
    It takes {steps} steps. On the {passage.open_on.other().word} map, {otherwise}.
    """
}

pub fn Report.verdict(self) -> Verdict { @tally.verdict() }

pub fn Report.summary(self) -> Text { @tally.summary() }
