// Decides what to say about each scan of a drive, and about the whole of it.
import ./blockages { Blockages }
import ./drawing
import ./geometry { Cell }
import ./maps { Maps, Version }
import ./passages { Passage, may_be_flagged, must_be_flagged }
import ./repeats { RepeatFilter }
import ./stranding { strands_robot }

// 2 is for a mistake in the command line or in a recording.
pub table Verdict | exit_code: u8 {
  agree           | 0
  differ          | 1
  block_a_route   | 3
}

pub type Report {
  scans: Int = 0,
  differing_scans: Int = 0,
  most_differences: Int = 0,
  blocking_scans: Int = 0,  // These had a passage, or stranded the robot, or both.
  stranding_scans: Int = 0,
  passages_drawn: Int = 0,
  repeats: RepeatFilter,
}
  claim 0 <= @stranding_scans <= @blocking_scans <= @differing_scans <= @scans

pub fn Report.new() -> Report {
  claim result.verdict() == :agree

  Report { repeats: RepeatFilter.new() }
}

// Takes the maps after the next scan, and returns the paragraphs to print about them.
pub fn Report.add(edit self, maps: Maps) -> List<Text> {
  spec before = (old self).verdict()

  // The verdict is that the maps agree for just as long as they've always been the same.
  claim (@verdict() == :agree) == (before == :agree and maps.old_map == maps.new_map)

  // A blocked route or a stranded robot always sets the verdict, for good, and nothing else does.
  claim if before == :block_a_route or must_be_flagged(maps) or strands_robot(maps) {
    @verdict() == :block_a_route
  }

  claim if @verdict() == :block_a_route {
    before == :block_a_route or may_be_flagged(maps) or strands_robot(maps)
  }

  differences = maps.differences()

  // Maps that agree block nothing, and searching them takes a while if they're large.
  found = if differences.is_empty() { Blockages {} } else { Blockages.on(maps) }
  fresh = @repeats.pick_new(found, maps.view())
  is_first_difference = @verdict() == :agree and not differences.is_empty()

  @scans += 1
  if not differences.is_empty() { @differing_scans += 1 }
  @most_differences = max(@most_differences, differences.size)
  if found.block_a_route() { @blocking_scans += 1 }
  if found.room_only_on is not none { @stranding_scans += 1 }
  @passages_drawn += fresh.passages.size

  var paragraphs = List<Text>()
  if is_first_difference {
    paragraphs += about_first_difference(@scans, maps, differences)
  }

  if fresh.room_only_on is some(open_on) { paragraphs += about_stranding(@scans, maps, open_on) }
  paragraphs + about_passages(@scans, maps, fresh.passages)
}

fn about_first_difference(scan_number: Int, maps: Maps, differences: [Cell]) -> List<Text> {
  [
    "Scan {scan_number}: the maps first differ, in {cell_count(differences.size)}. The robot is at {maps.view().center}.",
    drawing.whole_maps(maps),
    drawing.legend,
    drawing.evidence_table(maps, differences),
  ]
}

fn about_stranding(scan_number: Int, maps: Maps, open_on: Version) -> List<Text> {
  [
    "Scan {scan_number}: only the {open_on.word} map has room for the robot where it stands, at {maps.view().center}.",
    drawing.robot_close_up(maps, open_on),
  ]
}

fn about_passages(scan_number: Int, maps: Maps, to_draw: [Passage]) -> List<Text> {
  claim before describe(passage, way_round) { passage.has_way_round(way_round, maps) }

  ways_round = passages.ways_round(to_draw, maps)
  var paragraphs = List<Text>()
  for at, passage in to_draw {
    paragraphs.push("Scan {scan_number}: {describe(passage, ways_round[at])}")
    paragraphs.push(drawing.close_up(maps, passage))
  }

  paragraphs
}

fn describe(passage: Passage, way_round: Int?) -> Text {
  steps = passage.route.size - 1
  ends = "from {passage.route[0]} to {passage.route[steps]}"
  otherwise = match way_round {
    some(detour) => "the way round takes {detour}"
    none => "there's no way round"
  }

  """
    only the {passage.open_on.word} map leaves a passage open, {ends}.
    It takes {steps} steps. On the {passage.open_on.other_word} map, {otherwise}.
    """
}

pub fn Report.verdict(self) -> Verdict {
  if @blocking_scans > 0 { :block_a_route } else if @differing_scans > 0 { :differ } else { :agree }
}

pub fn Report.summary(self) -> Text {
  scans = @scans.with_noun("scan", "scans")
  differed = "The maps differed after {@differing_scans.with_commas()} of {scans}, in up to {cell_count(@most_differences)}."
  match @verdict() {
    :agree => "The maps agreed in every cell, for {scans}."
    :differ => "{differed}\nNo difference would block a route."
    :block_a_route => {
      blocked = @blocking_scans.with_noun("scan", "scans")
      drawn = @passages_drawn.with_noun("passage is", "passages are")
      var text =
        "{differed}\nA difference would block a route after {blocked}. {drawn} drawn above."
      if @stranding_scans > 0 {
        stranded = @stranding_scans.with_noun("scan", "scans")
        text.add("\nOnly one map had room for the robot after {stranded}.")
      }

      text
    }
  }
}

fn cell_count(count: Int) -> Text { count.with_noun("cell", "cells") }
