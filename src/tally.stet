// Counts what a drive's scans have shown, for its verdict and its summary.
import ./blockages { Blockages }

pub type Verdict = agree | differ | block_a_route

pub type Tally {
  pub readonly scans: Int = 0,
  differing_scans: Int = 0,
  most_differences: Int = 0,
  blocking_scans: Int = 0,  // These had a passage, or stranded the robot, or both.
  stranding_scans: Int = 0,
  passages_drawn: Int = 0,
}
  claim 0 <= @stranding_scans <= @blocking_scans <= @differing_scans <= @scans

pub fn Tally.new() -> Tally { Tally {} }

// Counts one more scan, after which this many cells differed.
pub fn Tally.add(edit self, differences: Size, found: Blockages, passages_drawn: Size) {
  proved require differences > 0 or not found.block_a_route()

  @scans += 1
  if differences > 0 { @differing_scans += 1 }
  @most_differences = max(@most_differences, differences)
  if found.block_a_route() { @blocking_scans += 1 }
  if found.room_only_on is not none { @stranding_scans += 1 }
  @passages_drawn += passages_drawn
}

pub fn Tally.verdict(self) -> Verdict {
  if @blocking_scans > 0 { :block_a_route } else if @differing_scans > 0 { :differ } else { :agree }
}

pub fn Tally.summary(self) -> Text {
  scans = @scans.with_noun("scan", "scans")
  differed = "The maps differed after {@differing_scans.with_commas()} of {scans}, in up to {cell_count(@most_differences)}."
  match @verdict() {
    :agree => "The maps agreed in every cell, for {scans}."
    :differ => "{differed}\nNo difference would block a route."
    :block_a_route => {
      blocked = @blocking_scans.with_noun("scan", "scans")
      drawn = @passages_drawn.with_noun("passage is", "passages are")
      var text =
        "{differed}\nA difference would block a route after {blocked}. {drawn} drawn above."
      if @stranding_scans > 0 {
        stranded = @stranding_scans.with_noun("scan", "scans")
        text.add("\nOnly one map had room for the robot after {stranded}.")
      }

      text
    }
  }
}

pub fn cell_count(count: Int) -> Text { count.with_noun("cell", "cells") }
