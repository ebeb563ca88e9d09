// Decides what to say about each scan of a drive, and about the whole of it.
import ./drawing
import ./maps { Maps }

pub table Verdict | exit_code: u8 {
  agree           | 0
  differ          | 1
}

pub type Report { scans: Int = 0, differing_scans: Int = 0, most_differences: Int = 0 }

pub fn Report.new() -> Report { Report {} }

// Takes the maps after the next scan, and returns the paragraphs to print about them.
pub fn Report.add(edit self, maps: Maps) -> List<Text> {
  @scans += 1
  differences = maps.differences()
  if differences.is_empty() { return [] }

  var paragraphs = List<Text>()
  if @differing_scans == 0 {
    paragraphs.push("Scan {@scans}: the maps first differ, in {cells(differences.size)}.")
    paragraphs.push(drawing.whole_maps(maps))
    paragraphs.push(drawing.evidence_table(maps, differences))
  }

  @differing_scans += 1
  @most_differences = max(@most_differences, differences.size)
  paragraphs
}

pub fn Report.verdict(self) -> Verdict {
  if @differing_scans == 0 { :agree } else { :differ }
}

pub fn Report.summary(self) -> Text {
  if @verdict() == :agree { return "The maps agreed in every cell, for {scans(@scans)}." }

  "The maps differed after {@differing_scans.with_commas()} of {scans(@scans)}, in up to {cells(@most_differences)}."
}

fn cells(count: Int) -> Text { count.with_noun("cell", "cells") }
fn scans(count: Int) -> Text { count.with_noun("scan", "scans") }
