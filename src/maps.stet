// The old map and the new one, after the same scan.
import ./geometry { View }
import ./snapshot { Snapshot }

pub data Maps { old_map: Snapshot, new_map: Snapshot } where old_map.view == new_map.view

pub fn Maps.view(self) -> View { @new_map.view }

pub fn Maps.count_differences(self) -> Int {
  claim result
    == range_list(0, @new_map.cells.size).count(at => @old_map.cells[at] != @new_map.cells[at])

  // The maps are said to agree exactly when they're the same.
  claim (result == 0) == (@old_map == @new_map)

  var count = 0
  for at, evidence in @new_map.cells {
    if @old_map.cells[at] != evidence { count += 1 }
  }

  count
}
