// The old map and the new one, after the same scan.
import ./geometry { Cell, View }
import ./snapshot { Snapshot }

pub data Maps { old_map: Snapshot, new_map: Snapshot } where old_map.view == new_map.view

pub table Version | word: Str {
  old_map         | "old"
  new_map         | "new"
}

pub fn Version.other(self) -> Version {
  if self == :old_map { :new_map } else { :old_map }
}

// Claims about the whole search name each map instead of calling this, so that a mix-up is caught.
pub fn Maps.get(self, version: Version) -> read Snapshot {
  match version {
    :old_map => @old_map
    :new_map => @new_map
  }
}

pub fn Maps.view(self) -> View { @new_map.view }

// Returns the cells whose evidence differs, row by row.
pub fn Maps.differences(self) -> List<Cell> {
  claim every cell: Cell { result.has(cell) == (@old_map.at(cell) != @new_map.at(cell)) }

  // The maps are said to agree exactly when they're the same.
  claim result.is_empty() == (@old_map == @new_map)

  var cells = List<Cell>()
  for index, evidence in @new_map.cells {
    invariant cells.is_empty() == (@old_map.cells[..index] == @new_map.cells[..index])
    invariant every cell: Cell {
      cells.has(cell) == (@old_map.at(cell) != @new_map.at(cell) and @view().index_of(cell) < index)
    }

    if @old_map.cells[index] != evidence { cells.push(@view().cell_at(index)) }
  }

  cells
}
