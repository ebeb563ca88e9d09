// The old map and the new one, after the same scan.
import ./geometry { Cell, View }
import ./snapshot { Snapshot }

pub data Maps { old_map: Snapshot, new_map: Snapshot } where old_map.view == new_map.view

pub table Version | word: Str | other_word: Str {
  old_map         | "old"     | "new"
  new_map         | "new"     | "old"
}

pub fn Maps.view(self) -> View { @new_map.view }

// Returns the cells whose evidence differs, row by row.
pub fn Maps.differences(self) -> List<Cell> {
  claim every cell: Cell { result.has(cell) == (@old_map.at(cell) != @new_map.at(cell)) }

  // The maps are said to agree exactly when they're the same.
  claim result.is_empty() == (@old_map == @new_map)

  var cells = List<Cell>()
  for index, evidence in @new_map.cells {
    invariant cells.is_empty() == (@old_map.cells[..index] == @new_map.cells[..index])
    invariant every cell: Cell {
      cells.has(cell) == (@old_map.at(cell) != @new_map.at(cell) and @view().index_of(cell) < index)
    }

    if @old_map.cells[index] != evidence { cells.push(@view().cell_at(index)) }
  }

  cells
}
