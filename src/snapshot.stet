// A map at one moment, in the form that both modules give for comparing and drawing.
import ./evidence { Evidence }
import ./geometry { Cell, View }

// The cells go row by row, from the top left.
pub data Snapshot { view: View, cells: List<Evidence> } where cells.size == view.side * view.side

// Returns none for a cell that's out of view.
pub fn Snapshot.at(self, cell: Cell) -> Evidence? {
  if @view.has(cell) { @cells[@view.index_of(cell)] } else { none }
}
