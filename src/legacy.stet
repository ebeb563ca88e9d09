// The lab's older C module, in legacy/. legacy.c answers the port.
import ./geometry { Cell, View }
import ./scan { Scan, Trace }
import ./snapshot { Snapshot }

pub foreign type OldGrid

pub port Legacy {
  // Ray tracing is the part of the old module that's kept. Passes that are out of view are left
  // out, since a scan's long rays can have 20 million.
  trace(scan: Scan, view: View) readonly -> Trace
    guarded claim result.hits == scan.hit_cells()

  // These are the parts that Grid replaces. They only run to be compared with it.
  OldGrid.new(view: View) -> OldGrid
  OldGrid.scroll_to(edit self, center: Cell)
  OldGrid.fade(edit self)
  OldGrid.add_scan(edit self, scan: Scan)
  OldGrid.add_scan_patched(edit self, scan: Scan)  // No ray lowers a cell that the scan hits.
  OldGrid.clear(edit self, cells: List<Cell>)
  OldGrid.snapshot(self) readonly -> Snapshot
}
