// Runs the old module and the new grid side by side.
import ./floor_plan { footprint }
import ./geometry { Cell, View }
import ./grid { Grid, faded, with_hits, with_passes }
import ./legacy { Legacy, OldGrid }
import ./maps { Maps }
import ./routes { covers, has_room }
import ./scan { Scan }

// How each scan is applied to the maps.
pub data Settings { is_patched: Bool = false, clears_footprint: Bool = false }

pub type Trial { old_grid: OldGrid, grid: Grid, settings: Settings }

pub fn Trial.new(view: View, settings: Settings) -> Trial {
  claim result.grid.view == view and result.settings == settings
  claim every cell: Cell {
    if view.has(cell) { result.grid.at(cell) == 0 }
  }

  Trial { old_grid: OldGrid.new(view), grid: Grid.new(view), settings }
}

// Runs a scan, and returns the maps after it.
pub fn Trial.feed(edit self, scan: Scan) -> Maps {
  // The new map follows the robot, and it's what the next scan starts from.
  claim result.new_map.view == View { center: scan.robot, side: old @grid.view.side }
  claim @grid.view == result.new_map.view and @settings == old @settings
  claim every cell: Cell { @grid.at(cell) == result.new_map.at(cell) }

  // A cell starts from the evidence that it had, or from unknown if it has just scrolled into view.
  // It fades once. Then it gets all of its hits, and only if it has none, the rays that passed.
  // If the footprint is cleared, a cell under the robot that has no hits ends up fully free.
  claim any Legacy.trace(traced, view) returned trace {
    traced == scan and view == result.new_map.view and every cell: Cell {
      if result.new_map.at(cell) is some(after) {
        start = faded((old @grid).at(cell) else 0)
        hits = scan.hit_cells().count_of(cell)
        after
          == if hits > 0 {
            with_hits(start, hits)
          } else if @settings.clears_footprint and covers(scan.robot, cell) {
            -60
          } else {
            with_passes(start, trace.passes.count_of(cell))
          }
      }
    }
  }

  // Whatever the sensor has just hit is an obstacle, if it's on the map.
  claim every ray in scan.rays {
    if ray.is_hit and result.new_map.view.has(ray.end) {
      result.new_map.at(ray.end) is some(after) and after > 0
    }
  }

  // If the footprint is cleared, no leftover of an earlier scan takes up the robot's room.
  claim if @settings.clears_footprint and not has_room(result.new_map, scan.robot) {
    any cell in scan.hit_cells() { covers(scan.robot, cell) }
  }

  // The old module gets the same scan, in the same steps, and its own map is the one compared.
  claim OldGrid.scroll_to.calls.size == 1 and OldGrid.fade.calls.size == 1
  claim OldGrid.add_scan.calls.size == if @settings.is_patched { 0 } else { 1 }
  claim OldGrid.add_scan_patched.calls.size == if @settings.is_patched { 1 } else { 0 }
  claim before OldGrid.scroll_to(_, center) { center == scan.robot }
  claim before OldGrid.fade(_) { OldGrid.scroll_to called }
  claim before OldGrid.add_scan(_, given) { given == scan and OldGrid.fade called }
  claim before OldGrid.add_scan_patched(_, given) { given == scan and OldGrid.fade called }
  claim before OldGrid.snapshot(_) { OldGrid.add_scan called or OldGrid.add_scan_patched called }
  claim any OldGrid.snapshot(_) returned map { map == result.old_map }

  // The same cells are cleared on the old map, after the rays and before it's compared.
  claim OldGrid.clear.calls.size == if @settings.clears_footprint { 1 } else { 0 }
  claim before OldGrid.clear(_, cells) {
    (OldGrid.add_scan called or OldGrid.add_scan_patched called)
      and OldGrid.snapshot never called
      and every cell: Cell {
        cells.has(cell) == (covers(scan.robot, cell) and not scan.hit_cells().has(cell))
      }
  }

  @advance(scan)
  Maps { old_map: @old_grid.snapshot(), new_map: @grid.snapshot() }
}

// Runs a scan without copying the maps, which takes a while on large ones. Fading comes
// before the scan's evidence, so that what's just been seen is at full strength.
pub fn Trial.advance(edit self, scan: Scan) {
  @old_grid.scroll_to(scan.robot)
  @old_grid.fade()
  if @settings.is_patched { @old_grid.add_scan_patched(scan) } else { @old_grid.add_scan(scan) }

  @grid.scroll_to(scan.robot)
  @grid.fade()
  @grid.record(Legacy.trace(scan, @grid.view))

  if @settings.clears_footprint {
    cells = cells_to_clear(scan)
    @old_grid.clear(cells)
    @grid.clear(cells)
  }
}

// Whatever the sensor has just hit has to stay an obstacle, even under the robot. The old map is
// spared the same cells, or clearing would itself make the maps differ.
fn cells_to_clear(scan: Scan) -> List<Cell> {
  hits = scan.hit_cells()
  footprint(scan.robot).filter(cell => not hits.has(cell))
}
