// Runs the old module and the new grid side by side.
import ./geometry { View }
import ./grid { Grid }
import ./legacy { Legacy, OldGrid }
import ./maps { Maps }
import ./scan { Scan }

pub type Trial { old_grid: OldGrid, grid: Grid, is_patched: Bool }

pub fn Trial.new(view: View, is_patched: Bool) -> Trial {
  Trial { old_grid: OldGrid.new(view), grid: Grid.new(view), is_patched }
}

// Fading comes before the scan's evidence, so that what's just been seen is at full strength.
pub fn Trial.feed(edit self, scan: Scan) -> Maps {
  @old_grid.scroll_to(scan.robot)
  @old_grid.fade()
  if @is_patched { @old_grid.add_scan_patched(scan) } else { @old_grid.add_scan(scan) }

  @grid.scroll_to(scan.robot)
  @grid.fade()
  @grid.record(Legacy.trace(scan))

  Maps { old_map: @old_grid.snapshot(), new_map: @grid.snapshot() }
}
