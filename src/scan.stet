// One sweep of the sensor.
import ./geometry { Cell }

// A ray that isn't a hit ran out of range without meeting anything.
pub data Ray { end: Cell, is_hit: Bool }

pub data Scan { robot: Cell, rays: List<Ray> }

// The cells that the sensor hit, once for each ray that did.
pub fn Scan.hit_cells(self) -> List<Cell> { @rays.filter(ray => ray.is_hit).map(ray => ray.end) }

// The cells that a scan's rays ended on, and those that they passed through. A cell is listed once
// for each ray, and may be in both lists.
pub data Trace { hits: List<Cell>, passes: List<Cell> }
