// One sweep of the sensor.
import ./geometry { Cell }

// The cells that a scan's rays ended on, and those that they passed through. A cell is listed once
// for each ray, and may be in both lists.
pub data Trace { hits: List<Cell>, passes: List<Cell> }
