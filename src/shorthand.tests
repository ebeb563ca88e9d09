// Short ways for tests to write cells and rays.
import random
import ./geometry { Cell }
import ./scan { Ray }

pub fn cell(x: Int, y: Int) -> Cell { Cell { x, y } }
pub fn hit(x: Int, y: Int) -> Ray { Ray { end: cell(x, y), is_hit: true } }
pub fn miss(x: Int, y: Int) -> Ray { Ray { end: cell(x, y), is_hit: false } }

// A random cell within some distance of another, each way.
pub fn cell_near(center: Cell, reach: Int, edit rng: random.Rng) -> Cell {
  cell(center.x - reach + rng.below(2 * reach + 1), center.y - reach + rng.below(2 * reach + 1))
}
