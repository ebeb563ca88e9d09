// How sure a map is that a cell is occupied. Above 0 it's an obstacle, and below 0 it's free.

pub const limit = 60
pub type Evidence = i8 where -limit <= it <= limit
pub const unknown: Evidence = 0
