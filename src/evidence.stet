// How sure a map is that a cell is occupied. Above 0 it's an obstacle, and below 0 it's free.

pub const limit = 60
pub type Evidence = i8 where -limit <= it <= limit
pub const unknown: Evidence = 0
pub const fully_free: Evidence = -limit

// The lab's tuning, which the old module has too.
const hit_gain = 20
const pass_loss = 8

pub fn is_obstacle(evidence: Evidence) -> Bool { evidence > 0 }

// A ray ended here. However long the cell had been free, something is in it now.
pub fn after_hit(evidence: Evidence) -> Evidence { min(max(evidence, 0) + hit_gain, limit) }

// A ray passed through here.
pub fn after_pass(evidence: Evidence) -> Evidence { max(evidence - pass_loss, -limit) }

pub fn after_fade(evidence: Evidence) -> Evidence { evidence - evidence.sign() }

test after_hit {
  -60 => 20
  0   => 20
  25  => 45
  41  => 60
}

test after_pass {
  60  => 52
  0   => -8
  -53 => -60
}

test after_fade {
  60 => 59
  1  => 0
  0  => 0
  -1 => 0
}
