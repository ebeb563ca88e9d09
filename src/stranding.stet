// A scan strands the robot if exactly one map has room for it where it stands, which is at the
// center of both.
import ./floor_plan { fits_on }
import ./maps { Maps, Version }
import ./routes { has_room }

pub spec fn strands_robot(maps: Maps) -> Bool {
  has_room(maps.old_map, maps.view().center) != has_room(maps.new_map, maps.view().center)
}

// Returns none if both maps have room for the robot, or neither does.
pub fn only_map_with_room(maps: Maps) -> Version? {
  claim (result is not none) == strands_robot(maps)
  claim if result == :old_map { has_room(maps.old_map, maps.view().center) }
  claim if result == :new_map { has_room(maps.new_map, maps.view().center) }

  robot = maps.view().center
  match (fits_on(maps.old_map, robot), fits_on(maps.new_map, robot)) {
    (true, false) => :old_map
    (false, true) => :new_map
    else => none
  }
}
