import ./sketches { sketch }

test "an obstacle on one map strands the robot only if it's under it" {
  (mark, room_on) = each(("N", Version.old_map), ("n", Version.old_map), ("O", Version.new_map))
  (x, y) = (each(0..5), each(0..5))
  rows = List.filled_by(5, row => {
    "{".".repeat(x)}{if row == y { mark } else { "." }}{".".repeat(4 - x)}"
  })

  is_under = 1 <= x <= 3 and 1 <= y <= 3
  expect only_map_with_room(sketch(rows.join("\n"))) == if is_under { room_on } else { none }
}

test "the robot isn't stranded if neither map has room for it" {
  expect only_map_with_room(sketch(each("+..\n...\n...", "N..\n...\n..O", "N..\n.#.\n..."))) is none
}

test "cells that are unknown, or off the map, leave room for the robot" {
  expect only_map_with_room(sketch(each("N", "N?\n??"))) == :old_map
}
