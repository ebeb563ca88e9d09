// What a scan shows: the differences between its maps that would block a route.
import ./maps { Maps, Version }
import ./passages { Passage, are_the_same }
import ./stranding { only_map_with_room }

pub data Blockages {
  room_only_on: Version? = none,  // If the robot is stranded, this is the map that has room for it.
  passages: List<Passage> = [],
}

pub fn Blockages.on(maps: Maps) -> Blockages {
  claim result.room_only_on == only_map_with_room(maps) and result.passages == passages.find(maps)

  Blockages { room_only_on: only_map_with_room(maps), passages: passages.find(maps) }
}

pub fn Blockages.block_a_route(self) -> Bool {
  @room_only_on is not none or not @passages.is_empty()
}

// If the robot was stranded, it is on the same map, and each passage is there again. There may be
// more besides.
pub spec fn shows(found: Blockages, wanted: Blockages) -> Bool {
  (if wanted.room_only_on is some(version) { found.room_only_on == version })
    and every passage in wanted.passages {
      any again in found.passages { are_the_same(again, passage) }
    }
}

pub fn Blockages.include(self, wanted: Blockages) -> Bool {
  claim result == shows(self, wanted)

  (wanted.room_only_on is none or @room_only_on == wanted.room_only_on)
    and wanted.passages.all(passage => @passages.any(found => found.is_same_as(passage)))
}
