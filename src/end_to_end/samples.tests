// Recordings and reports that several files of tests use.
import ./command { legend }

// The old module loses a hit beside the robot, which strands it.
pub const stranding_scan = "scan 0 0\nhit 1 0\nmiss 2 0\nmiss 2 0\nmiss 2 0\n"

// What `--seed 49 --scans 28 --size 7` prints.
pub const seed_49_report = """
  Scan 9: the maps first differ, in 1 cell. The robot is at (0, 5).

  old        new
  +-------+  +-------+
  |.......|  |.......|
  |.......|  |.......|
  |.......|  |.......|
  |...@...|  |...@...|
  |.......|  |.......|
  |.......|  |.......|
  |X.....#|  |X.....#|
  +-------+  +-------+

  {legend}

          cell   old   new
       (-3, 8)    20    60

  Scan 28: only the old map has room for the robot where it stands, at (0, 12).

  old: open         new: blocked
  +--------------+  +--------------+
  |. . . . . . . |  |. . . . . . . |
  |. . . . . . . |  |. . . . . . . |
  |. . . . . . . |  |. . . . . . . |
  |. . . @ . . . |  |. . . @ . . . |
  |. o o . . . . |  |. X X . . . . |
  |. # # . . . . |  |. # # . . . . |
  |  . . . . . . |  |  . . . . . . |
  +--------------+  +--------------+

  The maps differed after 20 of 28 scans, in up to 4 cells.
  A difference would block a route after 1 scan. 0 passages are drawn above.
  Only one map had room for the robot after 1 scan.

  """
