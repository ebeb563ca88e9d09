# Notes

## Open questions
- **Do the spec's three rules bind the old C module too?** I took them as rules for the new grid,
  since two modules that both kept them would leave no differences to draw. The old module keeps
  rules 1 and 3. It breaks rule 2 in the way that such code often does: it writes each ray as it
  traces it, so a later ray wears away an earlier one's hit. `--patched` mends that, and the two
  maps then have to agree everywhere.
- **What is a passage?** The spec doesn't say. Here it's a gap that the robot fits through on one
  map, where the other map has no way round, or one that's over 12 steps longer. I chose the 12 so
  that stepping round a person isn't flagged, and a 3 by 3 robot. Unknown cells don't block it.
- **Should small detours add up?** Each gap is judged by itself. So a route past three people, each
  of whom costs 6 steps on one map, isn't flagged, though it's 18 steps longer in all. A route
  that's cut off is always flagged, however many gaps it crosses. It happens on drives:
  `--seed 23 --scans 17` says that no difference would block a route, though the way from (-6, -5)
  to (-6, -10) takes 23 steps on the old map and 39 on the new.
- **Should it be flagged when only one map has room for the robot where it stands?** A passage needs
  room on both maps at both ends, so this isn't flagged, and nor is a dead end that one map
  fills in. With `--seed 49 --scans 28`, the new map has an obstacle under the robot, so no route
  could start there, and the command says that no difference would block a route.
- **May a way round leave the map?** Here it may not, though unknown cells on the map don't block
  it. So an obstacle near the edge can be flagged where the robot could just step round it, and
  that's the only reason that `--seed 5 --scans 11` exits with 3. At the default size, about one in
  seven of the passages that are drawn wouldn't be blocked if the robot could leave the map.

## Rules that must always hold
1. Cells that scroll into view always start as unknown.
2. Within one scan, a cell that's been hit is never cleared by another ray.
3. Scrolling alone leaves the evidence in every retained cell exactly as it was.
4. Whatever the sensor has just hit is an obstacle on the new map.
5. I'm never told that the maps agree when a cell differs, or that a cell differs when it doesn't.
6. If I could drive between two places on one map but not on the other, and both maps have room for
   the robot at those places, a passage is flagged. Every passage that's flagged is real.

## Other rules
- Each scan scrolls the map to the robot, then fades it, and then adds the rays.
- Every ray counts, so a cell that three rays hit gains three times as much.
- Evidence that fades or is cleared to exactly 0 is unknown, like a cell that was never seen.
- The part of a ray that's off the map is dropped.
- On a map with an even size, the extra column and row are at the left and the top.
- A route moves up, down, left or right, and keeps the robot's center on the map.
- A passage is flagged wherever it is on the map, even if the robot can't get to it.
- A passage is a repeat, and isn't drawn, if one that was drawn for the same map has an overlapping
  gap, and the robot covers some of the same ground on both routes. That lasts until the place has
  scrolled out of view. The summary and the exit code still count the scan.
- The C module takes a size of up to 4,096 cells, so the command does too.
