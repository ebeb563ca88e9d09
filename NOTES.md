# Notes

## Open questions
None.

## Rules that must always hold
The first three are the spec's, and bind the new grid only. The old module keeps its flaw, which
breaks rule 2, unless it's patched.

1. Cells that scroll into view always start as unknown.
2. Within one scan, a cell that's been hit is never cleared by another ray.
3. Scrolling alone leaves the evidence in every retained cell exactly as it was.
4. Whatever the sensor has just hit is an obstacle on the new map.
5. I'm never told that the maps agree when a cell differs, or that a cell differs when it doesn't.
6. If I could drive between two places on one map but not on the other, and both maps have room for
   the robot at those places, a passage is flagged. Every passage that's flagged is real.
7. If only one map has room for the robot where it stands, after any scan, I'm never told that no
   difference would block a route.
8. The command only exits with 3 if one map really blocked a route of the other's, or only one had
   room for the robot.
9. Replaying a saved drive, with the same `--size`, `--patched` and `--clear-footprint`, prints the
   same report and exits the same way.
10. A saved cut shows what the drive's last scan showed, and no fewer final scans do.
11. A recording with an error in the part that's run never gets a verdict, and never changes a file.
12. Clearing the footprint changes no cell but those under the robot, and only happens with
    `--clear-footprint`.
13. With `--patched`, the maps agree in every cell, whether or not the footprint is cleared.
14. If the report's reader goes away, as after `| head`, the file that's being saved is as it was,
    or complete. It's never partial.

## Other rules
- Each scan scrolls the map to the robot, then fades it, and then adds the rays.
- `--clear-footprint` then sets the 3 by 3 cells under the robot to -60 on both maps, as far as they
  go, before they're compared. It skips a cell that the scan has hit, on the old map too, so that
  clearing never makes the maps differ.
- Every ray counts, so a cell that three rays hit gains three times as much.
- Evidence that fades or is cleared to exactly 0 is unknown, like a cell that was never seen.
- The part of a ray that's off the map is dropped.
- On a map with an even size, the extra column and row are at the left and the top.
- A route moves up, down, left or right, and keeps the robot's center on the map.
- A passage is a gap that the robot, 3 by 3 cells, fits through on one map, where the other has no
  way round, or one that's over 12 steps longer. A dead end that one map fills in isn't one.
- Only an obstacle takes up room. A cell that's unknown, or off the map, doesn't.
- Small detours don't add up. Each gap is judged by itself.
- A way round has to stay on the map, since the robot can only plan on the map that it has.
- A passage is flagged wherever it is on the map, even if the robot can't get to it.
- A passage is a repeat, and isn't drawn, if one that was drawn for the same map has an overlapping
  gap, and the robot covers some of the same ground on both routes. That lasts until the place has
  scrolled out of view. The summary and the exit code still count the scan.
- A stranded robot isn't drawn again if the scan just before stranded it on the same map, even if it
  has moved. Its close-up shows 5 cells each way, as far as the map goes. It comes after the first
  differing maps, and before that scan's passages.
- Each scan that strands the robot, drawn or not, counts among those after which a difference would
  block a route, and only once if it has a passage too. It isn't counted as a passage.
- The C module takes a size of up to 4,096 cells, so the command does too.
- A recording's lines may be of any length, and a comment may hold any bytes. A number may have
  leading zeros, or be `-0`. Outside a comment, a byte-order mark or a CR with no LF is an error.
- With `--scans N`, a broken `scan` line just after scan N is ignored, since the word `scan` starts
  scan N + 1. Any other bad line before that word is part of scan N, and is an error.
- The limit of 900,000,000 is on a ray's end as well as on the robot.
- A write that fails stops the drive, and there's no summary. A cut is written after the summary,
  and if that fails, no line about the cut follows.
- `--save` needs a file that it can replace, so `-` is a wrong option, and a pipe is a failed write.
- The evidence table's first column is as wide as its longest entry, and at least 12 characters. The
  other two are 6 wide. All three are right-aligned, headings included.
