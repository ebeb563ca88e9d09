# Notes

## Open questions
None.

## Rules that must always hold
The first three are the spec's, and bind the new grid only. The old module breaks rule 2 unless it's
patched.

1. Cells that scroll into view always start as unknown.
2. Within one scan, a cell that's been hit is never cleared by another ray.
3. Scrolling alone leaves the evidence in every retained cell exactly as it was.
4. Whatever the sensor has just hit is an obstacle on the new map.
5. Clearing the footprint changes no cell but those under the robot, and only happens with
   `--clear-footprint`.
6. With `--patched`, the maps agree in every cell, whether or not the footprint is cleared.
7. I'm never told that the maps agree when a cell differs, or that a cell differs when it doesn't.
8. I'm always told when a difference would block a route, and the command only exits with 3 if one
   really would. If I could drive between two places on just one map, and both have room for the
   robot at those places, a passage is flagged. If just one map has room for the robot where it
   stands, after any scan, that's flagged too. All that's flagged is real.
9. Replaying a saved drive, with the same `--size`, `--patched` and `--clear-footprint`, prints the
   same report and exits the same way.
10. A saved cut shows what the drive's last scan showed, and no fewer final scans do.
11. A recording with an error in the part that's run never gets a verdict, and never changes a file.
12. A file that's being saved is never left partial, even if the report's reader goes away, as after
    `| head`.

## Other rules
SPEC.md and README.md don't give these.

### The maps
- Every ray counts, so a cell that three rays hit gains three times as much. The part of a ray
  that's off the map is dropped.
- On a map with an even size, the extra column and row are at the left and the top.
- The robot's center has to be on the map, but its edges may hang over. A cell that's off the map
  takes up no room.

### The report
- A passage is flagged wherever it is on the map, even if the robot can't get to it.
- Within a scan, the first differing maps come first, then a stranded robot, and then the passages.
- A passage is a repeat, and isn't drawn, if one that was drawn for the same map has an overlapping
  gap, and the robot covers some of the same ground on both routes. That lasts until the place has
  scrolled out of view.
- A stranded robot is a repeat, and isn't drawn, if the scan just before stranded it on the same
  map, even if it has moved. Its close-up shows 5 cells each way, as far as the map goes.
- The summary and the exit code count each scan that has a passage or strands the robot, drawn or
  not, and only once if it does both. A stranded robot isn't counted as a passage.
- The evidence table's first column is as wide as its longest entry, and at least 12 characters. The
  other two are 6 wide. All three are right-aligned, headings included.

### Recordings
- A recording's lines may be of any length, and a comment may hold any bytes. A number may have
  leading zeros, or be `-0`. Outside a comment, a byte-order mark or a CR with no LF is an error.
- With `--scans N`, a broken `scan` line just after scan N is ignored, since the word `scan` starts
  scan N + 1. Any other bad line before that word is part of scan N, and is an error.
- A write that fails stops the drive, and there's no summary. A cut is written after the summary,
  and if that fails, no line about the cut follows.
- `--save` needs a file that it can replace, so `-` is a wrong option, and a pipe is a failed write.
