# A Robot's Rolling Map

A robot keeps a square map that slides along as it drives. This command tries a new wraparound grid
against the lab's older C module. It shows both the same simulated drive, through rooms with
railings and people who pace, or the same recording of a real one, and compares every cell after
each scan. It draws the first maps that differ, any passage that only one of them leaves open, and
the robot when only one has room for it. Both use the C module's ray tracing.

## Running it
You need a C compiler to build it. Keep the folder `rolling-map.foreign` beside the program.

    stet build -o tmp/rolling-map
    tmp/rolling-map                                  # a drive of 200 scans, on a 37 by 37 map
    tmp/rolling-map --seed 7 --scans 1000 --size 25  # another building, and a smaller map
    tmp/rolling-map --patched                        # with the old module's flaw mended
    tmp/rolling-map --clear-footprint                # with the cells under the robot cleared
    tmp/rolling-map --replay lab.txt                 # a recording, in place of the simulation
    tmp/rolling-map --scans 98 --cut --save cut.txt  # a small recording that shows scan 98

It exits with 0 if the maps always agreed, 1 if they differed, and 3 if only one of them left a
passage open or had room for the robot. It exits with 2 for a wrong option or a bad recording, and
101 if its output or a saved file couldn't be written, as on a full disk.

The old module writes each ray as it traces it, so one ray can clear what another has just hit. Here,
in the first example, that has worn away the end of a wall:

    Scan 98: only the old map leaves a passage open, from (-14, -26) to (-15, -24).
    It takes 3 steps. On the new map, the way round takes 39.

    old: open                   new: blocked
    +------------------------+  +------------------------+
    |. . . . . . . . . . . . |  |. . . . . . . . . . . . |
    |. . . . . . . . . . . . |  |. . . . . . . . . . . . |
    |. . . . . . . . . . . . |  |. . . . . . . . . . . . |
    |. . . . . . @ . . . . . |  |. . . . . . @ . . . . . |
    |. . . # o . . . . . . . |  |. . . # X . . . . . . . |
    |. . . . # . * . . . . . |  |. . . . # . . . . . . . |
    |. . . . . . * . . . . . |  |. . . . . . . . . . . . |
    |# # . . . * * o # # # # |  |# # . . . . . X # # # # |
    |. . . . . . . .         |  |. . . . . . . .         |
    |. . . . . . . . .       |  |. . . . . . . . .       |
    |. . . . . . . . .       |  |. . . . . . . . .       |
    |. . . . . . . . .       |  |. . . . . . . . .       |
    |. . . . . . . . . .   . |  |. . . . . . . . . .   . |
    +------------------------+  +------------------------+

`@` is the robot, `#` an obstacle, `.` free and `*` the route. Where the evidence differs, an
obstacle is `X` and a free cell is `o`.

With `--patched`, the old module protects its hits too, and the maps agree in every cell.

## Clearing the footprint
Someone walks past, the robot drives onto the spot, and a map still has them there. That strands it
at scan 365 of `--seed 97 --scans 400 --size 7`. With `--clear-footprint`, each scan ends by making
the 3 by 3 cells under the robot fully free, at -60, on both maps, before they're compared. Only the
place where it stands is cleared, as far as the map goes. From then on those cells fade, scroll and
take rays like any others.

A cell that the same scan has hit isn't cleared on either map, since whatever the sensor has just
hit has to be an obstacle on the new one. So a fresh hit can still strand the robot.

## Recordings
A recording is text. `scan X Y` starts a scan with the robot at that cell. Each `hit X Y` or
`miss X Y` after it is a ray, which ends at that cell of the world.

    scan 0 1
    hit 3 1     # a post
    miss -16 2

Spaces or tabs separate the words, and lines end with LF or CR LF. Blank lines are skipped, as is
everything from `#` to a line's end. A number is whole, and within 900,000,000 of zero. A scan has
up to 10,000 rays, and each ends within 2,048 cells of the robot on each axis.

`--replay FILE` runs every scan of a recording, or with `--scans N` at most the first N. `-` is
standard input. It can't be given with `--seed`. Memory doesn't grow with the recording's length. A
bad line is named by its number, and then there's no summary. A recording with no scans is bad too.

`--save FILE` also writes the scans that were run, as a recording. FILE is only replaced once it's
complete, and may be the one that's being replayed. A recording doesn't store `--size`,
`--patched` or `--clear-footprint`, so give them again to get the same report.

If the report's reader goes away, as after `| head`, the save may or may not finish. FILE is then as
it was, or complete, and never partial. A save that was stopped can leave a hidden file beside FILE,
named like `.FILE.….saving~`. You can delete it, and the next save to FILE does.

Take care, since the command gives no warning of these:
- Saving over the replayed file keeps only the scans that are saved. With `--scans` or `--cut`, the
  rest are gone.
- A last line that was cut short may still be read as valid, as when `hit 12 15` has become
  `hit 12 1`.
- Don't send the report to the file that's being saved, as in `--save f > f`. The recording replaces
  it, and the report is lost.

With `--cut` too, it saves only the fewest final scans, up to 100, that show what the last scan
shows. When they're replayed alone, with those three options the same, a robot that was
stranded is stranded on the same map, and each of the last scan's passages is there again. That is,
one is open on the same map, with an overlapping gap, and the robot covers some of the same ground
on both routes. The exit code is still the whole drive's, and one of these lines follows the
summary:

    The cut has 3 scans, from scan 96.
    Nothing was saved: the last scan blocks no route.
    Nothing was saved: the last 100 scans aren't enough.

If there's no cut, FILE stays as it was, or absent. With or without `--cut`, a FILE that can't be
saved to, as in a mistyped folder, is refused before any of the drive is read, with exit code 101
and no report.

## How the maps work
A cell's evidence runs from -60 to 60. Above 0 it's an obstacle, below 0 it's free, and at 0 it's
unknown. A hit discards any evidence that the cell is free and adds 20, a ray that passes through
takes away 8, and each scan fades every cell by 1 toward 0.

A passage is a gap that the robot, 3 by 3 cells, fits through on one map, where the other has no way
round, or one that's over 12 steps longer. A way round has to stay on the map. Several small detours
on one route don't count as a passage. Both maps need room at both of its ends, so nor does a dead
end that one map fills in.

A scan strands the robot if exactly one map then has room for it where it stands. That counts as
blocking a route too, and gets a close-up of its own, as with `--seed 49 --scans 28`. The summary
then ends with the number of such scans. If neither map has room, that isn't flagged.

| Where | What |
|-|-|
| legacy/ | The lab's C module, which src/legacy.stet and src/legacy.c connect to |
| src/grid.stet, evidence.stet | The new grid |
| src/trial.stet, maps.stet | Feeding both maps, and comparing them |
| src/passages.stet, floor_plan.stet, flood.stet | Finding passages |
| src/crossings.stet, surveys.stet | Finding a gap's shortest blocked crossing |
| src/trips.stet | Measuring the ways round |
| src/stranding.stet | Whether only one map has room for the robot |
| src/routes.stet, route_lemmas.stet | What the claims mean by a route, and facts for their proofs |
| src/report.stet, drawing.stet | What's printed |
| src/recording.stet, cut.stet | Reading and writing recordings, and cutting a drive down |
| src/drive.stet, building.stet, sensor.stet, shapes.stet | The simulation |

## What's proved
The proofs are about runs that finish. They don't rule out a panic, or a search that's slow or never
ends. Nor do they cover a run that's killed, as by Ctrl-C or a closed pipe.

Of the new map, at every size, for a move of any length, and through each whole scan (`Trial.feed`):
- Cells that scroll into view start as unknown, and scrolling keeps every retained cell's evidence
  exactly. The scan then fades each cell once, and adds its rays, by exactly the amounts above.
- A cell that the sensor hits loses nothing to that scan's other rays. If it's in view, it ends the
  scan as an obstacle.
- With `--clear-footprint`, each cell under the robot that's in view and wasn't hit ends at -60, and
  every other cell ends just as that scan would have left it anyway. So the robot has room, unless
  that scan hit a cell under it.
- The copy of the grid that's compared and drawn holds the same evidence in the same places.
- The old module is given the same scan, once, in the same order of scroll, fade and rays. With
  `--clear-footprint`, and only then, it's asked to clear the same cells before it's compared.

The C code works out which of the map's cells each ray passes through, and that's only tested.

Of the comparison, for any two maps (`Maps.differences`, `passages.find`, `passages.ways_round` and
`only_map_with_room`). A gap is a patch where the robot fits on just one map. "Flagged" means that a
passage or a stranded robot is found. Drawing it is only tested.
- It lists exactly the cells that differ.
- If the robot could drive between two places on one map but not on the other, and both have room
  for it at those places, a passage is flagged on the map that has the route.
- A gap is flagged if the robot can cross it on one map, where the other has room at both ends but
  no way round, or one that's over 12 steps longer. The route that's given is no longer than that
  crossing.
- Every passage is real. The robot can drive its route on the open map, and the other map has room
  at both ends, but no way round or one that's over 12 steps longer. The length that's given for the
  way round is exactly the shortest.
- The robot is flagged as stranded exactly when just one map has room for it, and the map that's
  given is the one that has.

Of a cut (`Ending`, in src/cut.stet), given each scan that was run and the maps after it:
- There's nothing to cut exactly when the last scan has no passage and doesn't strand the robot.
- Otherwise the cut is up to 100 of the final scans, whole and in order. Run alone from unknown
  maps, with the same size, patch and clearing, they show what the last scan did, and no fewer do.
- It only says that 100 scans aren't enough once it has tried every number of them.

Of the command, once it has read its options (`main`, `run` and `drive_and_print`):
- It runs as many scans as were asked for, with that size, and with the patch and the clearing
  exactly when asked. The seed is passed to the simulation. Each scan that's read from a recording
  is run, to its end or to `--scans`. Only an error stops it sooner.
- If the reader finds an error in a recording, there's no summary, no cut is saved, and it exits
  with 2. Finding the errors is only tested, and so is leaving the file alone during a plain
  `--save`.
- Otherwise, once it has run a scan, it exits with 101 exactly when a save failed or some of its
  output wasn't written.
- With none of those errors, it exits with 0 if the maps were the same after every scan, and with 1
  or 3 if they weren't.
- It's 3 if any scan stranded the robot, or had a passage that the rules above say is flagged. It's
  only 3 if one map really blocked a route of the other's, or only one had room for the robot.

## What's only tested, or checked as it runs
- All of the C code, including ray tracing. Both modules are compared with a plain map on generated
  scrolls, fades, scans and clearings, and the patched one with the new grid on large maps and whole
  drives. So it's only tested that the maps agree with `--patched`, with or without clearing.
- That a gap is flagged just once, with exactly its cells, and with the shortest blocked route that
  stays in or beside it, and which route that is when there's a tie. A slow model checks those on
  random maps of up to 22 by 22 cells, anywhere in the world, on random ledges along walls, and on
  three scans of a drive.
- That long railings and ledges take seconds, whether they're straight, slanted, bent or curved, and
  in the open or in a hall.
- All that's printed: the drawings, the summary, the example above, and which passages are drawn or
  left out as repeats. On random walls and on drives, every passage is drawn, or goes over the same
  ground as one that was. On random maps, a slow model checks when a stranded robot is reported,
  the summary's counts of such scans, and that it then never says that no route would be blocked.
- Reading and writing recordings. A slow model checks the reader on damaged ones, and generated
  scans read back as they were written. Simulated drives are saved, and replay to the same report.
- That the right scans reach the file, and that it's the old one or the new one after a bad
  recording, a failed write, a closed pipe, a kill or a power cut. A slow model checks cuts of
  random scans and of drives.
- That `--cut` refuses at the start whatever a plain `--save` does.
- The simulation, and reading the options, including the exit code for a wrong one.
- Each answer from C is checked on every call: its evidence is in range, its map has the same size
  and center as the new one, and the ray tracer's hits are exactly the ends of the rays that hit. If
  not, the program stops.

## How long it takes
A scan takes about 0.3 ms at the default size, and about 0.1 s at the largest, 4,096 cells a side.
A recording can ask for much more. 10,000 rays of full length take 0.2 s and 10 MB at the default
size, and 3.5 s and 730 MB at the largest. Finding a cut of N scans runs N × (N + 1) / 2 scans, so
5,050 at worst. That's about a second for scans like the simulation's, nearly two minutes on the
largest map, and hours if the scans are the largest too.

Long railings and ledges add to that. In these, a railing has a post every 2 cells, and the old map
loses every tenth. A ledge runs along a wall, and the old map loses all of it. They were timed on a
slower machine than the runs above, and `--patched` shows what the rays alone take there.

| Shape | Scans | `--size` | Time | With `--patched` |
|-|-|-|-|-|
| A railing of 4,000 cells | 1 | 4096 | 4.6 s | 0.5 s |
| A railing of 1,000 cells | 50 | 1001 | 1.6 s | 1.3 s |
| A ledge of 2,000 cells | 1 | 2049 | 1.9 s | 1.3 s |
| A ledge of 500 cells | 100 | 501 | 7.7 s | 5.9 s |
| A diagonal railing, 3,700 cells across | 1 | 4096 | 8.4 s | 0.3 s |
| A ring of railing, 4,000 cells across, with one gate | 1 | 4096 | 21 s | 1.7 s |
| A ledge all round a square hall, 4,000 cells a side | 8 | 4096 | 122 s | 20 s |

The last two are the slowest shapes that are known. Each passage that's drawn takes a search for its
way round, and in the ring, hundreds of those cover much of the map. A ledge's time grows with the
square of its unbroken length, and comes again with every scan. The hall's is seen half a wall at a
time, and reaches 16,000 cells.
