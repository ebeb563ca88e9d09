# A Robot's Rolling Map

A robot keeps a square map that slides along as it drives. The lab's older C module keeps that map
today, and a new wraparound grid is meant to replace it. This command shows what would change. It
gives both the same drive, compares every cell after each scan of the sensor, and draws the first
maps that differ and any difference that would block a route.

The drive is either a recording, or a simulation of rooms with railings and people who pace. Both
maps use the C module's ray tracing. They differ because the old module has a flaw: it writes each
ray as it traces it, so one ray can clear what another has just hit.

## What it looks for
Each cell holds **evidence**, which runs from -60 to 60. Above 0 it's an obstacle, below 0 it's
free, and at 0 it's unknown. Each scan scrolls the map to the robot, fades every cell by 1 toward 0,
and then adds the sensor's rays. A hit discards any evidence that the cell is free and adds 20, and
a ray that passes through takes away 8.

The robot covers 3 by 3 cells, and a map has **room** for it wherever none of those is an obstacle.
It moves in **steps** of one cell, up, down, left or right. A difference between the maps can block
a route in two ways:

- A **gap** is a patch where the robot fits on just one map. It's a **passage** if the robot can
  cross it there, and the other map has no way round, or only one that's over 12 steps longer. A way
  round has to stay on the map, since the robot can only plan on the map that it has. Each gap is
  judged by itself, so several small detours don't add up to a passage. Both maps need room at both
  of its ends, so a dead end that one map fills in isn't a passage either.
- A scan **strands** the robot if exactly one map then has room for it where it stands. If neither
  map has room, that isn't reported.

## Running it
You need a C compiler to build it. Keep the folder `rolling-map.foreign` beside the program.

    stet build -o tmp/rolling-map

### From a drive to a small recording
First, run a simulated drive of 200 scans.

    tmp/rolling-map

It draws the first maps that differ, and then each new passage. At scan 98, for example, the old
module has worn away the end of a wall:

    Scan 98: only the old map leaves a passage open, from (-14, -26) to (-15, -24).
    It takes 3 steps. On the new map, the way round takes 39.

    old: open                   new: blocked
    +------------------------+  +------------------------+
    |. . . . . . . . . . . . |  |. . . . . . . . . . . . |
    |. . . . . . . . . . . . |  |. . . . . . . . . . . . |
    |. . . . . . . . . . . . |  |. . . . . . . . . . . . |
    |. . . . . . @ . . . . . |  |. . . . . . @ . . . . . |
    |. . . # o . . . . . . . |  |. . . # X . . . . . . . |
    |. . . . # . * . . . . . |  |. . . . # . . . . . . . |
    |. . . . . . * . . . . . |  |. . . . . . . . . . . . |
    |# # . . . * * o # # # # |  |# # . . . . . X # # # # |
    |. . . . . . . .         |  |. . . . . . . .         |
    |. . . . . . . . .       |  |. . . . . . . . .       |
    |. . . . . . . . .       |  |. . . . . . . . .       |
    |. . . . . . . . .       |  |. . . . . . . . .       |
    |. . . . . . . . . .   . |  |. . . . . . . . . .   . |
    +------------------------+  +------------------------+

`@` is the robot, `#` an obstacle, `.` free and `*` the route. Where the evidence differs, an
obstacle is `X` and a free cell is `o`. The report ends with a summary:

    The maps differed after 200 of 200 scans, in up to 43 cells.
    A difference would block a route after 45 scans. 14 passages are drawn above.

Next, stop at scan 98 and save a **cut**, which is a recording of the fewest final scans that still
show what that scan showed.

    tmp/rolling-map --scans 98 --cut --save cut.txt

The report now ends with this line:

    The cut has 23 scans, from scan 76.

Last, replay the cut.

    tmp/rolling-map --replay cut.txt

The same passage turns up in its final scan:

    Scan 23: only the old map leaves a passage open, from (-14, -26) to (-15, -24).
    It takes 3 steps. On the new map, the way round takes 39.

To see a stranded robot, try `--seed 49 --scans 28`. It gets a close-up of its own, and the summary
then ends with the number of such scans.

### Options
| Option | What it does |
|-|-|
| `--seed N` | It chooses the simulated building and drive. The default is 1. |
| `--replay FILE` | It runs a recording instead, so it can't be given with `--seed`. `-` is standard input. |
| `--scans N` | It runs at most N scans. The default is 200, or the whole of a recording. |
| `--size CELLS` | It sets the map's width and height, from 1 to the C module's limit of 4,096. The default is 37. |
| `--patched` | It makes the old module protect its hits too, so that the maps agree in every cell. |
| `--clear-footprint` | It ends each scan by clearing the cells under the robot. |
| `--save FILE` | It also writes the scans that were run, as a recording. |
| `--cut` | It makes `--save` write just a cut. |

### Exit codes
| Code | What happened |
|-|-|
| 0 | The maps always agreed. |
| 1 | The maps differed, but no difference would block a route. |
| 2 | An option was wrong, or the recording was bad. |
| 3 | Only one of the maps left a passage open, or had room for the robot. |
| 101 | The report or a saved file couldn't be written, as on a full disk. |

### Recordings
A recording is text. `scan X Y` starts a scan with the robot at that cell. Each `hit X Y` or
`miss X Y` after it is a ray, which ends at that cell of the world.

    scan 0 1
    hit 3 1     # a post
    miss -16 2

Spaces or tabs separate the words, and lines end with LF or CR LF. Blank lines are skipped, as is
everything from `#` to a line's end. A number is whole, and within 900,000,000 of zero. A scan has
up to 10,000 rays, and each ends within 2,048 cells of the robot on each axis.

Memory doesn't grow with the recording's length. A bad line is named by its number, and then there's
no summary. A recording with no scans is bad too.

### Saving
`--save` only replaces FILE once it's complete, and FILE may be the one that's being replayed. A
recording doesn't store `--size`, `--patched` or `--clear-footprint`, so give them again to get the
same report.

With or without `--cut`, a FILE that can't be saved to, as in a mistyped folder, is refused before
any of the drive is read, with exit code 101 and no report.

If the report's reader goes away, as after `| head`, the save may or may not finish. FILE is then as
it was, or complete, and never partial. A save that was stopped can leave a hidden file beside FILE,
named like `.FILE.….saving~`. You can delete it, and the next save to FILE does.

Take care, since the command gives no warning of these:
- Saving over the replayed file keeps only the scans that are saved. With `--scans` or `--cut`, the
  rest are gone.
- A last line that was cut short may still be read as valid, as when `hit 12 15` has become
  `hit 12 1`.
- Don't send the report to the file that's being saved, as in `--save f > f`. The recording replaces
  it, and the report is lost.

### Cutting
A cut has up to 100 scans. When it's replayed with the same `--size`, `--patched` and
`--clear-footprint`, a robot that was stranded is stranded on the same map, and each of the last
scan's passages is there again. That is, one is open on the same map, with an overlapping gap, and
the robot covers some of the same ground on both routes.

With `--cut`, the exit code is still the whole drive's. If there's no cut, FILE stays as it was, or
absent, and one of these lines follows the summary:

    Nothing was saved: the last scan blocks no route.
    Nothing was saved: the last 100 scans aren't enough.

### Clearing the footprint
Someone walks past, the robot drives onto the spot, and a map still has them there. That strands it
at scan 365 of `--seed 97 --scans 400 --size 7`. With `--clear-footprint`, each scan ends by making
the 3 by 3 cells under the robot fully free, at -60, on both maps, before they're compared. Only the
place where it stands is cleared, as far as the map goes. From then on those cells fade, scroll and
take rays like any others.

A cell that the same scan has hit isn't cleared, since whatever the sensor has just hit has to be an
obstacle on the new map. So a fresh hit can still strand the robot. The old map is spared the same
cells, so that clearing never makes the maps differ.

## What's proved
The proofs are about runs that finish. They don't rule out a panic, or a search that's slow or never
ends. Nor do they cover a run that's killed, as by Ctrl-C or a closed pipe.

These are proved of the new map, at every size, for a move of any length, and through each whole
scan (`Trial.feed`):
- Cells that scroll into view start as unknown, and scrolling keeps every retained cell's evidence
  exactly. The scan then fades each cell once, and adds its rays, by exactly the amounts above.
- A cell that the sensor hits loses nothing to that scan's other rays. If it's in view, it ends the
  scan as an obstacle.
- With `--clear-footprint`, each cell under the robot that's in view and wasn't hit ends at -60, and
  every other cell ends just as that scan would have left it anyway. So the robot has room, unless
  that scan hit a cell under it.
- The copy of the grid that's compared and drawn holds the same evidence in the same places.
- The old module is given the same scan, once, in the same order of scroll, fade and rays. With
  `--clear-footprint`, and only then, it's asked to clear the same cells before it's compared.

The C code works out which of the map's cells each ray passes through, and that's only tested.

These are proved of the comparison, for any two maps (`Maps.differences`, `passages.find`,
`passages.ways_round` and `only_map_with_room`). "Flagged" means that a passage or a stranded robot
is found. Drawing it is only tested.
- It lists exactly the cells that differ.
- If the robot could drive between two places on one map but not on the other, and both have room
  for it at those places, a passage is flagged on the map that has the route.
- A gap is flagged if the robot can cross it on one map, where the other has room at both ends but
  no way round, or one that's over 12 steps longer. The route that's given is no longer than that
  crossing.
- Every passage is real. The robot can drive its route on the open map, and the other map has room
  at both ends, but no way round or one that's over 12 steps longer. The length that's given for the
  way round is exactly the shortest.
- The robot is flagged as stranded exactly when just one map has room for it, and the map that's
  given is the one that has.

These are proved of a cut (`Ending`), given each scan that was run and the maps after it:
- There's nothing to cut exactly when the last scan has no passage and doesn't strand the robot.
- Otherwise the cut is up to 100 of the final scans, whole and in order. Run alone from unknown
  maps, with the same size, patch and clearing, they show what the last scan did, and no fewer do.
- It only says that 100 scans aren't enough once it has tried every number of them.

These are proved of the command, once it has read its options (`main`, `run` and `drive_and_print`):
- It runs as many scans as were asked for, with that size, and with the patch and the clearing
  exactly when asked. The seed is passed to the simulation. Each scan that's read from a recording
  is run, to its end or to `--scans`. Only an error stops it sooner.
- If the reader finds an error in a recording, there's no summary, no cut is saved, and it exits
  with 2. Finding the errors is only tested, and so is leaving the file alone during a plain
  `--save`.
- Otherwise, once it has run a scan, it exits with 101 exactly when a save failed or some of its
  output wasn't written.
- With none of those errors, it exits with 0 if the maps were the same after every scan, and with 1
  or 3 if they weren't.
- It's 3 if any scan stranded the robot, or had a passage that the rules above say is flagged. It's
  only 3 if one map really blocked a route of the other's, or only one had room for the robot.

## What's only tested
A slow model is a second, plain version of some part, which the tests compare it with.
- None of the C code is proved, including ray tracing. Both modules are compared with a plain map on
  generated scrolls, fades, scans and clearings, and the patched one with the new grid on large maps
  and whole drives. So it's only tested that the maps agree with `--patched`, with or without
  clearing.
- A slow model checks that a gap is flagged just once, with exactly its cells, and with the shortest
  blocked route that stays in or beside it, and which route that is when there's a tie. It runs on
  random maps of up to 22 by 22 cells, anywhere in the world, on random low ledges along walls, and
  on three scans of a drive.
- Scripts check that long railings and ledges take seconds, whether they're straight, slanted, bent
  or curved, and in the open or in a hall.
- All that's printed is only tested: the drawings, the summary, the example above, and which
  passages are drawn or left out as repeats. On random walls and on drives, every passage is drawn,
  or goes over the same ground as one that was. On random maps, a slow model checks when a stranded
  robot is reported, the summary's counts of such scans, and that it then never says that no route
  would be blocked.
- A slow model checks the reader on damaged recordings, and generated scans read back as they were
  written. Simulated drives are saved, and replay to the same report.
- Tests check that the right scans reach the file, and that it's the old one or the new one after a
  bad recording, a failed write, a closed pipe, a kill or a power cut. A slow model checks cuts of
  random scans and of drives.
- Tests check that `--cut` refuses at the start whatever a plain `--save` does.
- The simulation is only tested, and so is reading the options, with the exit code for a wrong one.

Each answer from C is also checked on every call: its evidence is in range, its map has the same
size and center as the new one, and the ray tracer's hits are exactly the ends of the rays that hit.
If not, the program stops.

## How long it takes
A scan takes about 0.3 ms at the default size, and about 0.1 s at the largest, 4,096 cells a side.
A recording can ask for much more. 10,000 rays of full length take 0.2 s and 10 MB at the default
size, and 3.5 s and 730 MB at the largest. Finding a cut of N scans runs N × (N + 1) / 2 scans, so
5,050 at worst. That's about a second for scans like the simulation's, nearly two minutes on the
largest map, and hours if the scans are the largest too.

Long railings and ledges add to that. In these, a railing has a post every 2 cells, and the old map
loses every tenth. A low ledge runs along a wall, and the old map loses all of it. They were timed
on a slower machine than the runs above, and `--patched` shows what the rays alone take there.

| Shape | Scans | `--size` | Time | With `--patched` |
|-|-|-|-|-|
| A railing of 4,000 cells | 1 | 4096 | 4.6 s | 0.5 s |
| A railing of 1,000 cells | 50 | 1001 | 1.6 s | 1.3 s |
| A ledge of 2,000 cells | 1 | 2049 | 1.9 s | 1.3 s |
| A ledge of 500 cells | 100 | 501 | 7.7 s | 5.9 s |
| A diagonal railing, 3,700 cells across | 1 | 4096 | 8.4 s | 0.3 s |
| A ring of railing, 4,000 cells across, with one gate | 1 | 4096 | 21 s | 1.7 s |
| A ledge all round a square hall, 4,000 cells a side | 8 | 4096 | 122 s | 20 s |

The last two are the slowest shapes that are known. Each passage that's drawn takes a search for its
way round, and in the ring, hundreds of those cover much of the map. A ledge's time grows with the
square of its unbroken length, and comes again with every scan. The hall's is seen half a wall at a
time, and reaches 16,000 cells.

## Where the code is
NOTES.md has the rules that a change has to keep. To check one, run `stet prove --thorough`, and
then `stet test --thorough --scripts`.

| Where | What |
|-|-|
| src/main.stet | The options, the loop over scans, and the exit codes |
| legacy/ | The lab's C module, which src/legacy.stet and src/legacy.c connect to |
| src/geometry.stet, scan.stet, snapshot.stet | Cells, rays, and a map at one moment |
| src/grid.stet, evidence.stet | The new grid |
| src/trial.stet, maps.stet | Feeding both maps, and comparing them |
| src/blockages.stet, stranding.stet | What a scan shows: its passages, and whether it strands the robot |
| src/passages.stet | Finding passages. Its first comment says how the next row's files fit together |
| src/floor_plan.stet, gaps.stet, crossings.stet, surveys.stet, flood.stet, trips.stet | The parts of that search |
| src/routes.stet, route_lemmas.stet | What the claims mean by a route, and facts for their proofs |
| src/report.stet, tally.stet, repeats.stet, drawing.stet | What's printed, what's counted, and what isn't drawn twice |
| src/recording.stet, saving.stet, cut.stet | Reading and saving recordings, and cutting a drive down |
| src/drive.stet, building.stet, sensor.stet, shapes.stet | The simulation |
| src/shorthand.tests, sketches.tests, slow_routes.tests | The helpers and the slow model that the modules' tests share |
| src/end_to_end/ | Tests of the whole command, by topic |
| test/ | Scripts that run the built program, on real files and the largest inputs |
