# A Robot's Rolling Map

A robot keeps a square map that slides along as it drives. This command tries a new wraparound grid
against the lab's older C module. It shows both the same simulated drive, through rooms with railings
and people who pace, and compares every cell after each scan. It draws the first maps that differ,
and any passage that only one of them leaves open. Both use the C module's ray tracing.

## Running it
You need a C compiler to build it. Keep the folder `rolling-map.foreign` beside the program.

    stet build -o tmp/rolling-map
    tmp/rolling-map                                  # a drive of 200 scans, on a 37 by 37 map
    tmp/rolling-map --seed 7 --scans 1000 --size 25  # another building, and a smaller map
    tmp/rolling-map --patched                        # with the old module's flaw mended

It exits with 0 if the maps always agreed, 1 if they differed, 3 if a difference would block a
route, and 2 for a wrong option.

The old module writes each ray as it traces it, so one ray can clear what another has just hit. Here,
in the first example, that has worn away the end of a wall:

    Scan 98: only the old map leaves a passage open, from (-14, -26) to (-15, -24).
    It takes 3 steps. On the new map, the way round takes 39.

    old: open                   new: blocked
    +------------------------+  +------------------------+
    |. . . . . . . . . . . . |  |. . . . . . . . . . . . |
    |. . . . . . . . . . . . |  |. . . . . . . . . . . . |
    |. . . . . . . . . . . . |  |. . . . . . . . . . . . |
    |. . . . . . @ . . . . . |  |. . . . . . @ . . . . . |
    |. . . # o . . . . . . . |  |. . . # X . . . . . . . |
    |. . . . # . * . . . . . |  |. . . . # . . . . . . . |
    |. . . . . . * . . . . . |  |. . . . . . . . . . . . |
    |# # . . . * * o # # # # |  |# # . . . . . X # # # # |
    |. . . . . . . .         |  |. . . . . . . .         |
    |. . . . . . . . .       |  |. . . . . . . . .       |
    |. . . . . . . . .       |  |. . . . . . . . .       |
    |. . . . . . . . .       |  |. . . . . . . . .       |
    |. . . . . . . . . .   . |  |. . . . . . . . . .   . |
    +------------------------+  +------------------------+

`@` is the robot, `#` an obstacle, `.` free and `*` the route. Where the evidence differs, an
obstacle is `X` and a free cell is `o`.

With `--patched`, the old module protects its hits too, and the maps agree in every cell.

## How the maps work
A cell's evidence runs from -60 to 60. Above 0 it's an obstacle, below 0 it's free, and at 0 it's
unknown. A hit discards any evidence that the cell is free and adds 20, a ray that passes through
takes away 8, and each scan fades every cell by 1 toward 0.

A passage is a gap that the robot, 3 by 3 cells, fits through on one map, where the other has no way
round, or one that's over 12 steps longer.

| Where | What |
|-|-|
| legacy/ | The lab's C module, which src/legacy.stet and src/legacy.c connect to |
| src/grid.stet, evidence.stet | The new grid |
| src/trial.stet, maps.stet, passages.stet, floor_plan.stet | Feeding both maps, and comparing them |
| src/report.stet, drawing.stet | What's printed |
| src/drive.stet, building.stet, sensor.stet, shapes.stet | The simulation |

## What's proved
Of the new grid, at every size and for a move of any length:
- Cells that scroll into view start as unknown, and every retained cell keeps its evidence exactly.
- A cell that the ray tracer reports as hit loses nothing to that scan's other rays. If it's in view,
  it ends the scan as an obstacle.
- Recording and fading change each cell by exactly the amounts above, and the copy of the grid that's
  compared and drawn holds the same evidence in the same places.

Of the comparison: given the two maps, it lists exactly the cells that differ.

## What's only tested, or checked as it runs
- All of the C code, including ray tracing. Both modules are compared with a plain map on generated
  scrolls, fades and scans, and the patched one with the new grid on whole drives.
- That each scan reaches both maps, in the order of scroll, fade and record.
- Finding passages. On random small maps, a slow model checks that each one is real, and that one is
  flagged whenever a route is cut off.
- The simulation, the drawings, the summary and the exit codes.
- Each answer from C is checked on every call: its evidence is in range, and its map has the same
  size and center as the new one. If not, the program stops.

A scan takes about 0.3 ms at the default size, and about 0.1 s at the largest, 4,096 cells a side.
