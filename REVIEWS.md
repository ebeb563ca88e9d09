# Reviews

## 2027-01-07, at 34035de
One bug, and it's about time. No wrong map, passage, cut or verdict was found.

### What was tried
- 4,000 random drives against a separate model of both maps, at sizes from 1 to 19, with jumps, the
  world's corners, `--patched` and `--clear-footprint`. The first differing cells, the summary's
  counts, each way round and the exit code all matched, and each of the 760 cuts still blocked a
  route.
- Odd and damaged recordings, the limits on numbers and rays, one recording twice over, the report
  piped back in, and wrong options.
- Replaying from pipes and links, and from a file that's replaced meanwhile. Saving over the
  replayed file, through links, to devices and twice at once. A full disk for the report, a closed
  pipe, and Ctrl-C.
- Sweeps of up to 10,000 rays in large rooms, corridors and along railings, on maps of up to 4,096.

### Bug: a long railing makes a scan take seconds or minutes
The input is one scan of 2,604 rays. It sees a railing with a post every 2 cells, and the old map
loses every tenth post:

    awk -v L=2000 'BEGIN {
      print "scan 0 0"
      for (x = -L; x <= L; x += 2) {
        print "hit", x, 300
        if (x % 20 == 0) for (i = 0; i < 3; i++) print "miss", x, 300
      }
    }' > railing
    tmp/main --replay railing --size 4096

It should take seconds. README.md gives 3.5 s and 730 MB for 10,000 rays of full length on this map,
and warns of nothing slower but a cut. It took 221 s and 1.2 GB to give its 199 passages and exit
with 3. With `--patched` it takes 0.13 s.

Smaller maps have it too, and it comes again with every scan, even if nothing new is drawn:

| Input | `--size` | Time | With `--patched` |
|-|-|-|-|
| `L=1000` | 2049 | 22 s | not timed |
| `L=500`, the same scan 50 times | 1001 | 107 s | 0.5 s |
| 100 ordinary sweeps, as below | 1001 | 223 s | 19 s |

Each of those sweeps had 10,000 rays in order of angle, with a range of 600. The robot moved 1 cell
a scan, beside a railing 60 cells away and 1,000 long, whose posts were 0.2 wide and 2 apart.

### For the owner to decide
README.md or NOTES.md allows each of these but the last. They could still hurt.
- **`--clear-footprint` doesn't always clear all nine cells,** as its ticket asks. A fresh hit
  stays, so `--seed 49 --scans 28 --clear-footprint` still strands the robot and exits with 3. The
  reason is rule 4 of NOTES.md, which isn't the spec's. The spec only protects a hit from other rays.
- **Saving over the replayed file can throw most of it away.** With 98 scans in `d`,
  `--replay d --save d --scans 3` leaves 3 of them, and `--replay d --save d --cut` leaves 23.
  There's no warning.
- **"No difference would block a route" can hide a closed alcove or a long detour.** It's printed,
  with exit code 1, when only the new map shuts the robot out of a dead end. It's also printed for
  a corridor with seven obstacles that only the new map keeps, where the route takes 100 steps
  against the old map's 72.
- **A recording that's cut short can get a verdict.** If the last line, `hit 12 15`, is cut to
  `hit 12 1` with no LF, it's run as that ray.
- **A closed pipe doesn't always stop a save,** though NOTES.md says that nothing is saved.
  `(sleep 1; tmp/main --scans 5 --save f) | true` replaces `f` with the whole drive, and then ends
  with 141. With 200 scans, `f` is left alone, but a hidden `.f.….saving~` stays beside it until
  `f` is next saved.

## 2027-01-07, a second look, at b737884
Two more bugs: one about time, and a small one in the report. No wrong map, passage, cut or verdict
was found. The code hasn't changed since the review above, so all that it lists still stands.

### What was tried
- The drawings. Every cell of 2,102 of them, from 300 simulated drives at sizes from 4 to 101,
  matched a separate model, with each route where its line says. Each drive gave the same report
  when it was replayed, and when it was moved far across the world, but for bug 2.
- 516 cuts held exactly the scans that they named, and cutting one again never made it shorter.
- Long runs. Memory stayed level over 300,000 simulated scans, a million piped ones and 30 of the
  largest. In 200 drives of 10,000 scans, the simulated robot never got stuck.
- The C code's process killed or paused during a save, a whole run paused, the `.foreign` folder
  missing, and the program started through a link.
- Input that comes a byte at a time, non-blocking pipes, closed input and output, odd file names,
  and the largest seeds and counts.
- Time, on noisy walls, slanted corridors, round halls, glass, hedges, grass, rain and low walls.
  Only low walls took minutes: bug 1, and one scan of a ring 1,000 cells away, which has 432
  passages, much like the railing, and took 160 s at `--size 2049`.

### Bug 1: a low step along a wall makes a scan take minutes, though it blocks nothing
The input is one scan of 9,995 rays, from a sensor with five beams. The lowest hits a step, and the
other four pass over it and hit the wall just behind:

    awk -v L=999 -v S=1 'BEGIN {
      while (S--) {
        print "scan 0 0"
        for (x = -L; x <= L; x++) print "hit", x, L - 1
        for (beam = 0; beam < 4; beam++) for (x = -L; x <= L; x++) print "hit", x, L
      }
    }' > step
    tmp/main --replay step --size 2049

It should take seconds, since README.md gives 3.5 s for the largest scan on the largest map. It took
167 s to say "No difference would block a route." and exit with 1. It comes again with every scan:

| Input | `--size` | Time | With `--patched` |
|-|-|-|-|
| `L=999 S=1` | 2049 | 167 s | 0.6 s |
| `L=500 S=1` | 1001 | 15 s | 0.1 s |
| `L=250 S=1` | 501 | 1.3 s | not timed |
| `L=250 S=100` | 501 | 132 s | 3.1 s |

The railing above has many short gaps, each a passage. This has one long gap and no passage, so try
both after a fix. It was only this slow where the old map lost a long stretch with no break. Plain
noisy walls were quick, and so was a step 2 cells deep whose beams were listed angle by angle.

### Bug 2: far from (0, 0), the old map's evidence is printed under "new"
A recording in survey coordinates has numbers like these:

    printf 'scan 5000000 4649776\nhit 5000002 4649776\nmiss 5000003 4649776\n' |
      tmp/main --replay - --size 7

The old map has 12 in that cell and the new one has 20, so each should be under its own heading. It
printed the 12 exactly under "new", and the 20 under nothing:

            cell   old   new
    (5000002, 4649776)    12    20

### For the owner to decide
- **A passage that gets worse isn't reported again.** In a room with two doors, only the old map
  leaves one open, and scan 1 says "the way round takes 34". In scan 2 the other door shuts, so the
  new map has the robot shut in. By NOTES.md that's a repeat, and the report never says "there's no
  way round", as it does for scan 2 alone.
- **With `--cut`, a mistyped folder is only found at the end.** `--scans 98 --cut --save absent/x`
  runs the whole drive and the search, and then exits with 101. README.md says that the search can
  take hours, and a drive that was piped in is gone by then. Without `--cut`, it fails at once.
- **`--save f > f` loses the report with no warning.** `f` ends up as the recording, and the exit
  code is the drive's, not 101.
