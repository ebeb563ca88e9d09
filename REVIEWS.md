# Reviews

## 2027-01-07, at 34035de
One bug, and it's about time. No wrong map, passage, cut or verdict was found.

### What was tried
- 4,000 random drives against a separate model of both maps, at sizes from 1 to 19, with jumps, the
  world's corners, `--patched` and `--clear-footprint`. The first differing cells, the summary's
  counts, each way round and the exit code all matched, and each of the 760 cuts still blocked a
  route.
- Odd and damaged recordings, the limits on numbers and rays, one recording twice over, the report
  piped back in, and wrong options.
- Replaying from pipes and links, and from a file that's replaced meanwhile. Saving over the
  replayed file, through links, to devices and twice at once. A full disk for the report, a closed
  pipe, and Ctrl-C.
- Sweeps of up to 10,000 rays in large rooms, corridors and along railings, on maps of up to 4,096.

### Bug: a long railing makes a scan take seconds or minutes
The input is one scan of 2,604 rays. It sees a railing with a post every 2 cells, and the old map
loses every tenth post:

    awk -v L=2000 'BEGIN {
      print "scan 0 0"
      for (x = -L; x <= L; x += 2) {
        print "hit", x, 300
        if (x % 20 == 0) for (i = 0; i < 3; i++) print "miss", x, 300
      }
    }' > railing
    tmp/main --replay railing --size 4096

It should take seconds. README.md gives 3.5 s and 730 MB for 10,000 rays of full length on this map,
and warns of nothing slower but a cut. It took 221 s and 1.2 GB to give its 199 passages and exit
with 3. With `--patched` it takes 0.13 s.

Smaller maps have it too, and it comes again with every scan, even if nothing new is drawn:

| Input | `--size` | Time | With `--patched` |
|-|-|-|-|
| `L=1000` | 2049 | 22 s | not timed |
| `L=500`, the same scan 50 times | 1001 | 107 s | 0.5 s |
| 100 ordinary sweeps, as below | 1001 | 223 s | 19 s |

Each of those sweeps had 10,000 rays in order of angle, with a range of 600. The robot moved 1 cell
a scan, beside a railing 60 cells away and 1,000 long, whose posts were 0.2 wide and 2 apart.

### For the owner to decide
README.md or NOTES.md allows each of these but the last. They could still hurt.
- **`--clear-footprint` doesn't always clear all nine cells,** as its ticket asks. A fresh hit
  stays, so `--seed 49 --scans 28 --clear-footprint` still strands the robot and exits with 3. The
  reason is rule 4 of NOTES.md, which isn't the spec's. The spec only protects a hit from other rays.
- **Saving over the replayed file can throw most of it away.** With 98 scans in `d`,
  `--replay d --save d --scans 3` leaves 3 of them, and `--replay d --save d --cut` leaves 23.
  There's no warning.
- **"No difference would block a route" can hide a closed alcove or a long detour.** It's printed,
  with exit code 1, when only the new map shuts the robot out of a dead end. It's also printed for
  a corridor with seven obstacles that only the new map keeps, where the route takes 100 steps
  against the old map's 72.
- **A recording that's cut short can get a verdict.** If the last line, `hit 12 15`, is cut to
  `hit 12 1` with no LF, it's run as that ray.
- **A closed pipe doesn't always stop a save,** though NOTES.md says that nothing is saved.
  `(sleep 1; tmp/main --scans 5 --save f) | true` replaces `f` with the whole drive, and then ends
  with 141. With 200 scans, `f` is left alone, but a hidden `.f.….saving~` stays beside it until
  `f` is next saved.
