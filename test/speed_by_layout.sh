#!/bin/sh
# However a long barrier is laid out, the built program, $PROGRAM, gets through it in seconds.
set -eu
. "$(dirname "$0")/helpers.sh"

# Prints one scan of a barrier that's 1,700 cells across.
barrier() {
  awk -v kind="$1" -v shape="$2" -v place="$3" '
    # Sets x and y to a cell of the barrier, with t from -1 at one end to 1 at the other.
    function go(t, inset) {
      if (shape == "straight") { x = 850 * t; y = 300 - inset }
      if (shape == "slanted") { x = 850 * t; y = 300 - inset + 500 * t }
      if (shape == "wavy") { x = 850 * t; y = 800 - inset + 15 * sin(20 * t) }
      if (shape == "bent") { x = 850 * t; y = 700 - inset - 800 * (t < 0 ? -t : t) }
      if (shape == "curved") { x = 850 * t; y = sqrt(1250 ^ 2 - x ^ 2) - 600 - inset }
      x = int(x + 1000.5) - 1000
      y = int(y + 1000.5) - 1000
    }

    function post(is_lost) {
      print "hit", x, y
      if (is_lost) for (i = 0; i < 3; i++) print "miss", x, y
    }

    BEGIN {
      print "scan 0 0"
      if (kind == "railing") {
        for (at = -850; at <= 850; at += 2) { go(at / 850, 0); post(at % 14 == 0) }
      } else {
        # The old map loses a ledge, but keeps the wall behind it and any posts in front.
        for (at = -850; at <= 850; at++) {
          go(at / 850, kind == "ragged-ledge" ? 1 + at * at % 101 % 3 : 1)
          post(1)
        }

        for (at = -850; at <= 850; at++) { go(at / 850, 0); post(0) }
        if (kind == "ledge-with-posts") {
          for (at = -800; at <= 800; at += 100) { go(at / 850, 5); post(0) }
        }
      }

      # The hall has side walls that the barrier meets, so there is no way round its ends.
      if (place == "hall") for (at = -900; at <= 900; at += 3) {
        print "hit", -851, at
        print "hit", 851, at
      }
    }'
}

for kind in railing ledge ragged-ledge ledge-with-posts; do
  if [ $kind = railing ]; then verdict=3; else verdict=1; fi
  for shape in straight slanted wavy bent curved; do
    for place in open hall; do
      barrier $kind $shape $place > $shape-$kind-$place
      expect_exit_within 15 $verdict --replay $shape-$kind-$place --size 1801
    done
  done
done
