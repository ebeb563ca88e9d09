#!/bin/sh
# Replays long railings and ledges with the built program, $PROGRAM. Each run should take ten
# seconds or less, and the limit allows for a slow machine.
set -eu
. "$(dirname "$0")/helpers.sh"

# The reports run to megabytes, so they're compared by checksum.
expect_report() {
  if [ "$(cksum < out)" != "$1" ]; then echo "the report has changed: $(tail -n 2 out)"; exit 1; fi
}

# A post every 2 cells, from -$1 to $1, for $2 scans. The old map loses every tenth.
railing() {
  awk -v L="$1" -v S="$2" 'BEGIN {
    while (S--) {
      print "scan 0 0"
      for (x = -L; x <= L; x += 2) {
        print "hit", x, 300
        if (x % 20 == 0) for (i = 0; i < 3; i++) print "miss", x, 300
      }
    }
  }'
}

railing 2000 1 | expect_exit_within 30 3 --replay - --size 4096
expect_report '142622350 33826718'
railing 500 50 | expect_exit_within 30 3 --replay - --size 1001
expect_report '1500449320 2070244'

# The lowest of five beams hits a ledge, and the other four wear it off the old map.
ledge() {
  awk -v L="$1" -v S="$2" 'BEGIN {
    while (S--) {
      print "scan 0 0"
      for (x = -L; x <= L; x++) print "hit", x, L - 1
      for (beam = 0; beam < 4; beam++) for (x = -L; x <= L; x++) print "hit", x, L
    }
  }'
}

ledge 999 1 | expect_exit_within 30 1 --replay - --size 2049
expect_report '2096483571 8471707'
ledge 250 100 | expect_exit_within 30 1 --replay - --size 501
expect_report '560176985 520882'
