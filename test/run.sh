#!/bin/sh
# Runs the built program, $PROGRAM, in an empty folder.
set -eu
. "$(dirname "$0")/helpers.sh"

# A long drive wraps the grid many times, in every direction.
expect_exit 0 --patched --scans 5000
expect_text out 'The maps agreed in every cell'

expect_exit 3
expect_text out 'Scan 1: the maps first differ'
expect_text out 'only the old map leaves a passage open'
if grep -q '.\{81\}' out; then echo "a line is wider than 80 columns"; exit 1; fi

# Every passage that the summary counts is printed, even when one scan has several.
expect_exit 3 --scans 2000
expect_text out " $(grep -c 'leaves a passage open' out) passages are drawn above."

# A stranded robot is flagged and drawn, even on the largest map.
expect_exit 3 --seed 49 --scans 28 --size 4096
expect_text out 'Scan 28: only the old map has room for the robot where it stands, at (0, 12).'
expect_text out 'Only one map had room for the robot after 1 scan.'

# The largest map and the smallest.
expect_exit 3 --size 4096 --scans 20
border=$(sed -n 4p out)
if [ "${#border}" != 8198 ]; then echo "the two maps aren't 4,096 cells wide"; exit 1; fi
expect_exit 0 --size 4096 --scans 10 --patched
expect_exit 0 --size 4096 --scans 10 --patched --clear-footprint
expect_exit 0 --size 1
expect_exit 0 --size 1 --clear-footprint

# On a full disk, the drawings are lost, and it has to say so.
if [ -c /dev/full ]; then
  code=0
  "$PROGRAM" > /dev/full 2> err || code=$?
  if [ "$code" != 101 ]; then echo "a full disk gave exit code $code"; exit 1; fi
  expect_text err 'output was lost'
fi

expect_exit 2 --size 4097
expect_text err '--size'

expect_exit 0 --help
expect_text out usage
expect_text out --clear-footprint
