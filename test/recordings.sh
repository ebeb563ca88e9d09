#!/bin/sh
# Replays, saves and cuts real files with the built program, $PROGRAM, in an empty folder.
set -eu
. "$(dirname "$0")/helpers.sh"

# A saved drive replays to the same report, from a pipe or over its own file.
expect_exit 3 --scans 1000 --save drive
mv out report
cp drive original
cat drive | expect_exit 3 --replay -
cmp out report
expect_exit 3 --replay drive --save drive
cmp out report
cmp drive original

# An error at the very end leaves every file as it was, and no other behind.
mkdir saved
echo 'scan 1 1' > saved/kept
echo 'the battery died' >> drive
expect_exit 2 --replay drive --save saved/kept
expect_text err 'line 361001'
if [ "$(ls -A saved) $(cat saved/kept)" != 'kept scan 1 1' ]; then echo "a file changed"; exit 1; fi

expect_exit 101 --scans 1 --save absent/drive
expect_text err 'absent/drive'

# --cut refuses whatever a plain save does, in the same words, before it reads any of the drive.
mkfifo pipe
ln -s absent/drive dangling
ln -s circle circle
for target in absent/drive saved saved/kept/drive pipe dangling circle /dev/stdout; do
  expect_exit 101 --replay original --save $target
  mv err refusal
  echo 'scan 0 0' | { expect_exit 101 --replay - --cut --save $target; cat > unread; }
  cmp err refusal
  cmp out /dev/null
  expect_text unread 'scan 0 0'
done

# A recording needn't end, and a line can be of any length.
yes 'scan 0 0' | expect_exit 0 --replay - --scans 50000
expect_text out 'for 50,000 scans.'
{ printf 'scan 0 0 #'; head -c 50000000 /dev/zero; } | expect_exit 0 --replay -

# The largest scan, in a corner of the world, is cut on the largest map. It strands the robot.
awk 'BEGIN {
  far = 900000000
  print "scan", far, far
  print "hit", far, far
  for (i = 1; i < 10000; i++) print "miss", far - 2048, far - i % 2049
}' > largest
expect_exit 3 --replay largest --size 4096 --cut --save cut
expect_text out 'The cut has 1 scan, from scan 1.'
cmp cut largest

# A long wall that only the old map has lost is one gap, with thousands of mouths.
awk 'BEGIN {
  print "scan 0 0"
  for (x = -600; x <= 600; x++) for (i = 0; i < 4; i++) print (i ? "miss" : "hit"), x, 300
}' > wall
expect_exit 3 --replay wall --size 1201
expect_text out '1 passage is drawn above.'
