#!/bin/sh
# Saves with the built program, $PROGRAM, when nobody is reading its report. The file has to be as
# it was, or complete.
set -eu
. "$(dirname "$0")/helpers.sh"

# Descriptor 3 is a pipe whose reader has gone.
mkfifo pipe
true < pipe &
exec 3> pipe
wait

state_of() { if [ -e "$1" ]; then cksum < "$1"; else echo absent; fi; }

for options in '--scans 5' '--scans 200' '--seed 49 --scans 28 --cut' '--scans 98 --cut'; do
  if [ "$options" = '--scans 5' ]; then verdict=1; else verdict=3; fi
  expect_exit $verdict $options --save complete
  for exists in no yes; do
    rm -rf saved
    mkdir saved
    if [ $exists = yes ]; then echo 'scan 1 1' > saved/f; fi
    before=$(state_of saved/f)

    code=0
    "$PROGRAM" $options --save saved/f >&3 || code=$?
    if [ $code != 141 ]; then echo "$options: a closed pipe gave exit code $code"; exit 1; fi
    after=$(state_of saved/f)
    if [ "$after" != "$before" ] && [ "$after" != "$(state_of complete)" ]; then
      echo "$options: the file is neither as it was nor complete"
      exit 1
    fi

    # The next save removes any hidden file that was left.
    expect_exit 1 --scans 1 --save saved/f
    if [ "$(ls -A saved)" != f ]; then echo "$options: left $(ls -A saved)"; exit 1; fi
  done
done
