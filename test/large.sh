#!/bin/sh
# Runs a very crowded day through the built program, and checks the rules from the timeline alone.
set -eu
. "$(dirname "$0")/check_day.sh"

awk 'BEGIN {
  for (i = 0; i < 6; i++) print "deck d" i " at " 180 + i % 3 * 20
  print "carts 4"
  print "cooler holds 3 slows 4"
  for (i = 0; i < 9; i++)
    print "dough g" i " proof " 40 + i * 11 " tolerance " i * 3 " bake " 12 + i * 5 " at " 180 + i % 3 * 20
  for (i = 0; i < 20000; i++) {
    mix = i * 7919 % 170000
    printf "batch b%d of g%d mix %d:%02d+%d\n", i, i % 9, mix % 1440 / 60, mix % 60, mix / 1440
  }
}' > plan

check_day 20000 'move to the cooler' 'pushed back to'
