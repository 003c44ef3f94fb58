#!/bin/sh
# Replans a very crowded day through the built program, and checks the rules from the timeline alone.
set -eu
. "$(dirname "$0")/check_day.sh"

# Of 20,000 batches, a tenth are done, a fifth are mixed, 40 are in the cooler and 30 in the oven.
awk 'function at(m) { return sprintf("%d:%02d+%d", m % 1440 / 60, m % 60, m / 1440) }
BEGIN {
  now = 20000
  print "now " at(now)
  for (i = 0; i < 60; i++) print "deck d" i " at " 180 + i % 3 * 20
  for (i = 0; i < 60; i += 4) print "down d" i " until " at(now + i * 3)
  print "carts 40"
  print "cooler holds 50 slows 4"
  for (i = 0; i < 9; i++)
    print "dough g" i " proof " 40 + i * 11 " tolerance " i * 3 " bake " 12 + i * 5 " at " 180 + i % 3 * 20
  for (i = 0; i < 20000; i++) {
    # A batch with a recorded time was planned for less than 12 hours after it.
    span = i < 70 || i % 10 == 1 || i % 10 == 2 ? 2500 : 17000
    print "batch b" i " of g" i % 9 " mix " at(now - 2000 + i * 7919 % span)
    if (i < 30) print "loaded b" i " at " at(now - i) " on d" i " with cart " 40 - i
    else if (i < 70) print "mixed b" i " at " at(now - i) "\ncooled b" i " at " at(now - i % 20)
    else if (i % 10 == 0) print "done b" i
    else if (i % 10 < 3) print "mixed b" i " at " at(now - i % 151)
  }
}' > plan

check_day 20000 'lost:' 'move to the cooler' 'pushed back to'
