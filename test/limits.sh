#!/bin/sh
# Runs a plan whose numbers are as large as they may be, to show that nothing overflows.
set -eu

awk 'BEGIN {
  print "deck top at 1000000"
  print "carts 1000000"
  print "cooler holds 1000000 slows 1000000"
  print "dough slow proof 1000000 tolerance 1000000 bake 1000000 at 1000000"
  for (i = 0; i < 100; i++) print "batch b" i " of slow mix 23:59+65535"
}' > plan
"$PROGRAM" plan > timeline

# The deck is busy for 100 bakes from the end of the first proof, and only two batches can wait.
echo '100 batches done by 21:19+135674: 98 cooled, 0 pushed back.' > expected
tail -n 1 timeline | diff expected -

# The most slack leaves the summary as it was.
sed 's/^cooler .*/& slack 1000000/' plan | "$PROGRAM" - | tail -n 1 | diff expected -

# The slowest proof that a record can give: all of it is in the cooler, from the last minute.
cat >> plan <<'END'
now 23:59+65535
down top until 23:59+65535
mixed b0 at 23:59+65535
cooled b0 at 23:59+65535
loaded b1 at 23:59+65535 on top with cart 1000000
END
"$PROGRAM" plan > timeline
echo '100 batches done by 21:19+694510674: 96 cooled, 0 pushed back.' > expected
tail -n 1 timeline | diff expected -
sed 's/^cooler .*/& slack 1000000/' plan | "$PROGRAM" - | tail -n 1 | diff expected -

# With no tolerance, a stay only suits a load in every 999,999th minute, and a bake is one minute
# longer than that. So all but the first batch need a last turn, and take every second such load.
awk 'BEGIN {
  print "deck top at 1000000\ncarts 1000000\ncooler holds 1000000 slows 1000000\nnow 23:59+65535"
  print "dough exact proof 1000000 tolerance 0 bake 1000000 at 1000000"
  for (i = 0; i < 2000; i++)
    print "batch b" i " of exact mix 23:59+65535\nmixed b" i " at 23:59+65535"
}' | "$PROGRAM" - > timeline
echo '2,000 batches done by 00:01+2843311: 1999 cooled, 0 pushed back.' > expected
tail -n 1 timeline | diff expected -
