#!/bin/sh
# Runs a very crowded day through the built program, and checks the rules from the timeline alone.
set -eu

awk 'BEGIN {
  for (i = 0; i < 6; i++) print "deck d" i " at " 180 + i % 3 * 20
  print "carts 4"
  print "cooler holds 3 slows 4"
  for (i = 0; i < 9; i++)
    print "dough g" i " proof " 40 + i * 11 " tolerance " i * 3 " bake " 12 + i * 5 " at " 180 + i % 3 * 20
  for (i = 0; i < 20000; i++) {
    mix = i * 7919 % 170000
    printf "batch b%d of g%d mix %d:%02d+%d\n", i, i % 9, mix % 1440 / 60, mix % 60, mix / 1440
  }
}' > plan

rules='
  function broken(rule) { print rule ": " $0; is_broken = 1; exit 1 }
  FILENAME == "plan" {
    if ($1 == "deck") setting[$2] = $4
    if ($1 == "dough") { proof[$2] = $4; tolerance[$2] = $6; bake[$2] = $8; heat[$2] = $10 }
    if ($1 == "batch") dough[$2] = $4
    next
  }
  $1 !~ /:/ { next }
  { split($1, part, /[:+]/); now = part[3] * 1440 + part[1] * 60 + part[2]; b = $2; g = dough[b] }
  $3 == "mix" { mixed[b] = now }
  $3 == "move" { cooled[b] = now; if (++in_cooler > 3) broken("the cooler is overfull") }
  $3 == "load" {
    cart[b] = $9 + 0
    if (on_deck[$5] != "" || on_cart[cart[b]] != "") broken("a deck or a cart has two batches")
    if (setting[$5] != heat[g]) broken("the deck is at the wrong temperature")
    proofed = now - mixed[b]
    if (b in cooled) { proofed -= (now - cooled[b]) * 3 / 4; in_cooler-- }
    if (proofed < proof[g] || proofed > proof[g] + tolerance[g]) broken("the proof is wrong")
    on_deck[$5] = b; on_cart[cart[b]] = b; loaded[b] = now
  }
  $3 == "unload" {
    if (now != loaded[b] + bake[g]) broken("the bake is the wrong length")
    sub(/,/, "", $5); on_deck[$5] = ""; on_cart[$8] = ""
  }
  $3 == "done" { if (on_cart[cart[b]] == b) broken("the cart is still held"); done++ }
  END { if (!is_broken && done != 20000) broken("only " done " batches were done") }
'
"$PROGRAM" plan > timeline
awk "$rules" plan timeline

grep -q 'move to the cooler' timeline
grep -q 'pushed back to' timeline

# Slack keeps those rules, and changes only the times of the moves and the proofs that follow them.
apart_from_slack() { sed 's/^[^ ]* *\(.* move to\)/\1/; s/\(from the cooler\),.*/\1/' "$1" | sort; }
apart_from_slack timeline > expected
for slack in 5 1000000; do
  sed "s/^cooler .*/& slack $slack/" plan | "$PROGRAM" - > eased
  awk "$rules" plan eased
  apart_from_slack eased | diff expected -
  if cmp -s timeline eased; then echo "slack $slack moved nothing"; exit 1; fi
done
