#!/bin/sh
# Replans a very crowded day through the built program, and checks the rules from the timeline alone.
set -eu

# Of 20,000 batches, a tenth are done, a fifth are mixed, 40 are in the cooler and 30 in the oven.
awk 'function at(m) { return sprintf("%d:%02d+%d", m % 1440 / 60, m % 60, m / 1440) }
BEGIN {
  now = 20000
  print "now " at(now)
  for (i = 0; i < 60; i++) print "deck d" i " at " 180 + i % 3 * 20
  for (i = 0; i < 60; i += 4) print "down d" i " until " at(now + i * 3)
  print "carts 40"
  print "cooler holds 50 slows 4"
  for (i = 0; i < 9; i++)
    print "dough g" i " proof " 40 + i * 11 " tolerance " i * 3 " bake " 12 + i * 5 " at " 180 + i % 3 * 20
  for (i = 0; i < 20000; i++) {
    # A batch with a recorded time was planned for less than 12 hours after it.
    span = i < 70 || i % 10 == 1 || i % 10 == 2 ? 2500 : 17000
    print "batch b" i " of g" i % 9 " mix " at(now - 2000 + i * 7919 % span)
    if (i < 30) print "loaded b" i " at " at(now - i) " on d" i " with cart " 40 - i
    else if (i < 70) print "mixed b" i " at " at(now - i) "\ncooled b" i " at " at(now - i % 20)
    else if (i % 10 == 0) print "done b" i
    else if (i % 10 < 3) print "mixed b" i " at " at(now - i % 151)
  }
}' > plan

rules='
  function broken(rule) { print rule ": " $0; is_broken = 1; exit 1 }
  function minute(text) { split(text, part, /[:+]/); return part[3] * 1440 + part[1] * 60 + part[2] }
  FILENAME == "plan" {
    if ($1 == "now") start = minute($2)
    if ($1 == "deck") setting[$2] = $4
    if ($1 == "down") back[$2] = minute($4)
    if ($1 == "dough") { proof[$2] = $4; tolerance[$2] = $6; bake[$2] = $8; heat[$2] = $10 }
    if ($1 == "batch") dough[$2] = $4
    if ($1 == "mixed") mixed[$2] = minute($4)
    if ($1 == "cooled") { cooled[$2] = minute($4); in_cooler++ }
    if ($1 == "loaded") { loaded[$2] = minute($4); on_deck[$6] = $2; on_cart[$9] = $2 }
    if ($1 == "done") { over[$2] = 1; ended++ }
    next
  }
  $1 !~ /:/ { next }
  { now = minute($1); b = $2; g = dough[b] }
  now < start { broken("a step is before now") }
  b in over { broken("the batch is done or lost") }
  $3 == "mix" { if (b in mixed || b in loaded) broken("it is mixed already"); mixed[b] = now }
  $3 == "move" {
    if (b in cooled) broken("it is cooled already")
    cooled[b] = now
    if (++in_cooler > 50) broken("the cooler is overfull")
  }
  $3 == "load" {
    cart = $9 + 0
    if (b in loaded || !(b in mixed)) broken("it is loaded already, or is not mixed")
    if (on_deck[$5] != "" || on_cart[cart] != "") broken("a deck or a cart has two batches")
    if (setting[$5] != heat[g] || now < back[$5]) broken("the deck is wrong or down")
    proofed = now - mixed[b]
    if (b in cooled) { proofed -= (now - cooled[b]) * 3 / 4; in_cooler-- }
    if (proofed < proof[g] || proofed > proof[g] + tolerance[g]) broken("the proof is wrong")
    on_deck[$5] = b; on_cart[cart] = b; loaded[b] = now
  }
  $3 == "unload" {
    end = loaded[b] + bake[g]
    if (now != (end > start ? end : start)) broken("the bake is the wrong length")
    sub(/,/, "", $5)
    if (on_deck[$5] != b || on_cart[$8] != b) broken("it has another deck or cart")
    on_deck[$5] = ""; on_cart[$8] = ""
  }
  $3 == "lost:" { if (!(b in mixed)) broken("it is not mixed"); if (b in cooled) in_cooler-- }
  $3 == "lost:" || $3 == "done" { over[b] = 1; ended++ }
  END { if (!is_broken && ended != 20000) broken("only " ended " batches were done or lost") }
'
"$PROGRAM" plan > timeline
awk "$rules" plan timeline

for step in 'lost:' 'move to the cooler' 'pushed back to'; do grep -q "$step" timeline; done

# Slack keeps those rules, and changes only the times of the moves and the proofs that follow them.
apart_from_slack() { sed 's/^[^ ]* *\(.* move to\)/\1/; s/\(from the cooler\),.*/\1/' "$1" | sort; }
apart_from_slack timeline > expected
for slack in 5 1000000; do
  sed "s/^cooler .*/& slack $slack/" plan | "$PROGRAM" - > eased
  awk "$rules" plan eased
  apart_from_slack eased | diff expected -
  if cmp -s timeline eased; then echo "slack $slack moved nothing"; exit 1; fi
done
