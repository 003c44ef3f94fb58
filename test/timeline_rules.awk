# Checks the rules from a plan and its timeline alone, for a day that's under way or hasn't begun.
# Usage: awk -v batches=COUNT -f timeline_rules.awk PLAN TIMELINE

function broken(rule) { print rule ": " $0; is_broken = 1; exit 1 }
function minute(text) { split(text, part, /[:+]/); return part[3] * 1440 + part[1] * 60 + part[2] }

FILENAME == ARGV[1] {
  if ($1 == "now") start = minute($2)
  if ($1 == "deck") setting[$2] = $4
  if ($1 == "down") back[$2] = minute($4)
  if ($1 == "cooler") { places = $3; slowdown = $5 }
  if ($1 == "dough") { proof[$2] = $4; tolerance[$2] = $6; bake[$2] = $8; heat[$2] = $10 }
  if ($1 == "batch") dough[$2] = $4
  if ($1 == "mixed") { mixed[$2] = minute($4); was_mixed[$2] = 1 }
  if ($1 == "cooled") { cooled[$2] = minute($4); in_cooler++ }
  if ($1 == "loaded") { loaded[$2] = minute($4); cart[$2] = $9; on_deck[$6] = $2; on_cart[$9] = $2 }
  if ($1 == "done") { over[$2] = 1; ended++ }
  next
}

$1 !~ /:/ { next }
{ now = minute($1); b = $2; g = dough[b] }
now < start { broken("a step is before now") }
b in over { broken("the batch is done or lost") }
$3 == "mix" { if (b in mixed || b in loaded) broken("it is mixed already"); mixed[b] = now }
$3 == "move" {
  if (b in cooled) broken("it is cooled already")
  cooled[b] = now
  if (++in_cooler > places) broken("the cooler is overfull")
}
$3 == "load" {
  cart[b] = $9 + 0
  if (b in loaded || !(b in mixed)) broken("it is loaded already, or is not mixed")
  if (on_deck[$5] != "" || on_cart[cart[b]] != "") broken("a deck or a cart has two batches")
  if (setting[$5] != heat[g] || now < back[$5]) broken("the deck is wrong or down")
  proofed = now - mixed[b]
  if (b in cooled) { proofed -= (now - cooled[b]) * (slowdown - 1) / slowdown; in_cooler-- }
  if (proofed < proof[g] || proofed > proof[g] + tolerance[g]) broken("the proof is wrong")
  on_deck[$5] = b; on_cart[cart[b]] = b; loaded[b] = now
}
$3 == "unload" {
  end = loaded[b] + bake[g]
  if (now != (end > start ? end : start)) broken("the bake is the wrong length")
  sub(/,/, "", $5)
  if (on_deck[$5] != b || on_cart[$8] != b) broken("it has another deck or cart")
  on_deck[$5] = ""; on_cart[$8] = ""
}
$3 == "done" { if (on_cart[cart[b]] == b) broken("the cart is still held") }
$3 == "lost:" { if (!(b in was_mixed)) broken("no mix is recorded"); if (b in cooled) in_cooler-- }
$3 == "lost:" || $3 == "done" { over[b] = 1; ended++ }

END { if (!is_broken && ended != batches) broken("only " ended " batches were done or lost") }
