# Proof and Oven Sequencer

This is a command-line program for a bakery's production lead. You give it a plan of the day's
batches, and it writes a timeline to post. The timeline says when to mix, load and unload each
batch, and which oven deck and rack cart to use.

Each dough has a proofing time, and a tolerance past which it overproofs. When a batch's proof ends,
it needs a deck and a cart together. If it couldn't have both in time, the timeline sends it to the
cooler, and if the cooler can't keep it long enough, its mix is pushed back. If the day goes wrong,
you add what has happened to the plan, and the program replans the rest.

## Making a timeline

A plan is a text file. This one is examples/morning.plan:

    # The bakery
    deck top at 240
    deck low at 190
    carts 2
    cooler holds 1 slows 4

    # Times are in minutes
    dough baguette proof 60 tolerance 10 bake 25 at 240
    dough country  proof 90 tolerance 20 bake 45 at 240
    dough brioche  proof 75 tolerance 15 bake 30 at 190

    batch baguette-1 of baguette mix 04:00
    batch baguette-2 of baguette mix 04:00
    batch baguette-3 of baguette mix 04:00
    batch country-1  of country  mix 04:30
    batch brioche-1  of brioche  mix 04:00

Lines come in any order, and a name is one word. The cooler is optional: this one holds one batch,
and four minutes in it proof as much as one outside. For a time after the next midnight, write
`01:30+1`.

From the project's folder, build the program, which takes a few minutes, and give it the plan:

    stet release -o out/sequencer
    out/sequencer examples/morning.plan

It prints this timeline:

    04:00  baguette-3  don't mix yet: pushed back to 04:50
    04:00  baguette-1  mix baguette
    04:00  baguette-2  mix baguette
    04:00  brioche-1   mix brioche
    04:30  country-1   mix country
    04:50  baguette-3  mix baguette
    05:00  baguette-1  load deck top (240°) with cart 1, proofed 60 min
    05:05  baguette-2  move to the cooler until 05:25
    05:15  brioche-1   load deck low (190°) with cart 2, proofed 75 min
    05:25  baguette-1  unload deck top, release cart 1
    05:25  baguette-1  done
    05:25  baguette-2  load deck top (240°) with cart 1 from the cooler, proofed 70 min
    05:45  brioche-1   unload deck low, release cart 2
    05:45  brioche-1   done
    05:50  baguette-2  unload deck top, release cart 1
    05:50  baguette-2  done
    05:50  baguette-3  load deck top (240°) with cart 1, proofed 60 min
    06:15  baguette-3  unload deck top, release cart 1
    06:15  baguette-3  done
    06:15  country-1   load deck top (240°) with cart 1, proofed 105 min
    07:00  country-1   unload deck top, release cart 1
    07:00  country-1   done

    5 batches done by 07:00: 1 cooled, 1 pushed back.

The program exits with 1 for a mistake in the plan, 2 for a wrong option or a plan that can't be
read, and 3 if the timeline can't be written. A plan of `-` is read from standard input.

## Saving a timeline, or following it

The first of these commands saves the timeline, and the second plays the morning in nine seconds:

    out/sequencer examples/morning.plan --out timeline.txt
    out/sequencer examples/morning.plan --minute 50ms

`--out` replaces an old timeline, but refuses a file in which any line begins with one of a plan's
words, such as `batch` or `mixed`, and leaves it as it was. That counts as a wrong option.

`--minute` prints each step as it falls due, beginning with the first step at once. To follow a real
day, start it with `--minute 1m` at the time of the timeline's first line. If the plan has a `now`,
its clock begins there instead and waits for the first step, so start it as soon as the plan is
typed. With `--out` as well, the whole timeline is saved first.

## Slack

A move to the cooler is called at the last minute that saves the batch, so one that's a little late
can lose it. To give the floor some room to be late, end the cooler's line with a slack, in whole
minutes from 0 to 1,000,000:

    cooler holds 1 slows 4 slack 5

Each move then comes up to that much sooner. The batch stays until the same load, so it's a little
less proofed. Nothing else changes, and a recorded `cooled` time stands. In the morning above, a
slack of 5 changes two lines:

    05:00  baguette-2  move to the cooler until 05:25
    05:25  baguette-2  load deck top (240°) with cart 1 from the cooler, proofed 66 min

Slack is given once every batch has its times, so it only uses room in the cooler that no batch
needs. A move gets less slack, or none, if more would put it before the batch's mix or before `now`,
leave the batch underproofed, or overfill the cooler. So a dough with a tolerance of 0 gets none. If
two batches want the same room, the one that chose first gets all that it can, and the other has
what's left.

## Replanning a day that's under way

Add the time and what has happened to the plan, in any order, and run it again:

    now 05:10
    down top until 05:40
    loaded baguette-1 at 05:00 on top with cart 1
    mixed baguette-2 at 04:00
    cooled baguette-2 at 05:05
    mixed brioche-1 at 04:00
    mixed country-1 at 04:30

`done BATCH` is for a batch that was baked or thrown away. A batch's furthest step is the one that
counts. `cooled` needs a `mixed` line, but `loaded` and `done` need no earlier one. The timeline
then has only what's left to do:

    05:10  baguette-2  lost: can't be loaded before it overproofs
    05:10  baguette-3  mix baguette
    05:15  brioche-1   load deck low (190°) with cart 2, proofed 75 min
    05:25  baguette-1  unload deck top, release cart 1
    ...
    4 batches done by 07:20: 1 cooled, 0 pushed back, 1 lost.

Dough that's mixed can wait or be cooled, but can't be pushed back, so it may be lost. The program
still exits with 0.

A record that can't be true is a mistake in the plan. So is a time that looks to have lost its `+1`,
because it's more than 12 hours early. For a `down` time, that's counted from `now`, so take out a
`down` line that's as old as that. For a `mixed`, `cooled` or `loaded` time, it's counted from the
batch's planned mix, even if the batch is done. Exactly 12 hours is accepted.

## Which batch goes first

The batches choose their times one after another. Each takes its first chance, which is the soonest
load after its proof for which those before it have left a deck and a cart. A mixed batch that can't
be kept within its tolerance until then is lost, so the program may try several orders:

1. In the usual order, the batch whose tolerance would run out first chooses first, going by the
   plan's mix times. In any order, a tie goes to the batch that's first in the plan.
2. If that loses any, the mixed and cooled batches choose before the rest, by when their tolerances
   would run out from their recorded mixes.
3. If that loses any too, up to ten more orders are tried. They're like the second, but the mixed
   and cooled batches with the latest mix time go back to their usual turns among the unmixed ones,
   then those with the latest two times do, and so on.

The earliest try that loses fewest is kept. Only then does each batch that it lost have a last turn,
in the same order. It takes the soonest load that it can reach within its tolerance, with the decks,
carts and room in the cooler that the others have left, and counts as having chosen last. Only a
batch that has no such load is reported lost. NOTES.md has the finer rules.

## Limits to know about

- The timeline doesn't say when a move got less than its slack, or that a load is at its last safe
  minute. Slack gives no extra time to a batch that only waits.
- A stay in the cooler ends at the load. So a move that's early can delay that load and lose another
  batch, and that happens more often with a large slack.
- The program knows nothing of time zones or summer time. On a night when the clocks change, keep to
  the old time all night.
- A load that isn't recorded can make another batch come out as lost, so record every load before
  you replan.
- Replanning again can still, rarely, lose a batch that the last timeline saved. That can happen if
  a last turn saved it, once a batch is in the cooler, after more than ten mixes, or after a mix in
  the same minute as one that was already recorded.
- Not every order is tried, so another order might have saved a batch that's reported lost.
- A `batch` or `now` line without its `+1` may go unnoticed, so check those yourself.

## What's proved, and what's only tested

A proved rule holds for every plan. A tested one has been tried on examples and generated days.

**These rules are proved** of the times, decks and carts that the program chooses, once it has read
the plan:
- Each batch that isn't done gets one bake or is lost, and only mixed dough can be lost.
- No load is called for underproofed or overproofed.
- Each load that's called for has a cart, and a deck that's at the right temperature and isn't down.
  No other batch has either of them during the bake.
- The cooler is never overfull, leaving aside any lost batch that's still in it.
- Recorded steps stand. No new mix, move or load is before `now`, and no mix is called for earlier
  than you asked.
- A batch is only sent to the cooler if it can't wait for its load, and its move comes sooner than
  it has to by no more than the slack.
- No batch is lost if the decks, carts and cooler room that the others leave free could get it to a
  load, by waiting or by one stay in the cooler that ends at the load.

It's also proved that a batch takes its deck and cart together or not at all, and releases both
before it's reported done.

**Each load is also checked as the program runs.** It stops with an error rather than call for a
load that's outside its tolerance, or that doesn't have its deck and cart.

**These things are only tested:**
- The plan is read correctly, and its mistakes are refused.
- The printed timeline has every step, at the time that was chosen and in the right order, and its
  summary is right.
- The program reaches the end of the day without an error, and batches that run side by side never
  get in each other's way.
- Ties between batches are broken as described, and slack changes nothing but the times of the moves
  and the proofs that follow them.
- If the floor keeps to the morning's timeline, replanning gives the rest of it again. If it keeps
  to a replanned one, replanning loses no more batches, apart from the rare cases above.
- `--out` and `--minute` work as described.

The claims in the code say exactly what's proved, and go further than this list. For the schedule,
start at `book_day` in src/schedule.stet, whose terms are in src/schedule_rules.stet. The claims on
a batch's steps are in src/sequencer.stet and src/equipment.stet, and those on the printed lines are
in src/timeline.stet. `stet prove --list-claims` lists them all.
