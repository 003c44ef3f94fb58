# Proof and Oven Sequencer

This is a command-line program for a bakery's production lead. You give it a plan of the day's
batches, and it writes a timeline to post. The timeline says when to mix, load and unload each
batch, and which oven deck and rack cart to use.

Each dough has a proofing time, and a tolerance past which it overproofs. When a batch's proof ends,
it needs a deck and a cart together. If it couldn't have both in time, the timeline sends it to the
cooler, and if the cooler can't keep it long enough, its mix is pushed back. If the day goes wrong,
you add what has happened to the plan, and the program replans the rest.

## Making a timeline

A plan is a text file. This one is examples/morning.plan:

    # The bakery
    deck top at 240
    deck low at 190
    carts 2
    cooler holds 1 slows 4

    # Times are in minutes
    dough baguette proof 60 tolerance 10 bake 25 at 240
    dough country  proof 90 tolerance 20 bake 45 at 240
    dough brioche  proof 75 tolerance 15 bake 30 at 190

    batch baguette-1 of baguette mix 04:00
    batch baguette-2 of baguette mix 04:00
    batch baguette-3 of baguette mix 04:00
    batch country-1  of country  mix 04:30
    batch brioche-1  of brioche  mix 04:00

Lines come in any order, and a name is one word. The cooler is optional: this one holds one batch,
and four minutes in it proof as much as one outside. For a time after the next midnight, write
`01:30+1`.

From the project's folder, build the program, which takes a few minutes, and give it the plan:

    stet release -o out/sequencer
    out/sequencer examples/morning.plan

It prints this timeline:

    04:00  baguette-3  don't mix yet: pushed back to 04:50
    04:00  baguette-1  mix baguette
    04:00  baguette-2  mix baguette
    04:00  brioche-1   mix brioche
    04:30  country-1   mix country
    04:50  baguette-3  mix baguette
    05:00  baguette-1  load deck top (240°) with cart 1, proofed 60 min
    05:05  baguette-2  move to the cooler until 05:25
    05:15  brioche-1   load deck low (190°) with cart 2, proofed 75 min
    05:25  baguette-1  unload deck top, release cart 1
    05:25  baguette-1  done
    05:25  baguette-2  load deck top (240°) with cart 1 from the cooler, proofed 70 min
    05:45  brioche-1   unload deck low, release cart 2
    05:45  brioche-1   done
    05:50  baguette-2  unload deck top, release cart 1
    05:50  baguette-2  done
    05:50  baguette-3  load deck top (240°) with cart 1, proofed 60 min
    06:15  baguette-3  unload deck top, release cart 1
    06:15  baguette-3  done
    06:15  country-1   load deck top (240°) with cart 1, proofed 105 min
    07:00  country-1   unload deck top, release cart 1
    07:00  country-1   done

    5 batches done by 07:00: 1 cooled, 1 pushed back.

The program exits with 1 for a mistake in the plan, 2 for a wrong option or a plan that can't be
read, and 3 if the timeline can't be written. A plan of `-` is read from standard input.

## Saving a timeline, or following it

The first of these commands saves the timeline, and the second plays the morning in nine seconds:

    out/sequencer examples/morning.plan --out timeline.txt
    out/sequencer examples/morning.plan --minute 50ms

`--out` replaces an old timeline, but refuses a file in which any line begins with one of a plan's
words, such as `batch` or `mixed`, and leaves it as it was. That counts as a wrong option.

`--minute` prints each step as it falls due, beginning with the first step at once. To follow a real
day, start it with `--minute 1m` at the time of the timeline's first line. If the plan has a `now`,
its clock begins there instead and waits for the first step, so start it as soon as the plan is
typed. With `--out` as well, the whole timeline is saved first.

## Slack

A move to the cooler is called at the last minute that saves the batch, so one that's a little late
can lose it. To give the floor some room to be late, end the cooler's line with a slack, in whole
minutes from 0 to 1,000,000:

    cooler holds 1 slows 4 slack 5

Each move then comes up to that much sooner. The batch stays until the same load, so it's a little
less proofed. In the morning above, two lines change:

    05:00  baguette-2  move to the cooler until 05:25
    05:25  baguette-2  load deck top (240°) with cart 1 from the cooler, proofed 66 min

Slack is given once every batch has its times, so it only uses room in the cooler that no batch
needs. A move gets less slack, or none, if more would put it before the batch's mix or before `now`,
leave the batch underproofed, or overfill the cooler. So a dough with a tolerance of 0 gets none. If
two batches want the same room, the one that chose first gets all that it can, and the other has
what's left.

## Replanning a day that's under way

Add the time and what has happened to the plan, in any order, and run it again:

    now 05:10
    down top until 05:40
    loaded baguette-1 at 05:00 on top with cart 1
    mixed baguette-2 at 04:00
    cooled baguette-2 at 05:05
    mixed brioche-1 at 04:00
    mixed country-1 at 04:30

`done BATCH` is for a batch that was baked or thrown away. A batch's furthest step is the one that
counts. `cooled` needs a `mixed` line, but `loaded` and `done` need no earlier one. The timeline
then has only what's left to do:

    05:10  baguette-2  lost: can't be loaded before it overproofs
    05:10  baguette-3  mix baguette
    05:15  brioche-1   load deck low (190°) with cart 2, proofed 75 min
    05:25  baguette-1  unload deck top, release cart 1
    ...
    4 batches done by 07:20: 1 cooled, 0 pushed back, 1 lost.

Dough that's mixed can wait or be cooled, but can't be pushed back, so it may be lost. The program
still exits with 0.

A record that can't be true is a mistake in the plan. So is a time that looks to have lost its `+1`,
because it's more than 12 hours early. For a `down` time, that's counted from `now`, so take out a
`down` line that's as old as that. For a `mixed`, `cooled` or `loaded` time, it's counted from the
batch's planned mix, even if the batch is done. Exactly 12 hours is accepted.

## Which batch goes first

The batches choose their times one after another. Each takes its first chance, which is the soonest
load after its proof for which those before it have left a deck and a cart. A mixed batch that can't
be kept within its tolerance until then is lost, so the program may try several orders:

1. In the usual order, the batch whose tolerance would run out first chooses first, going by the
   plan's mix times. In any order, a tie goes to the batch that's first in the plan.
2. If that loses any, the mixed and cooled batches choose before the rest, by when their tolerances
   would run out from their recorded mixes.
3. If that loses any too, up to ten more orders are tried. They're like the second, but the mixed
   and cooled batches with the latest mix time go back to their usual turns among the unmixed ones,
   then those with the latest two times do, and so on.

The earliest try that loses fewest is kept. Only then does each batch that it lost have a last turn,
in the same order. It takes the soonest load that it can reach within its tolerance, with the decks,
carts and room in the cooler that the others have left, and counts as having chosen last. Only a
batch that has no such load is reported lost. NOTES.md has the finer rules.

## Limits to know about

- The timeline doesn't say when a move got less than its slack, or that a load is at its last safe
  minute. Slack doesn't help a batch that only waits, so a load that's a minute late can lose it.
- A stay in the cooler ends at the load. So a move that's early can delay that load and lose another
  batch, and that happens more often with a large slack.
- The program knows nothing of time zones or summer time. On a night when the clocks change, keep to
  the old time all night.
- A load that isn't recorded can make another batch come out as lost, so record every load before
  you replan.
- Replanning again can still, rarely, lose a batch that the last timeline saved. That can happen if
  a last turn saved it, once a batch is in the cooler, after more than ten mixes, or after a mix in
  the same minute as one that was already recorded.
- Not every order is tried, so another order might have saved a batch that's reported lost.
- A `batch` or `now` line without its `+1` may go unnoticed, so check those yourself.

## What's proved, and what isn't

**Proved,** for every schedule that it makes (the rules are in src/schedule_rules.stet):
- Each batch that isn't done is either booked (given its times, deck and cart) or lost, exactly
  once. Only a mixed or cooled batch can be lost.
- A batch keeps its recorded mix and stay, or its recorded load, deck and cart. No other mix, stay
  or load is before `now`, and no other mix is earlier than the plan asks.
- At each load that's called for, the proof has run at least its minimum and at most that plus its
  tolerance, counting the recorded minutes and the cooler's slower ones.
- That load's deck is set to its temperature and isn't down. Neither its deck nor its cart has
  another batch during the bake, whether that one's load is recorded or called for.
- The cooler is never overfull, counting the batches that are in it already and aren't lost.
- On the first try, batches choose in the order that their tolerances would run out, going by the
  plan's mix times. The second has the mixed and cooled batches first, by when their tolerances
  would run out from their recorded mixes. Each of up to ten more leaves the batches of one more mix
  time, latest first, among the unmixed ones. The earliest try that loses fewest is kept.
- In a try, each batch that isn't lost is loaded at its first chance: the first minute, from `now`
  and after its proof, when those that chose before it have left a suitable deck and a cart for its
  whole bake.
- A batch is sent to the cooler only if its load is past its tolerance. Apart from slack, it stays
  no longer than it needs.
- A try pushes back a mix that isn't overdue, or loses a mixed batch, only if neither waiting nor a
  stay in the cooler gets it to its first chance within tolerance. The stay has to begin from `now`
  on, and needs a place that's free. A batch that's in the cooler already and has yet to choose
  counts as keeping its place all day.
- A try loses a cooled batch just when it would have overproofed by its first chance.
- If a mix is pushed back or overdue, its proof ends just at its load.
- The last turns change no other batch's times. They're taken in the order of choice, and a batch
  that's saved by one has the soonest load that fits in what's left, and counts as choosing last.
- No batch is lost if the decks, carts and cooler room that the others leave free could get it to
  any load within tolerance, by waiting or by one stay that ends at the load. No more are lost than
  in either of the first two orders.
- Decks and carts are handed out once the times are settled. There's always one of each for a load,
  and it gets the first suitable deck that's up, and the lowest cart, that no other batch has in
  that minute.
- Slack is given last, in the order that the batches chose. It only makes moves to the cooler
  sooner, by at most the slack, and never a recorded one.
- A move gets less than the whole slack only if one more minute would put it before the mix or
  `now`, underproof the batch or overfill the cooler.

None of this says that a lost batch couldn't have been saved by moving the others. Another order
might have done it.

Scheduling is also proved never to run forever. That it doesn't stop with an error instead, such as
an overflow, is only tested. The proofs start from the plan as it was read.

**Proved** of the tasks, which take each booked batch through its steps:
- On a day that runs to its end, each booking has one task, which reports each of its steps once,
  in its own batch's name, and none that the floor has recorded.
- A task waits for the booked minute before each step up to its load, and for its dough's bake time
  after the load before it lets go of its deck and cart. If the load is a recorded one whose bake
  has ended, it waits for `now`.
- A task asks only for the deck, the cart and the temperature that it was booked with.
- A claim takes both or neither, in that batch's name, and only after it has found the deck free and
  at that temperature, and the cart to be a cart and free. It's refused only if one of those isn't
  so. Nothing else takes a deck or a cart, and they're only freed as a pair.
- A task has taken its booked deck and cart, and not let go of them, when it reports the load. It
  has freed both before it reports the unloading or that it's done, and claims nothing afterward.
- The decks and carts start out free and as the plan gives them, and each remembers who took it.

These are about what one task asks and is told. That no other task gets in its way is only tested.

**Proved** of the timeline:
- It goes by the same plan and bookings as the tasks, and has a line for each step that it's given,
  with the time that the task reported and its batch's name. The journal, which keeps the reported
  steps until they're printed, loses and repeats none.
- A load names the booked deck, its temperature and the booked cart, and an unloading that deck and
  cart. So they name what the task took.
- The losses have one line for each lost batch, with `now` and that batch's name.

**Checked as it runs:** at every load, the proof is timed again from the minutes recorded or
reported for the mix, the move to the cooler and the load. The program stops with an error rather
than report a load outside its tolerance, or without its deck and cart. It's proved that no load
gets past those checks. That a real schedule never trips them is only tested.

**Only tested:**
- That the printed times are the booked ones, and that the day ends. Both rely on the bakery's clock
  to wake each task at its minute.
- That no other task gets in between finding a pair free and taking it. Simulations run the tasks in
  many orders. They check at every step that no deck or cart has two batches and that no batch has
  one without the other, and that each load and unloading line names what the batch held.
- That a floor that keeps to the morning's timeline is given the rest of it again. Generated days
  are replanned after each of their steps.
- That a floor that keeps to a replanned timeline is told of no more losses when it replans again,
  though the times may change. Generated days, whose doughs all have some tolerance, are followed up
  to their first move to the cooler. It can still, rarely, lose a batch that the timeline saved: if
  a last turn saved it, once a batch is in the cooler, after more than ten mixes, or after a mix in
  the same minute as one that was already recorded.
- That a whole schedule is the same with slack as without, apart from the times of its moves.
  Generated days are booked both ways and compared.
- That the plan's order breaks a tie between batches, and which of two batches that are loaded in
  one minute gets the first deck and cart.
- That every step and loss reaches the output, the order of the lines, how a time is written, the
  rest of the wording (with the times after "pushed back to" and "until"), and the summary. The
  whole output for generated plans, with and without records, is compared with a plain version's.
- Reading the plan, and refusing a record that can't be true, such as two batches on one deck, or
  a time that has lost its `+1`.
- `--out` and `--minute`.
