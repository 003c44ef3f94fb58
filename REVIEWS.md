# Reviews

## 2027-01-07, at a015739
**No bug found.** In five cases the program follows its rules but could hurt a user. They're below.

### What was tried
- 30,000 random plans, half of them under way, with and without slack, some past midnight. Every
  step of every timeline matched a minute-by-minute model written from NOTES.md.
- Each of those replanned at up to four points, after the floor had kept to its timeline. A
  morning's timeline always came back the same. A replanned one didn't always: see 1.
- Odd slacks and numbers, names in other scripts, CR LF, an empty plan, a plan given twice, and the
  timeline piped back in.
- `--out` onto the plan, links to it, a folder, a full disk and standard output. `--minute` with
  `now`, timed through a pipe, with odd lengths, and interrupted.
- 20,000 batches all due in one minute take 0.4 s, and 100,000 take under 10 s.

### For the owner to decide, worst first
The cases use these lines:

    deck top at 240
    cooler holds 1 slows 4
    dough baguette proof 60 tolerance 10 bake 25 at 240

1. **Keeping to a replanned timeline, and replanning again, can lose a batch.**

       carts 1
       dough country proof 90 tolerance 20 bake 45 at 240
       dough brioche proof 75 tolerance 15 bake 30 at 240
       batch a of country mix 04:55
       batch b of brioche mix 04:50
       batch c of baguette mix 05:15
       mixed a at 04:55
       mixed b at 04:55
       now 05:00

   This saves all three, and begins with `05:15 c mix baguette`. Do that, and replan with
   `now 05:15` and `mixed c at 05:15`. It prints `05:15 a lost`, though the first timeline still
   works, so good dough would be thrown away. Both answers follow the rules for who chooses first,
   and only the morning's timeline is promised again. In about 15,000 random replanned days, 19
   such second replans lost a batch, and about 1,000 changed in other ways.
   Should it try more orders before it gives a batch up?

2. **A batch can be lost for want of a place in a cooler that's empty.**

       carts 2
       deck low at 190
       dough brioche proof 75 tolerance 15 bake 30 at 190
       batch a of baguette mix 04:00
       batch b of brioche mix 03:45
       now 05:03
       down top until 05:20
       mixed a at 04:00
       mixed b at 03:45
       cooled b at 05:00

   It prints `05:03 a lost`, and loads b from the cooler in that same minute. Record that load, with
   the same `now`, and a is saved by a move at 05:06. The rule is that a cooled batch's place counts
   as taken until it has chosen. Should the place count as free from that batch's load?

3. **A time after midnight that lacks its `+1` is taken for the night before, with no warning.**
   With `carts 1` and `batch a of baguette mix 23:00`, the lines `now 23:50`, `mixed a at 23:00` and
   `down top until 01:00` send a to the broken deck at 00:00+1. Likewise, for a batch planned at
   00:30+1, `now 00:40+1` and `mixed b at 00:30` report ten-minute-old dough as lost. Should a time
   that's many hours before `now` get a warning?

4. **The timeline doesn't say when a move got less than its slack.** Take `carts 1`, `slack 5`, and
   baguettes a, b and c mixed at 04:00, 04:00 and 04:22. The moves of b at 05:00 and of c at 05:25
   read alike, but b has five minutes to spare and c has one, since the cooler is full until then.
   Moving c two minutes late loses it. Should the line give the last safe minute?

5. **Dough with a tolerance of 0 can be lost when a later load would save it.** Take `carts 1`, the
   baguette with `tolerance 0`, a batch of it mixed at 04:00, and `now 04:30`. With
   `down top until 05:01` it's lost, but with `down top until 05:03` it's cooled and baked. No stay
   of whole minutes gives the exact proof at its first chance. Should it take the next load that
   works?

## 2027-01-07, at 2cbce41
**No bug found.** This review looked where the one above didn't. It adds five cases for the owner,
numbered from 6, in which the program follows its rules but could hurt a user.

### What was tried
- A floor that doesn't keep to the timeline: 6,000 random mornings, replanned with one mix, move or
  load a little early or late. In 5,000 replans a move was late by no more than the slack that it
  got, and no load, deck or cart changed. For the other slips, see 6 and 7.
- 30,000 plans with random records and their lines shuffled, over half of them impossible. Each was
  accepted or refused as NOTES.md says, naming a line that's at fault. With their bytes damaged too,
  none made it panic.
- 40 decks and carts all changing hands in every minute, run 4,000 times on one to four busy cores.
  The timeline was always the same, and it never hung.
- 300 large runs, with a signal at a random moment. None exited with 0 and part of a timeline, and
  `--out` left the old file or the whole new one. Also 40 runs saving to one file at once, a named
  pipe, and `--minute` paused, or with its plan replaced, partway through.
- Plans that are cut short, joined from several files, in Latin-1 or UTF-16, or have no-break spaces
  or keywords as names.
- 20,000 batches in seven awkward shapes, such as a deck for each, or all of them in the cooler,
  take 2.5 s at most. 300,000 in a row take 2 s and 480 MB.

### For the owner to decide, worst first
The cases use these lines:

    deck top at 240
    carts 1
    dough baguette proof 60 tolerance 10 bake 25 at 240

6. **With slack, a move that's one minute early can lose another batch.**

       cooler holds 1 slows 4 slack 15
       batch a of baguette mix 04:00
       batch b of baguette mix 04:00
       batch c of baguette mix 04:40
       batch d of baguette mix 04:40

   This bakes all four, and moves b at 04:52, which leaves it only just proofed at its load. Record
   the four mixes, with `cooled b at 04:51` and `now 04:51`. Now b isn't ready until 05:27, the
   loads after it slip, and it prints `04:51 d lost`. Taking b out of the cooler a minute before its
   05:25 load would save all four, but a stay always ends at the load. On random mornings, a move
   that was one minute early lost a batch in none of 4,531 tries without slack, in 1% with
   `slack 5`, and in 4% with `slack 30`. Should slack stop short of the minimum proof, or should a
   batch be able to leave the cooler before its load?

7. **A load can be called for the last minute of its tolerance, and slack doesn't help a batch that
   only waits.** Take `cooler holds 1 slows 4 slack 5`, and baguettes a and b mixed at 04:00 and
   04:15. b waits beside an empty cooler until 05:25, and is `proofed 70 min`. One minute later,
   with `now 05:26`, `done a` and `mixed b at 04:15`, it's lost. The ticket does say that a batch
   that can wait isn't cooled, but nothing on the line shows that it has no time to spare. Should a
   load's line give its last safe minute, as case 4 asks for a move?

8. **`--out` overwrites a plan that's one of several files, or that has a mistake.** Keep the three
   lines above in `bakery`, and the batches in `today`. `cat bakery today | sequencer - --out today`
   replaces the batches with the timeline and exits with 0, since `today` isn't a valid plan by
   itself. The same goes for a file of the floor's records, and for another day's plan with one
   typo. Should it refuse any file that has a plan's lines in it?

9. **On the two nights when the clocks change, a proof is an hour out, with no warning.** Say they
   go forward at 02:00. With `batch a of baguette mix 01:50`, `mixed a at 01:50` and `now 03:10`,
   dough that's 20 minutes old is reported lost. When they go back, a batch that's mixed at 01:30
   before the change and loaded at 02:30 has had 120 minutes, and its line says 60. Only NOTES.md
   mentions summer time. Should README.md tell a night shift to keep to the old time all night?

10. **A load that wasn't recorded makes it report good dough as lost.** Take
    `cooler holds 1 slows 4`, baguettes a and b both mixed at 04:00 and recorded so,
    `cooled b at 05:05` and `now 05:10`. The floor loaded a at 05:00 as told, but that line is
    missing. It prints `05:10 b lost`, and calls for a to be loaded again. It can't know better, but
    the line about b gives no hint that a is the cause. Should a loss say when the batch's first
    chance was, and which batch is in its way?
