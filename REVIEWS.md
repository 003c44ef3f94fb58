# Reviews

## 2027-01-07, at a015739
**No bug found.** In five cases the program follows its rules but could hurt a user. They're below.

### What was tried
- 30,000 random plans, half of them under way, with and without slack, some past midnight. Every
  step of every timeline matched a minute-by-minute model written from NOTES.md.
- Each of those replanned at up to four points, after the floor had kept to its timeline. A
  morning's timeline always came back the same. A replanned one didn't always: see 1.
- Odd slacks and numbers, names in other scripts, CR LF, an empty plan, a plan given twice, and the
  timeline piped back in.
- `--out` onto the plan, links to it, a folder, a full disk and standard output. `--minute` with
  `now`, timed through a pipe, with odd lengths, and interrupted.
- 20,000 batches all due in one minute take 0.4 s, and 100,000 take under 10 s.

### For the owner to decide, worst first
The cases use these lines:

    deck top at 240
    cooler holds 1 slows 4
    dough baguette proof 60 tolerance 10 bake 25 at 240

1. **Keeping to a replanned timeline, and replanning again, can lose a batch.**

       carts 1
       dough country proof 90 tolerance 20 bake 45 at 240
       dough brioche proof 75 tolerance 15 bake 30 at 240
       batch a of country mix 04:55
       batch b of brioche mix 04:50
       batch c of baguette mix 05:15
       mixed a at 04:55
       mixed b at 04:55
       now 05:00

   This saves all three, and begins with `05:15 c mix baguette`. Do that, and replan with
   `now 05:15` and `mixed c at 05:15`. It prints `05:15 a lost`, though the first timeline still
   works, so good dough would be thrown away. Both answers follow the rules for who chooses first,
   and only the morning's timeline is promised again. In about 15,000 random replanned days, 19
   such second replans lost a batch, and about 1,000 changed in other ways.
   Should it try more orders before it gives a batch up?

2. **A batch can be lost for want of a place in a cooler that's empty.**

       carts 2
       deck low at 190
       dough brioche proof 75 tolerance 15 bake 30 at 190
       batch a of baguette mix 04:00
       batch b of brioche mix 03:45
       now 05:03
       down top until 05:20
       mixed a at 04:00
       mixed b at 03:45
       cooled b at 05:00

   It prints `05:03 a lost`, and loads b from the cooler in that same minute. Record that load, with
   the same `now`, and a is saved by a move at 05:06. The rule is that a cooled batch's place counts
   as taken until it has chosen. Should the place count as free from that batch's load?

3. **A time after midnight that lacks its `+1` is taken for the night before, with no warning.**
   With `carts 1` and `batch a of baguette mix 23:00`, the lines `now 23:50`, `mixed a at 23:00` and
   `down top until 01:00` send a to the broken deck at 00:00+1. Likewise, for a batch planned at
   00:30+1, `now 00:40+1` and `mixed b at 00:30` report ten-minute-old dough as lost. Should a time
   that's many hours before `now` get a warning?

4. **The timeline doesn't say when a move got less than its slack.** Take `carts 1`, `slack 5`, and
   baguettes a, b and c mixed at 04:00, 04:00 and 04:22. The moves of b at 05:00 and of c at 05:25
   read alike, but b has five minutes to spare and c has one, since the cooler is full until then.
   Moving c two minutes late loses it. Should the line give the last safe minute?

5. **Dough with a tolerance of 0 can be lost when a later load would save it.** Take `carts 1`, the
   baguette with `tolerance 0`, a batch of it mixed at 04:00, and `now 04:30`. With
   `down top until 05:01` it's lost, but with `down top until 05:03` it's cooled and baked. No stay
   of whole minutes gives the exact proof at its first chance. Should it take the next load that
   works?
