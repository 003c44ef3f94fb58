# Notes

## Open questions
- **When is the cooler used, and when is a mix pushed back?** The spec allows either. The cooler
  comes first, since it keeps the mix time that the lead asked for. A mix is pushed back only if
  the cooler can't keep the batch until its first chance to bake. Dough can't be unmixed, so both
  are decided before the day starts.
- **Should a batch use up its tolerance to spare another?** Taken as no: the one whose tolerance
  runs out first gets its soonest load. With one deck, a rye that may load from 05:10 to 05:20 goes
  in at 05:10. So a 20-minute bun that's ready at 05:00, and can wait until 05:25, is cooled or
  pushed back, though loading it first would suit both. The alternative is to search other orders.
- **Does a pushed-back batch keep its turn?** Taken as yes, so on a full deck one extra batch pushes
  back each one after it. The alternative is to fit it in after the rest, which moves fewer mixes,
  but may move that one by hours.
- **When are two names the same?** Taken as only when they're spelled with the same characters. So
  `Top` and `top` are two decks, and so are two that look alike, such as `crème` with its accent
  typed in two ways. The alternative is to refuse those as repeats.
- **How much does the cooler slow a proof, and how much does it hold?** The plan says. Minutes in
  the cooler count toward the proof at that slower rate, so a batch can't stay there forever.
- **Can a deck change its temperature during the day?** Taken as no.
- **How long does a batch keep its cart?** Taken as the whole bake, like its deck. A trip to the
  cooler needs no cart.
- **Does the sequencer hear from the bakery floor?** Taken as no. It assumes that each step happens
  at the minute that it calls for it.

## Rules that must always hold
1. A batch gets its deck and its cart together, or gets neither.
2. No deck and no cart ever has two batches.
3. No batch is loaded underproofed or overproofed: its proof has run at least its minimum, and at
   most its minimum plus its tolerance.
4. A batch only goes on a deck that's set to its bake temperature.
5. A batch's cart is released before the batch is reported done.
6. Every batch in the plan is baked once, and is never mixed earlier than the lead asked.
7. The cooler never has more batches than it holds.

## Other rules
- Batches whose tolerances would run out in the same minute choose in the plan's order.
- A batch's times are never moved to suit one that chooses later, so the day isn't always the
  shortest possible.
- Carts are all alike, and so are decks at one temperature. A batch can be loaded if one of each is
  to spare in every minute of its bake. It keeps the first deck in the plan and the lowest cart that
  are free at its load. Batches that are loaded in one minute get them in the order that they chose.
- A deck, a cart or a place in the cooler can go to the next batch in the minute that it's freed.
- The cooler's places are all alike. It takes a batch if it has room in every minute of the stay.
- A stay in the cooler is one stretch of whole minutes that ends at the load, and is as short as it
  can be. If no such stay gives a proof within the tolerance, which can happen with a tolerance of
  0, the mix is pushed back.
- A mix is pushed back so far that the proof ends just as the batch is loaded.
- Within a minute, the timeline lists unloading, then loading, push-backs, mixing and cooling.
- The timeline rounds a proof down to whole minutes. The tolerance is judged on the exact figure.
- A plan is refused if it repeats a name or a setting, has a control character outside a comment
  (a tab counts as a space), or has a batch whose temperature no deck is set to.
- Lines end with LF or CR LF. Any other kind of line break is refused, even in a comment.
- A number in a plan is at most 1,000,000, and a `+DAYS` at most 65,535, only so that nothing can
  overflow.
- Times know nothing of time zones or of a change to summer time.
- If `--minute` falls behind, as after the computer has slept, it prints the missed steps at once,
  with the times at which they were due.
- `--out` refuses to overwrite a file that holds a valid plan, this day's or another's, or one that
  it can't read to find out. It replaces any other file whole or not at all.
