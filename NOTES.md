# Notes

## Open questions
- **When is the cooler used, and when is a mix pushed back?** The spec allows either. The cooler
  comes first, since it keeps the mix time that the lead asked for. A mix is pushed back only if
  the cooler can't save the batch. Dough can't be unmixed, so both are decided before the day starts.
- **How much does the cooler slow a proof, and how much does it hold?** The plan says. Minutes in
  the cooler count toward the proof at that slower rate, so a batch can't stay there forever.
- **Can a deck change its temperature during the day?** Taken as no.
- **How long does a batch keep its cart?** Taken as the whole bake, like its deck. A trip to the
  cooler needs no cart.
- **Does the sequencer hear from the bakery floor?** Taken as no. It assumes that each step happens
  at the minute that it calls for it.

## Rules that must always hold
1. A batch gets its deck and its cart together, or gets neither.
2. No deck and no cart ever has two batches.
3. No batch is loaded underproofed or overproofed: its proof has run at least its minimum, and at
   most its minimum plus its tolerance.
4. A batch only goes on a deck that's set to its bake temperature.
5. A batch's cart is released before the batch is reported done.
6. Every batch in the plan is baked once, and is never mixed earlier than the lead asked.
7. The cooler never has more batches than it holds.
