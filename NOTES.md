# Notes

## Rules that must always hold
1. A batch gets its deck and its cart together, or gets neither.
2. No batch is sent where there's no room for it. A deck or a cart never has two batches, a deck
   that's down takes no load, and the cooler never has more batches than it holds.
3. No load is called for underproofed or overproofed: counting the recorded minutes, the batch's
   proof has run at least its minimum, and at most its minimum plus its tolerance.
4. A batch only goes on a deck that's set to its bake temperature.
5. A batch's cart is released before the batch is reported done.
6. Every batch that isn't done is baked once or reported lost. None is reported lost if the decks,
   carts and cooler room that the others leave free could get it to a load within tolerance.
7. No recorded step is called for again, nothing is called for before `now`, and no mix is called
   for earlier than the lead asked.
8. If the floor did just what the morning's timeline said, replanning gives the same remaining
   steps, times, decks and carts, apart from "don't mix yet" lines.
9. Slack changes no mix time, load time, deck or cart, and never changes which batches are cooled,
   pushed back or lost.
10. `--out` never replaces a file that holds any of a plan's lines.

## Other rules
These are the rules that neither SPEC.md nor README.md gives.

### Times
- A batch's times are never moved to suit one that chooses later, even within its tolerance, so the
  day isn't always the shortest possible.
- A mix is pushed back so far that the proof ends just as the batch is loaded. The batch keeps its
  turn, so on a full deck one extra batch pushes back each one after it.
- A deck, a cart or a place in the cooler can go to the next batch in the minute that it's freed.

### Decks and carts
- A deck keeps its temperature all day.
- A batch keeps its cart for the whole bake, like its deck. A trip to the cooler needs no cart.
- Carts are all alike, and so are decks at one temperature. A batch can be loaded if one of each is
  to spare in every minute of its bake. It keeps the first deck in the plan and the lowest cart that
  are free at its load. Batches that are loaded in one minute get them in the order that they chose.

### The cooler
- The cooler's places are all alike. It takes a batch if it has room in every minute of the stay.
- A stay is one stretch of whole minutes. If no such stay gives a proof within the tolerance, which
  can happen with a tolerance of 0, an unmixed batch is pushed back.

### A day that's under way
- Recorded steps stand, even if they were early or late.
- An unmixed batch whose mix time is before `now` takes the first load that mixing from `now`
  allows, and is mixed so that its proof ends just then. Unless that's at `now`, it has a "don't mix
  yet" line at `now`.
- A mixed batch proofs from the recorded time.
- A cooled batch stays in the cooler until its first chance once its proof has reached the minimum.
  Until it has chosen, its place counts as taken. Its load says "from the cooler", even if it only
  went in at `now`.
- A loaded batch keeps its deck and cart until its bake ends, even if the deck is down. It's
  unloaded then, or at `now` if that's past.
- A done batch holds nothing and has no lines. A lost batch holds nothing either, not even a place
  in the cooler that it's in, and has one line at `now`.

### The timeline
- Within a minute, the timeline lists losses, then unloading, loading, push-backs, mixing and
  cooling. Lines of one kind are in the order that their batches chose. A batch that's already in
  the oven has nothing to choose, but keeps its usual turn for this.
- The timeline rounds a proof down to whole minutes. The tolerance is judged on the exact figure.
- The columns and the summary go by the lines shown. With no lines, the summary stands alone.

### Mistakes in a plan
- Two names are the same only if they're spelled with the same characters, so `Top` isn't `top`.
- A plan is refused if it repeats a name or a setting, has a control character outside a comment
  (a tab counts as a space), or has a batch whose temperature no deck is set to.
- Lines end with LF or CR LF. Any other kind of line break is refused, even in a comment.
- A number in a plan is at most 1,000,000, and a `+DAYS` at most 65,535, only so that nothing can
  overflow.
- These records are refused, naming the later line if two clash: a record without `now`, or given
  twice; an unknown batch, deck or cart; a step after `now` or before that batch's earlier step;
  `cooled` without a cooler; a load at the wrong temperature; two batches that aren't done on one
  deck or cart; and more batches still in the cooler than it holds. A done batch's other lines are
  checked too.
- The message about a missing `+1` names the line with that time, wherever it stands, and is given
  even if that batch's steps are out of order too.

### Options
- If `--minute` falls behind, as after the computer has slept, it prints the missed steps at once,
  with the times at which they were due.
- When `--out` looks for a plan's words in a file, any kind of line break ends a line, any kind of
  space or a `#` ends a word, and the file needn't be all UTF-8. One that begins with UTF-16's byte
  order mark is read as that too. A file that it can't read is left alone. It replaces any other
  file whole or not at all.
