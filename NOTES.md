# Notes

## Open questions
- **Should the tries be compared after their last turns?** They're compared before, as the ticket
  says. So of two that lose as many, the earlier is kept, even if only the later one's losses could
  be saved by a last turn. Keeping to a replanned timeline can still, rarely, lose a batch that way.

## Rules that must always hold
1. A batch gets its deck and its cart together, or gets neither.
2. No deck and no cart ever has two batches.
3. No load is called for underproofed or overproofed: counting the recorded minutes, the batch's
   proof has run at least its minimum, and at most its minimum plus its tolerance.
4. A batch only goes on a deck that's set to its bake temperature.
5. A batch's cart is released before the batch is reported done.
6. Every batch that isn't done is baked once or reported lost. No mix is called for earlier than the
   lead asked.
7. The cooler never has more batches than it holds.
8. No recorded step is called for again, and nothing is called for before `now`.
9. No batch is sent to a deck that's down, or to a deck, a cart or a place in the cooler that's
   still in use.
10. If the floor did just what the morning's timeline said, replanning gives the same remaining
    steps, times, decks and carts, apart from "don't mix yet" lines.
11. A plan with no slack, or with `slack 0`, has each move to the cooler at the last minute that
    saves the batch.
12. Slack changes no mix time, load time, deck or cart, and never changes which batches are cooled,
    pushed back or lost.
13. No plan loses more batches than the better of the first two orders does, and if that loses none,
    its timeline is the one that's given.
14. No batch is reported lost if the decks, carts and cooler room that the others leave free could
    get it to a load within tolerance.
15. `--out` never replaces a file that holds any of a plan's lines.

## Other rules
- The cooler comes before a push-back, since it keeps the mix time that the lead asked for. A mix is
  pushed back only if the cooler can't keep the batch until its first chance to bake.
- A batch takes its soonest load, and doesn't use up its tolerance to spare another.
- A pushed-back batch keeps its turn, so on a full deck one extra batch pushes back each one after
  it.
- Two names are the same only if they're spelled with the same characters, so `Top` isn't `top`.
- A deck keeps its temperature all day.
- A batch keeps its cart for the whole bake, like its deck. A trip to the cooler needs no cart.
- Batches whose tolerances would run out in the same minute choose in the plan's order.
- A batch's times are never moved to suit one that chooses later, so the day isn't always the
  shortest possible.
- Carts are all alike, and so are decks at one temperature. A batch can be loaded if one of each is
  to spare in every minute of its bake. It keeps the first deck in the plan and the lowest cart that
  are free at its load. Batches that are loaded in one minute get them in the order that they chose.
- A deck, a cart or a place in the cooler can go to the next batch in the minute that it's freed.
- The cooler's places are all alike. It takes a batch if it has room in every minute of the stay.
- A stay in the cooler is one stretch of whole minutes that ends at the load. Before slack, it's as
  short as it can be. If no such stay gives a proof within the tolerance, which can happen with a
  tolerance of 0, an unmixed batch is pushed back.
- Slack is given once every batch has chosen, so it only uses room that no batch needs. A move comes
  sooner by as much of it as it can: not before the mix or `now`, not so soon that the batch would
  be underproofed at its load, and not back through a minute in which the cooler is full. So a dough
  with a tolerance of 0 gets none.
- If two batches want the same room as slack, the one that chose first gets all that it can, and the
  other has what's left.
- A mix is pushed back so far that the proof ends just as the batch is loaded.
- Within a minute, the timeline lists losses, then unloading, loading, push-backs, mixing and
  cooling. Lines of one kind are in the order that their batches chose. A batch that's already in
  the oven has nothing to choose, but keeps its usual turn for this.
- The timeline rounds a proof down to whole minutes. The tolerance is judged on the exact figure.
- A plan is refused if it repeats a name or a setting, has a control character outside a comment
  (a tab counts as a space), or has a batch whose temperature no deck is set to.
- Lines end with LF or CR LF. Any other kind of line break is refused, even in a comment.
- A number in a plan is at most 1,000,000, and a `+DAYS` at most 65,535, only so that nothing can
  overflow.
- Times know nothing of time zones or of a change to summer time.
- If `--minute` falls behind, as after the computer has slept, it prints the missed steps at once,
  with the times at which they were due.
- `--out` refuses to overwrite a file in which some line's first word is one that begins a plan's
  line, or one that it can't read to find out. For this, any kind of line break ends a line, any
  kind of space or a `#` ends a word, and the file needn't be all UTF-8. One that begins with
  UTF-16's byte order mark is read as that too. It replaces any other file whole or not at all.

When the plan says what has happened:
- Recorded steps stand, even if they were early or late, and a batch's furthest step counts. Slack
  doesn't move a recorded `cooled`.
- `--minute` begins its clock at `now`, and waits for the first step.
- A done batch holds nothing and has no lines.
- A loaded batch keeps its deck and cart until its bake ends, and is unloaded then, or at `now` if
  that's past.
- A cooled batch stays in the cooler until its first chance once its proof has reached the minimum.
  Until it has chosen, its place counts as taken. Its load says "from the cooler", even if it only
  went in at `now`.
- A mixed batch proofs from the recorded time. It may wait, or be cooled from `now` or later.
- An unmixed batch whose mix time is before `now` takes the first load that mixing from `now`
  allows, and is mixed so that its proof ends just then. Unless that's at `now`, it has a "don't mix
  yet" line at `now`.
- A deck that's down takes no load before the given time. A batch that's in it finishes baking.
- A try loses a mixed or cooled batch that can't get to its first chance within tolerance.
- Batches choose in the usual order, by the plan's mix times. If that loses any, they choose again
  with the mixed and cooled ones first, by recorded mix plus proof plus tolerance.
- If that loses any too, up to ten more orders are tried. Each is like the second, but the mixed and
  cooled batches with the latest recorded mix time choose among the unmixed ones, in the usual
  order. Then those with the latest two times do, and so on. Loaded and done batches' times don't
  count. Of all the tries, the earliest that loses fewest is kept.
- Then, before slack is given, each batch that the kept try lost has a last turn, in the order of
  choice. It takes the soonest load that it can reach within tolerance, with the decks, carts and
  cooler room that the others have left, and its stay follows the usual rules. For decks, carts,
  slack and the order of lines, it counts as having chosen last.
- A batch that has no such load is lost. It holds nothing, not even a place in the cooler that it's
  in, and has one line at `now`. The exit is still 0.
- The columns and the summary go by the lines shown. With no lines, the summary stands alone.
- These are refused, naming the later line if two clash: a record without `now`, or given twice; an
  unknown batch, deck or cart; a step after `now` or before that batch's earlier step; `cooled`
  without `mixed` or a cooler; a load at the wrong temperature; two batches that aren't done on one
  deck or cart; and more batches still in the cooler than it holds. A done batch's other lines are
  checked too.
- So are a `down` time more than 12 hours before `now`, and a `mixed`, `cooled` or `loaded` time
  more than 12 hours before its batch's planned mix, even if the batch is done. The message names
  the line with that time, wherever it stands, and suggests `+1`, even if that batch's steps are out
  of order too.
