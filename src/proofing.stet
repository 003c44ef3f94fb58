// How far a batch's proof has run, and how long in the cooler would keep it from overproofing.
import ./plan { Dough, Positive, Slowdown }

// A batch's minutes outside the cooler and inside it, where it proofs `slowdown` times as slowly.
pub data Progress { warm: Int, cooled: Int = 0, slowdown: Positive = 1 }
  where warm >= 0 and cooled >= 0

// The proof has run at least the dough's minimum, and at most that plus its tolerance. Both sides
// are multiplied by `slowdown`, so that nothing is rounded.
pub spec fn is_within_tolerance(dough: Dough, warm: Int, cooled: Int, slowdown: Int) -> Bool {
  dough.proof * slowdown <= warm * slowdown + cooled <= (dough.proof + dough.tolerance) * slowdown
}

pub fn Progress.whole_minutes(self) -> Int { @warm + @cooled / @slowdown }

pub fn Progress.can_load(self, dough: Dough) -> Bool {
  claim result == is_within_tolerance(dough, @warm, @cooled, @slowdown)

  rounded_up = @warm + @cooled.ceil_div(@slowdown)
  dough.proof <= @whole_minutes() and rounded_up <= dough.proof + dough.tolerance
}

// Returns the fewest minutes in the cooler that let a batch be loaded `wait` minutes after it's
// mixed, or none if no stay does.
pub fn shortest_stay(dough: Dough, wait: Int, slowdown: Slowdown) -> Int? {
  require wait > dough.proof + dough.tolerance
  claim if result is some(stay) {
    0 < stay <= wait and is_within_tolerance(dough, wait - stay, stay, slowdown)
  }

  claim every shorter in 0..(result else wait + 1) {
    not is_within_tolerance(dough, wait - shorter, shorter, slowdown)
  }

  // No stay for a longer wait begins later.
  claim every warm: Int, cooled: Int {
    if is_reachable(dough, wait, slowdown)
        and warm >= 0
        and warm + cooled >= wait
        and is_within_tolerance(dough, warm, cooled, slowdown) {
      result is some(stay) and wait - stay >= warm
    }
  }

  // Every `slowdown` minutes in the cooler save all but one of those minutes.
  excess = wait - (dough.proof + dough.tolerance)
  stay = excess + excess.ceil_div(slowdown - 1)
  if stay > wait { return none }

  // With no tolerance, the stay that avoids overproofing may leave the batch just underproofed.
  progress = Progress { warm: wait - stay, cooled: stay, slowdown }
  if progress.can_load(dough) { stay } else { none }
}

// Every `slowdown` minutes in the cooler take `slowdown - 1` off the proof. With no tolerance, they
// have to take off just what the wait has to spare.
pub spec fn is_reachable(dough: Dough, wait: Int, slowdown: Slowdown) -> Bool {
  dough.tolerance > 0 or (wait - dough.proof) % (slowdown - 1) == 0
}

// Returns the first wait, from `wait` on, that a stay of whole minutes could suit.
pub fn next_reachable(dough: Dough, wait: Int, slowdown: Slowdown) -> Int {
  require wait >= dough.proof
  claim result >= wait and is_reachable(dough, result, slowdown)
  claim every warm: Int, cooled: Int {
    if wait <= warm + cooled < result { not is_within_tolerance(dough, warm, cooled, slowdown) }
  }

  if dough.tolerance > 0 { return wait }
  dough.proof + (wait - dough.proof).round_up(slowdown - 1)
}

// Returns the most minutes in the cooler that let a batch reach its minimum proof `wait` minutes
// after it's mixed.
pub fn longest_stay(dough: Dough, wait: Int, slowdown: Slowdown) -> Int {
  require wait >= dough.proof
  claim 0 <= result <= wait
  claim every stay in 0..=wait {
    (stay <= result) == ((wait - stay) * slowdown + stay >= dough.proof * slowdown)
  }

  spare = wait - dough.proof
  min(spare + spare / (slowdown - 1), wait)
}
