// What the batches' tasks have done, kept until the minute in which they did it is over.
import ./proofing { Progress }

pub type Step = pushed_back | mixed | cooled | loaded(Progress) | unloaded | done

// `batch` is an index into the day's bookings.
pub data Event { minute: Int, batch: Size, step: Step }

pub type Events { pending: List<Event> = [] }

pub shared port Journal = Events { record, take_all }

pub fn new() -> Events { Events {} }

fn Events.record(edit self, event: Event) {
  claim @pending == old @pending + [event]

  @pending.push(event)
}

// Returns the events in an order that doesn't depend on which task happened to run first.
fn Events.take_all(edit self) -> List<Event> {
  claim is_permutation(result, old @pending) and @pending.is_empty()

  replace(edit @pending, []).sorted_by(event => (event.minute, rank(event.step), event.batch))
}

// Within a minute, a step that frees something comes before the steps that may need it. Steps of
// one rank stay in the order in which the batch took them.
table rank(step: Step) -> Int {
  :unloaded or :done => 0
  :loaded(_)         => 1
  :pushed_back       => 2
  :mixed             => 3
  :cooled            => 4
}
