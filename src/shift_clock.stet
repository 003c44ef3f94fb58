// The bakery's clock, which the batches' tasks wait on. It moves on only when all of them are
// waiting, so no batch misses its minute however slow the computer is, and a day can be run at any
// speed. Tasks that are due in the same minute run together, in any order.
import tasks

// The task was canceled while it waited.
pub data Stopped {}

pub Stopped is Shown {
  fn text(self) -> LogLine { "the day was interrupted" }
}

const all_waiting = tasks.Notify.new()
const alarm_rang = tasks.Notify.new()

data Alarm { minute: Int, task: Size }

// `awake` has the tasks that are neither waiting for an alarm nor finished.
pub type Alarms { minute: Int, awake: Set<Int>, pending: Heap<Alarm> = Heap() }

pub shared port ShiftClock = Alarms { now, set_alarm, leave, is_awake, is_idle, next_alarm, ring }

// Returns a clock for the tasks 0 to `task_count` - 1, each of which has to end by calling `leave`.
pub fn new(minute: Int, task_count: Size) -> Alarms {
  Alarms { minute, awake: Set.of(List.filled_by(task_count, task => task)) }
}

// Waits until the clock shows `minute`. If it does already, this waits until the other tasks have
// had their turns in that minute.
pub fn wait_until(task: Size, minute: Int) {
  ShiftClock.set_alarm(task, minute)
  if not alarm_rang.derive(task).wait_until(() => ShiftClock.is_awake(task)) { fail Stopped {} }
}

// Drives the clock until every task has left. It calls `before_moving` with each minute that it's
// about to move to, once all the work of the earlier minutes is over.
pub fn run<E>(before_moving: fn(Int) fails E) fails E | Stopped {
  loop {
    if not all_waiting.wait_until(() => ShiftClock.is_idle()) { fail Stopped {} }
    minute = ShiftClock.next_alarm() else return
    if minute > ShiftClock.now() { before_moving(minute) }
    ShiftClock.ring(minute)
  }
}

fn Alarms.now(self) -> Int uses nothing { @minute }

fn Alarms.is_awake(self, task: Size) -> Bool uses nothing { @awake.has(task) }

fn Alarms.is_idle(self) -> Bool uses nothing { @awake.is_empty() }

fn Alarms.next_alarm(self) -> Int? uses nothing { @pending.peek()?.minute }

fn Alarms.set_alarm(edit self, task: Size, minute: Int) {
  if minute < @minute { panic("an alarm is never set for a minute that has passed") }
  @pending.push(Alarm { minute, task }, is_sooner)
  @leave(task)
}

fn Alarms.leave(edit self, task: Size) {
  @awake.swap_remove(task)
  if @is_idle() { all_waiting.wake_all() }
}

fn Alarms.ring(edit self, minute: Int) {
  @minute = minute
  while @next_alarm() == minute and @pending.pop(is_sooner) is some(alarm) {
    @awake.add(alarm.task)
    alarm_rang.derive(alarm.task).wake_all()
  }
}

fn is_sooner(a: Alarm, b: Alarm) -> Bool { a.minute < b.minute }
