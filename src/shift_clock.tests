import sim

type Notes { lines: List<Text> = [] }

shared port Seen = Notes { add, all }

fn Notes.add(edit self, line: Str) { @lines.push(line) }
fn Notes.all(self) -> List<Text> { @lines }

with ShiftClock = new(0, 3), Seen = Notes {}

// Runs three tasks in many orders. Each dawdles in real time, which mustn't move the clock.
fn run_tasks(alarms: [List<Int>]) {
  simulate(only: [], () => {
    _ = tasks.all(
      () => run(minute => Seen.add("to {minute}")),
      () => tasks.each_index(3, task => {
        for minute in alarms[task] {
          wait_until(task, minute)
          sim.sleep(1h * (3 - task))
          Seen.add("{task} at {ShiftClock.now()}")
        }

        ShiftClock.leave(task)
      }),
    )
  })
}

test "the clock waits for every task, and skips to the next alarm" {
  run_tasks([[5, 90], [], [5, 7]])
  expect Seen.all() == ["to 5", "2 at 5", "0 at 5", "to 7", "2 at 7", "to 90", "0 at 90"]
}

test "a task that waits for the present minute goes after the others" {
  run_tasks([[5], [5], [5, 5]])
  expect Seen.all() == ["to 5", "2 at 5", "1 at 5", "0 at 5", "2 at 5"]
}

test "a canceled wait fails" {
  expect tasks.limit_waits(1s, () => wait_until(0, 5)) fails Stopped {}
}
