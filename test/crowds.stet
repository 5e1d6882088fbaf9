// Limits the time of the benchmark's crowds. Each takes a small part of the limit, unless the work
// for one caller grows with the number of others.

import tasks { Limits, StopReport }
import ../bench/crowds { Crowd }

const limits = Limits { cpu: :total(3s) }

fn main() {
  // These all wait for one worker. It takes this many to show even a memory move for each.
  check(Crowd {
    shape: :chain,
    size: 200_000,
    order: :rising,
    tasks_per_module: 1,
    has_head_start: true,
  })

  for crowd in Crowd.all(20_000) { check(crowd) }
}

fn check(crowd: Crowd) {
  tasks.isolated(limits: limits, () => crowd.build()) catch StopReport(stop) {
    Log.line("{crowd}")
    fail stop
  }
}
