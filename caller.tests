// When a caller whose loader never waits lets other tasks run, and notices a cancel.

import sim

with Evaluator = new()

// Keeps the core busy for a second whenever a solve ends, so that a deadline can fall between two.
type SlowSolves {}

SlowSolves is Interference {
  fn at(self, point: Point) {
    if point is :before_publish_set { sim.block_core(1s) }
  }
}

const chain_size: ModuleId = 20

// Asks for the head of a chain, where every load and every solve takes a second and never waits.
// All of the loads come first, and the last module needs no solve.
fn settle_slow_chain() fails Canceled {
  with Interference = SlowSolves {}, Evaluator = Watched {} {
    _ = exports_of(path_of(0), (path, edit module) => {
      sim.block_core(1s)
      if module_at(path) + 1 < chain_size { module.reexport_all(path_of(module_at(path) + 1)) }
    })
  }
}

test "a caller that never waits lets other tasks run before every eighth load or solve" {
  sim.set_max_delay(0ms)
  start = Clock.monotonic()
  var turns = List<Int>()
  tasks.cancel_when(
    () => while tasks.sleep(0s) is :woke {
      turns.push_unique((Clock.monotonic() - start).seconds())
    },
    () => {
      settle_slow_chain() catch Canceled {} {}
    },
  )

  // The last turn comes when all 39 steps are over.
  expect turns.filter(second => second > 0) == [8, 16, 24, 32, 39]
}

test "a caller that never waits starts no load or solve after its deadline" {
  sim.set_max_delay(0ms)
  steps = each(1..2 * Int(chain_size) - 1)
  start = Clock.monotonic()
  expect tasks.limit_waits(1s * steps - 500ms, settle_slow_chain) fails Canceled {}
  expect (Clock.monotonic() - start).seconds() == steps
}
