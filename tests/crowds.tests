// What happens when a crowd of callers waits for a module whose owner is stopped.

import random
import reexports { Canceled, Module, exports_of }
import sim
import tasks { StopReport }

with reexports.Evaluator = reexports.new()

// A failure says whose loader gave it.
data Lost { caller: Int }

type Ending = lost(Int) | panicked | canceled

// Asks for a file of the caller's own, which takes lib/util. Each try of that takes a millisecond.
fn ask_in_own_unit(caller: Int, panics: Bool, time_limit: Duration) -> Ending {
  tasks.isolated(() => tasks.limit_waits(time_limit, () => {
    _ = exports_of("app/f{caller}", (path, edit module) => {
      if tasks.sleep(if path == "lib/util" { 1ms } else { 0s }) is not :woke { return }
      if path == "lib/util" {
        if panics { panic("a bug in the loader") }
        fail Lost { caller }
      }

      module.declare(path)
      module.reexport_all("lib/util")
    })
  })) catch e {
    return match e {
      Lost(lost) => :lost(lost.caller)
      StopReport(_) => :panicked
      Canceled(_) => :canceled
    }
  }

  panic("lib/util is missing")
}

test "each of a thousand callers ends in its own way, whichever others are canceled or panic" {
  set_time_limit(120s)
  sim.set_max_delay(0ms)
  var rng = random.new(each(0..4))
  rest = List.filled_by(1000, caller => caller).filter(caller => caller % 3 != 0)
  panickers = List.filled_by(rest.size / 10, at => rest[10 * at + 9])
  sim.allow_panics(panickers.size)

  // Half of the cancels come just as a try ends.
  limits =
    List.filled_by(1000, caller => if caller % 3 == 0 { 500us * (1 + rng.below(600)) } else { 1h })
  endings =
    tasks.map_index(1000, caller => ask_in_own_unit(caller, panickers.has(caller), limits[caller]))
  for caller in rest {
    expect endings[caller] == if panickers.has(caller) { :panicked } else { :lost(caller) }
  }

  // A few have had their try by the time that they'd be canceled.
  for caller in 0..1000 by 3 {
    expect endings[caller] is :canceled or endings[caller] == :lost(caller)
  }

  expect endings.count(ending => ending is :canceled) > 200

  exports = exports_of("app/f0", (path, edit module) => {
    expect path == "lib/util"
    module.declare("util")
  })

  expect exports.names() == ["app/f0", "util"]
}
