// What happens when a crowd of callers waits for a module whose owner is stopped.

import random
import reexports { Canceled, Module, exports_of }
import sim
import tasks { StopReport }
import ../test/support/projects { Project, Statement }
import ../test/support/tally { Counts, Tally }

with reexports.Evaluator = reexports.new(), Tally = Counts.new()

// A failure says whose loader gave it.
data Lost { caller: Int }

type Ending = lost(Int) | panicked | canceled

// Asks for a file of the caller's own, which takes lib/util. Each try of that takes a millisecond.
fn ask_in_own_unit(caller: Int, panics: Bool, time_limit: Duration) -> Ending {
  tasks.isolated(() => tasks.limit_waits(time_limit, () => {
    _ = exports_of("app/f{caller}", (path, edit module) => {
      if tasks.sleep(if path == "lib/util" { 1ms } else { 0s }) is not :woke { return }
      if path == "lib/util" {
        if panics { panic("a bug in the loader") }
        fail Lost { caller }
      }

      module.declare(path)
      module.reexport_all("lib/util")
    })
  })) catch e {
    return match e {
      Lost(lost) => :lost(lost.caller)
      StopReport(_) => :panicked
      Canceled(_) => :canceled
    }
  }

  panic("lib/util is missing")
}

test "each of a thousand callers ends in its own way, whichever others are canceled or panic" {
  set_time_limit(120s)
  sim.set_max_delay(0ms)
  var rng = random.new(each(0..4))
  rest = List.filled_by(1000, caller => caller).filter(caller => caller % 3 != 0)
  panickers = List.filled_by(rest.size / 10, at => rest[10 * at + 9])
  sim.allow_panics(panickers.size)

  // Half of the cancels come just as a try ends.
  limits =
    List.filled_by(1000, caller => if caller % 3 == 0 { 500us * (1 + rng.below(600)) } else { 1h })
  endings =
    tasks.map_index(1000, caller => ask_in_own_unit(caller, panickers.has(caller), limits[caller]))
  for caller in rest {
    expect endings[caller] == if panickers.has(caller) { :panicked } else { :lost(caller) }
  }

  // A few have had their try by the time that they'd be canceled.
  for caller in 0..1000 by 3 {
    expect endings[caller] is :canceled or endings[caller] == :lost(caller)
  }

  expect endings.count(ending => ending is :canceled) > 200

  exports = exports_of("app/f0", (path, edit module) => {
    expect path == "lib/util"
    module.declare("util")
  })

  expect exports.names() == ["app/f0", "util"]
}

type Trouble = fails_load | panics | times_out

// Some modules are broken for their first so many tries, and "slow" takes an hour to load.
data Build { project: Project, bad_tries: Map<Text, Int>, troubles: List<Trouble> }

const shared_count = 8

// Each caller has a file of its own, which takes a shared module, and for a few, "slow" too.
fn Build.random(edit rng: random.Rng, callers: Size) -> Build {
  var project = Project.random(rng.below(1000), shared_count), bad_tries = Map<Text, Int>()
  shared = project.files.keys()
  for _ in 0..=rng.below(3) {
    bad_tries[shared[rng.below(shared_count)]] = 1 + rng.below(2 * callers)
  }

  project.files["slow"] = []
  for caller in 0..callers {
    var statements: List<Statement> = [:star(shared[rng.below(shared_count)])]
    if rng.chance(0.1) { statements.push(:star("slow")) }
    project.files["app/f{caller}"] = statements
  }

  troubles = List.filled_by(1 + rng.below(3), _ => Trouble.all[rng.below(Trouble.all.size)])
  Build { project, bad_tries, troubles }
}

// Returns the names, or none if the caller's own try of a broken module stopped it.
fn Build.ask(self, wanted: Str, trouble: Trouble) -> List<Text>? {
  needed = @project.reached_from(wanted)
  stop = tasks.Notify.new()
  tasks.isolated(() => tasks.cancel_on_wake(stop, () => {
    exports_of(wanted, (path, edit module) => {
      expect needed.has(path)
      _ = tasks.sleep(if path == "slow" { 1h } else { 1ms })
      bad_tries_left = (@bad_tries.get(path) else 0) - Tally.note_load(path)
      expect bad_tries_left >= -1
      if bad_tries_left == -1 {
        return @project.load(path, edit module) catch _ { panic("no file is missing") }
      }

      match trouble {
        :fails_load => fail Lost { caller: 0 }
        :panics => panic("a bug in the loader")
        :times_out => {
          stop.wake_all()
          _ = tasks.sleep(1h)
        }
      }
    }).names()
  })) catch _ {
    none
  }
}

const crowd_size = 300

test "a caller is woken only a few times, however many others are stopped before it" (seed: u32) {
  run_crowd(seed)
}

test "a caller is woken only a few times on a cycle whose dependency keeps panicking or timing out" {
  run_crowd(1_048_831)
}

fn run_crowd(seed: u32) {
  sim.set_max_delay(0ms)
  sim.allow_panics(crowd_size)
  var rng = random.new(Int(seed))
  build = Build.random(edit rng, crowd_size)
  expected = build.project.plain_exports()

  // They come all at once, or at up to ten in the time of one try.
  gap = 100us * rng.below(3)
  requests = List.filled_by(crowd_size, caller => {
    if rng.chance(0.7) { "app/f{caller}" } else { build.project.files.keys()[rng.below(20)] }
  })

  start = Clock.monotonic()
  tasks.each_index(crowd_size, caller => {
    _ = tasks.sleep(gap * caller)
    wanted = requests[caller]
    names = build.ask(wanted, build.troubles[caller % build.troubles.size])
    needed = build.project.reached_from(wanted)
    expect if names is none {
      needed.any(path => build.bad_tries.has(path))
    } else {
      names == expected[wanted]
    }

    expect Clock.monotonic() - start < 1h or needed.has("slow")
  })

  // After a panic or a cancel, a caller may take over or help with each of the shared modules.
  expect reexports.Evaluator.resume.calls.size <= 5 * shared_count * crowd_size
}
