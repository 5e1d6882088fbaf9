// How long a request waits, whatever other callers ask for or report.

import cores
import random
import reexports { Canceled, exports_of, report_changes, settled_exports_of }
import sim
import tasks
import ../test/support/files { Files, Folder, load, save_all, saving }
import ../test/support/projects { Missing, Project }

// What each caller has asked for, unless it has its answer or is in its own loader.
type Callers { wanted: Map<Int, Text> = Map() }

fn Callers.add(edit self, caller: Int, path: Str) { @wanted[caller] = path }

fn Callers.remove(edit self, caller: Int) { @wanted.swap_remove(caller) }

fn Callers.paths(self) -> List<Text> { @wanted.values() }

shared port Waiting = Callers { add, remove, paths }

with reexports.Evaluator = reexports.new(), Files = Folder.new(), Waiting = Callers {}

fn ask_with_slow_loads(caller: Int, wanted: Str, edit rng: random.Rng) {
  Waiting.add(caller, wanted)
  _ = tasks.limit_waits(1s * (1 + rng.below(100)), () => exports_of(wanted, (path, edit module) => {
    Waiting.remove(caller)
    load(path, edit module)
    _ = tasks.sleep([0s, 1s, 20s][rng.below(3)])
    Waiting.add(caller, wanted)
  })) catch Canceled {} {}

  Waiting.remove(caller)
}

fn edit_at_random(paths: [Text], edit rng: random.Rng) {
  for _ in 0..8 {
    _ = tasks.sleep(1s * rng.below(3))
    changed = List.filled_by(1 + rng.below(2), _ => paths[rng.below(paths.size)])
    for path in changed {
      Files.save(path, Project.random(rng.below(1000), paths.size).files[path])
    }

    _ = if rng.chance(0.5) { saving(changed) } else { report_changes(changed) }
  }
}

// Everything happens on a whole second, so between those, whoever isn't in a loader is asleep.
test "nobody sleeps through an answer, whatever is asked for, canceled or edited" (seed: u32) {
  sim.set_max_delay(0ms)
  project = Project.random(Int(seed), 3 + Int(seed) % 6)
  paths = project.files.keys()
  for path, statements in project.files { Files.save(path, statements) }
  tasks.cancel_when(
    () => {
      _ = tasks.sleep(500ms)
      while tasks.sleep(1s) is :woke {
        expect Waiting.paths().filter(path => settled_exports_of(path) is not none) == []
      }
    },
    () => tasks.each_index(13, caller => {
      var rng = random.stream(Int(seed), caller)
      if caller == 0 { return edit_at_random(paths, edit rng) }
      _ = tasks.sleep(1s * rng.below(10))
      ask_with_slow_loads(caller, paths[rng.below(paths.size)], edit rng)
    }),
  )
}

type Trouble = is_canceled | fails_to_load

// The others ask for a module that needs "slow" again and again, and never get it. Each of their
// tries takes a second, and the patient caller's takes two.
fn ask_beside_retries(caller: Int, patient: Int, trouble: Trouble, wanted: [Text]) {
  start = Clock.monotonic()
  if caller == patient {
    _ = tasks.sleep(100ms)
    _ = exports_of(wanted[caller], (path, edit module) => {
      load(path, edit module)
      if path == "slow" { _ = tasks.sleep(2s) }
    })

    // Each turn at one module can wait for a round of turns at the next, so a rival may double it.
    expect Clock.monotonic() - start <= 1s * (1 << (wanted.size - 1)) + 2s
    return
  }

  while Clock.monotonic() - start < 1m and settled_exports_of("slow") is none {
    tasks.limit_waits(if trouble is :is_canceled { 1s } else { 1m }, () => {
      reexports.settle([wanted[caller]], (path, edit module) => {
        load(path, edit module)
        if path != "slow" { return }
        _ = tasks.sleep(if trouble is :is_canceled { 2s } else { 1s })
        fail Missing { path }
      })
    }) catch _ {}
  }
}

test "a waiting request gets its turn, however often others give up and ask again" (seed: u32) {
  sim.set_max_delay(0ms)
  var rng = random.new(Int(seed))
  save_all([("app", [:star("lib")]), ("lib", [:star("slow")]), ("slow", [])])
  wanted = List.filled_by(2 + rng.below(4), _ => Files.snapshot().files.keys()[rng.below(3)])
  (patient, trouble) = (rng.below(wanted.size), Trouble.all[rng.below(2)])
  if rng.chance(0.5) {
    cores.each(wanted.size, caller => ask_beside_retries(caller, patient, trouble, wanted))
  } else {
    tasks.each_index(wanted.size, caller => ask_beside_retries(caller, patient, trouble, wanted))
  }
}
