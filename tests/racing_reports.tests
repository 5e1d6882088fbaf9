// Threads report, load and ask at once, in many orders of their calls on the shards.

import cores
import random
import reexports { exports_of, report_changes, settled_cycle_of, settled_exports_of }
import sim
import tasks
import ../test/support/files { Files, Folder, load, names_of, save_all, saving, slow_saving }
import ../test/support/editing {
  Edits, Journal, Script, ask_during_edits, make_edits, save_during_edits,
}
import ../test/support/projects { Missing }
import ../test/support/tally { Counts, Tally }

with reexports.Evaluator = reexports.new(), Files = Folder.new(), Edits = Journal {}
with Tally = Counts.new()

// Two threads edit, and three ask. With `has_saves`, one editor or both compare first, and a sixth
// thread saves any of the files.
fn race(script: Script, seed: Int, has_saves: Bool = false) {
  script.save_first_files()
  simulate(only: [], () => cores.each(5 + Int(has_saves), thread => {
    compares = has_saves and (thread == 0 or seed % 3 != 0)
    if thread < 2 { return make_edits(script, thread, compares: compares) }
    var rng = random.stream(seed, thread)
    for _ in 0..3 {
      if thread == 5 {
        save_during_edits(script, edit rng)
      } else {
        ask_during_edits(script, script.paths[rng.below(script.paths.size)])
      }
    }
  }))

  script.check_end()
}

test "requests that race with two editors get a state that the files have been in" {
  set_time_limit(120s)
  seed = each(0..24)
  race(Script.random(seed, modules: 6, edits: 3), seed)
}

test "requests that race with saves, even of the same files, get a state that those have been in" {
  set_time_limit(120s)
  seed = each(0..24)
  race(Script.random(seed, modules: 4, edits: 3), seed, has_saves: true)
}

test "files that are reported or saved together change together" {
  compares = each(false, true)
  save_all([
    ("ring/a", [:star("other/b"), :star("p")]),
    ("other/b", [:star("ring/a"), :star("lib/q")]),
    ("p", [:declare("p0")]),
    ("lib/q", [:declare("q0")]),
  ])

  _ = names_of("ring/a")
  simulate(
    only: [],
    () => cores.each(
      3,
      thread => for round in 1..=3 {
        if thread == 0 {
          save_all([("p", [:declare("p{round}")]), ("lib/q", [:declare("q{round}")])])
          paths: List<Text> = ["p", "lib/q"]
          withdrawn = if compares { saving(paths) } else { report_changes(paths) }
          expect withdrawn == ["lib/q", "other/b", "p", "ring/a"]
          expect names_of("ring/a") == ["p{round}", "q{round}"]
        } else {
          names = names_of(if thread == 1 { "ring/a" } else { "other/b" })
          expect names is [p, q] and p[1..] == q[1..]
        }
      },
    ),
  )

  loads = Files.take_loads()
  expect loads.size == 10 and loads.count(path => path == "p") == 4
}

test "reports that overlap list each answer once, and each has taken effect when it returns" {
  save_all([
    ("top", [:star("a/a")]),
    ("a/a", [:star("b/b"), :star("p/p")]),
    ("b/b", [:star("a/a"), :star("q/q")]),
    ("p/p", []),
    ("q/q", []),
  ])

  _ = names_of("top")
  reported: List<Text> = ["p/p", "q/q", each("p/p", "b/b")]
  simulate(only: [], () => {
    lists = cores.map(reported, path => {
      withdrawn = report_changes([path])
      expect [path, "top", "a/a", "b/b"].all(other => settled_exports_of(other) is none)
      withdrawn
    })

    expect lists.flat_map(list => list).sorted() == ["a/a", "b/b", "p/p", "q/q", "top"]
  })
}

test "saves of one edit that overlap list each answer once, and leave nothing to load" {
  save_all([("top", [:star("p/p"), :star("q/q")]), ("p/p", []), ("q/q", [])])
  _ = names_of("top")
  save_all([("p/p", [:declare("p")]), ("q/q", [:declare("q")])])
  _ = Files.take_loads()
  simulate(only: [], () => {
    lists = cores.map([0, 1, 2], _ => {
      withdrawn = saving(["p/p", "q/q"])
      expect ["top", "p/p", "q/q"].all(path => settled_exports_of(path) is none)
      withdrawn
    })

    expect lists.flat_map(list => list).sorted() == ["p/p", "q/q", "top"]
  })

  expect names_of("top") == ["p", "q"] and Files.take_loads().size == 6
}

test "a cycle that settles during a report is listed whole, or was never seen" {
  ring: List<Text> = ["a/a", "b/b", "c/c"]
  for at, path in ring { Files.save(path, [:star(ring[(at + 1) % 3])]) }
  head_start = each(0, 20, 40)
  simulate(only: [], () => {
    lists = cores.map([0, 1, 2], thread => {
      // These calls only let the request get further first.
      if thread > 0 {
        for _ in 0..head_start { _ = reexports.handover_count() }
      }

      match thread {
        0 => {
          reexports.settle(["a/a"], load)
          List<Text>()
        }
        1 => report_changes(["b/b"])
        else => ring.filter(path => settled_cycle_of(path) is not none)
      }
    })

    expect lists[1] == [] or lists[1] == ring
    is_settled = settled_exports_of("a/a") is not none
    expect ring.all(path => (settled_exports_of(path) is not none) == is_settled)
    expect lists[2] == [] or lists[1] == ring or is_settled
  })
}

test "saves that change nothing withdraw nothing, however far a first request has got" {
  save_all([
    ("top", [:star("a/a"), :star("q/q")]),
    ("a/a", [:star("top"), :star("p/p")]),
    ("p/p", [:declare("p")]),
    ("q/q", [:declare("q")]),
  ])

  head_start = each(0, 5, 10, 20, 30)
  simulate(only: [], () => cores.each(4, thread => {
    if thread < 2 {
      expect names_of("top") == ["p", "q"]
    } else {
      for _ in 0..head_start { _ = reexports.handover_count() }
      for _ in 0..2 { expect saving(["p/p", "q/q", "a/a", "top"]) == [] }
    }
  }))

  expect settled_cycle_of("top") == ["a/a", "top"]
}

// Each thread edits or deletes any file, and then reports it or saves it. Most of them act at the
// same moments, so that the simulator can put their steps in any order.
test "once every edit has been reported or saved, the names are right, however those overlapped" {
  set_time_limit(120s)
  sim.set_max_delay(0ms)
  seed = each(0..40)
  paths: List<Text> = ["app", "a/a", "b/b"]
  save_all([("app", [:star("a/a"), :star("b/b")]), ("a/a", []), ("b/b", [:star("app")])])
  _ = names_of("app")
  simulate(only: [], () => cores.each(3, thread => {
    var rng = random.stream(seed, thread)
    for round in 0..=thread {
      path = paths[1 + (seed + Int(rng.chance(0.2))) % 2]
      if rng.chance(0.2) {
        Files.delete(path)
        _ = saving([path])
      }

      Files.save(path, [:declare("{thread}.{round}")] + paths[..rng.below(2)].map(to => :star(to)))
      _ = if rng.chance(0.3) {
        report_changes([path])
      } else {
        slow_saving([path], if thread == 0 { 1h } else { 1s * rng.below(2) })
      }

      if round == thread or rng.chance(0.3) {
        _ = names_of("app") catch Missing(_) {}
      }

      _ = tasks.sleep(1s * rng.below(3))
    }
  }))

  project = Files.snapshot()
  for path, names in project.plain_exports() {
    expect names_of(path) == names and settled_cycle_of(path) == project.plain_cycle_of(path)
  }
}
