// What one caller sees when it has the evaluator compare the files that were saved.

import random
import reexports { report_saves, settled_cycle_of, settled_exports_of }
import sim
import tasks
import ../test/support/files { Files, Folder, load, names_of, save_all, saving, slow_saving }
import ../test/support/projects { Missing, Project, Statement }
import ./ledger { Ledger }

with reexports.Evaluator = reexports.new(), Files = Folder.new()

fn settle_index() {
  save_all([
    ("index", [:star("a"), :star("b")]),
    ("a", [:declare("x"), :declare("y")]),
    ("b", [:declare("z")]),
  ])

  expect names_of("index") == ["x", "y", "z"] and Files.take_loads().size == 3
}

fn is_settled(path: Str) -> Bool { settled_exports_of(path) is not none }

test "a save that only reorders and repeats statements withdraws nothing" {
  settle_index()
  Files.save("a", [:declare("y"), :declare("x"), :declare("x")])
  Files.save("index", [:star("b"), :star("a")])
  expect saving(["a", "unknown", "index", "a"]) == [] and Files.take_loads() == ["a", "index"]
  expect saving([]) == [] and ["a", "b", "index"].all(path => is_settled(path))
  expect names_of("index") == ["x", "y", "z"] and Files.take_loads() == []
}

test "a save that changes a file withdraws what a report would, and its statements are kept" {
  settle_index()
  Files.save("a", [:declare("w")])
  expect saving(["a", "b", "index"]) == ["a", "index"] and Files.take_loads() == ["a", "b", "index"]
  expect is_settled("b") and saving(["a"]) == [] and Files.take_loads() == ["a"]
  expect names_of("index") == ["w", "z"] and Files.take_loads() == []
  expect reexports.report_changes(["a"]) == ["a", "index"]
  expect names_of("index") == ["w", "z"] and Files.take_loads() == ["a"]
}

fn expect_change_of_b(statements: [Statement], names: [Text]) {
  Files.save("b", statements)
  expect saving(["b"]) == ["b"] and Files.take_loads() == ["b"]
  expect names_of("b") == names and Files.take_loads() == []
}

test "an alias, a kind of statement and `default` all count, even if the names stay the same" {
  save_all([("a", [:declare("x")]), ("b", [:forward("a", "x", "y")])])
  expect names_of("b") == ["y"] and Files.take_loads() == ["a", "b"]
  expect_change_of_b([:forward("a", "x", "z")], ["z"])
  expect_change_of_b([:star("a")], ["x"])
  expect_change_of_b([:declare("x")], ["x"])
  expect_change_of_b([:declare("x"), :declare("default")], ["default", "x"])
}

test "a cycle outlasts saves that change nothing, and splits when one of its files changes" {
  ring: List<Text> = ["a", "b", "c"]
  save_all([("a", [:star("b"), :declare("x")]), ("b", [:star("c")]), ("c", [:star("a")])])
  expect names_of("a") == ["x"] and Files.take_loads() == ring
  expect saving(ring) == [] and Files.take_loads() == ring
  expect ring.all(path => settled_cycle_of(path) == ring)
  save_all([("c", [:star("d")]), ("d", [:declare("n")])])
  expect saving(["c", "d"]) == ring and Files.take_loads() == ["c"]
  expect names_of("a") == ["n", "x"] and Files.take_loads() == ["d"]
  expect settled_exports_of("b")?.names() == ["n"] and settled_cycle_of("b") == ["b"]
}

test "a broken import can be removed from a module that never settled" {
  save_all([("app", [:star("util"), :star("typo")]), ("util", [:declare("u")])])
  expect names_of("app") fails Missing { path: "typo" }
  _ = Files.take_loads()
  Files.save("app", [:star("util")])
  expect saving(["app"]) == [] and Files.take_loads() == ["app"]
  expect names_of("app") == ["u"] and Files.take_loads() == []
}

test "a module is compared by its statements, whether its answer is a list or a set, old or new" {
  (size, has_default, is_alone) = (each(0, 1, 32, 33, 3000), each(false, true), each(false, true))
  var statements = List.filled_by(size, n => Statement.declare("n{n}"))
  if has_default { statements.push(:declare("default")) }
  if not is_alone { statements.push(:forward("empty", "absent", "absent")) }
  Files.save("empty", [])
  for extra in [Statement.declare("more"), :star("empty"), :forward("empty", "absent", "other")] {
    Files.save("a", statements)
    _ = saving(["a"])
    _ = names_of("a")
    Files.save("a", statements.reversed() + statements)
    expect saving(["a"]) == [] and is_settled("a")
    Files.save("a", statements + [extra])
    expect saving(["a"]) == ["a"]
  }
}

test "paths and names may be empty or outside ASCII, and are listed in the order of their bytes" {
  others = ["é", "z", "default", "Z"].map(name => Statement.declare(name))
  save_all([
    ("", others + [:declare("")]),
    ("é/", [:star("")]),
    ("z", [:forward("é/", "", "default")]),
  ])

  expect names_of("z") == ["default"]
  expect names_of("") == ["", "Z", "default", "z", "é"] and names_of("é/") == ["", "Z", "z", "é"]
  expect saving(["", "é/", "z"]) == []
  Files.save("", others)
  expect saving([""]) == ["", "z", "é/"] and names_of("z") == []
}

test "a file whose load fails counts as changed, even if it had recorded the same statements" {
  save_all([("app", [:star("util")]), ("util", [:declare("u")])])
  expect names_of("app") == ["u"]
  expect report_saves(["util"], (path, edit module) => {
    load(path, edit module)
    fail Missing { path }
  }) == ["app", "util"]

  Files.delete("util")
  expect names_of("app") fails Missing { path: "util" }
  Files.save("util", [:declare("v")])
  _ = Files.take_loads()
  expect saving(["util"]) == [] and Files.take_loads() == []
  expect names_of("app") == ["v"] and Files.take_loads() == ["util"]
}

test "a caller that has been canceled loads nothing, and reports what it saves" {
  settle_index()
  tasks.limit_waits(1s, () => {
    _ = tasks.sleep(1m)
    expect tasks.is_canceled() and saving(["a"]) == ["a", "index"] and Files.take_loads() == []
  })

  expect names_of("index") == ["x", "y", "z"] and Files.take_loads() == ["a"]
}

test "a canceled save in a unit of work loads nothing, and reports all of its 10,000 files" {
  paths = List.filled_by(10_000, n => "{n}").sorted()
  reexports.settle(paths, (_, edit _module) => {})
  withdrawn = tasks.limit_waits(1s, () => tasks.isolated(() => {
    _ = tasks.sleep(1m)
    saving(paths)
  }))

  expect withdrawn == paths and Files.take_loads() == []
}

test "a cancel during a load counts for that file and the rest, but not for those before" {
  sim.set_max_delay(0ms)
  paths: List<Text> = ["a", "b", "c"]
  for path in paths { Files.save(path, [:declare("x")]) }
  reexports.settle(paths, load)
  _ = Files.take_loads()
  expect tasks.limit_waits(1500ms, () => slow_saving(paths, 1s)) == ["b", "c"]
  expect Files.take_loads() == ["a", "b"]
  expect paths.all(path => names_of(path) == ["x"]) and Files.take_loads() == ["b", "c"]
}

test "a file that changed before a cancel keeps its new statements" {
  sim.set_max_delay(0ms)
  settle_index()
  Files.save("a", [:declare("w")])
  expect tasks.limit_waits(1500ms, () => slow_saving(["a", "b"], 1s)) == ["a", "b", "index"]
  _ = Files.take_loads()
  expect names_of("index") == ["w", "z"] and Files.take_loads() == ["b"]
}

test "a panic in the loader passes on, and the files can be reported again" {
  sim.allow_panics(1)
  settle_index()
  Files.save("a", [:declare("w")])
  expect tasks.isolated(() => report_saves(["a", "b"], (path, edit module) => {
    if path == "b" { panic("this load is meant to panic") }
    load(path, edit module)
  })) fails tasks.StopReport { .. }

  again = if each(false, true) { saving(["a", "b"]) } else { reexports.report_changes(["a"]) }
  expect again == ["a", "index"] and names_of("index") == ["w", "z"]
}

// Each round saves some files, of which a few have new statements, or the same ones in another
// order. It then asks for some of the modules.
test "any saves give the plain model's answers, and cost only what they should" (seed: u32) {
  var rng = random.new(Int(seed))
  random_project = if seed % 8 == 0 { Project.random_and_wide } else { Project.random }
  first = random_project(Int(seed), 8)
  paths = first.files.keys()
  for path, statements in first.files { Files.save(path, statements) }
  var ledger = Ledger {}
  for _ in 0..12 {
    (before, others) = (Files.snapshot(), random_project(rng.below(1000), 8))
    saved = paths.filter(_ => rng.chance(0.5))
    for path in saved {
      var statements = copy before.files[path]
      rng.shuffle(edit statements)
      Files.save(path, match rng.below(6) {
        0 => others.files[path]
        1 => statements + others.files[path].first_items(1)
        2 => copy statements.last_items(max(statements.size - 1, 0))
        else => statements + statements.first_items(2)
      })
    }

    project = Files.snapshot()
    changed = saved.filter(path => Set.of(project.files[path]) != Set.of(before.files[path]))
    expect saving(saved) == ledger.withdraw(before, changed)
    expect Files.take_loads() == saved.filter(path => ledger.loaded.has(path)).sorted()
    ledger.ask_and_check(paths.filter(_ => rng.chance(0.2)))
  }
}
