// What one caller sees when files change between its requests.

import random
import reexports { exports_of, report_changes, settled_cycle_of, settled_exports_of }
import tasks
import ../core/path_key { key_of }
import ../test/support/files { Files, Folder, load, names_of, save_all }
import ../test/support/projects { Missing, Project }
import ./ledger { Ledger }

with reexports.Evaluator = reexports.new(), Files = Folder.new()

test "a report withdraws a module and its dependents, and an answer that's held stays as it was" {
  save_all([
    ("index", [:star("a"), :star("b")]),
    ("a", [:declare("x")]),
    ("b", [:declare("y")]),
    ("other", [:declare("z")]),
  ])

  held = exports_of("index", load)
  expect names_of("other") == ["z"] and Files.take_loads().size == 4
  Files.save("a", [:declare("w")])
  expect report_changes(["a", "unknown", "a"]) == ["a", "index"]
  for path in ["a", "index", "b", "other"] {
    is_kept = path is "b" | "other"
    expect (settled_exports_of(path) is not none) == is_kept
    expect (settled_cycle_of(path) is not none) == is_kept
  }

  expect report_changes(["a"]) == [] and report_changes([]) == [] and Files.take_loads() == []
  expect names_of("index") == ["w", "y"] and Files.take_loads() == ["a"]
  expect held.names() == ["x", "y"] and held.count() == 2 and held.has("x") and not held.has("w")
}

// Reports one file of the three, and asks for "a". Returns what the report withdrew.
fn report_in_ring(path: Str, names: [Text], is_cycle: Bool) -> List<Text> {
  withdrawn = report_changes([path])
  expect names_of("a") == names and Files.take_loads() == [path]
  for member in ["a", "b", "c"] {
    expect settled_exports_of(member)?.names() == names
    expect settled_cycle_of(member) == if is_cycle { ["a", "b", "c"] } else { [member] }
  }

  withdrawn
}

test "names that only kept each other alive go, and a cycle splits and joins" {
  save_all([
    ("a", [:star("b"), :declare("x")]),
    ("b", [:star("c")]),
    ("c", [:star("a"), :forward("b", "x", "y")]),
  ])

  expect ["a", "b", "c"].all(path => names_of(path) == ["x", "y"]) and Files.take_loads().size == 3
  Files.save("a", [:star("b")])
  expect report_in_ring("a", [], is_cycle: true) == ["a", "b", "c"]
  Files.save("c", [:declare("n")])
  expect report_in_ring("c", ["n"], is_cycle: false) == ["a", "b", "c"]
  expect report_in_ring("a", ["n"], is_cycle: false) == ["a"]
  Files.save("c", [:star("a"), :declare("n")])
  expect report_in_ring("c", ["n"], is_cycle: true) == ["a", "b", "c"]
}

test "a broken import can be removed, and a file can be deleted and created again" {
  save_all([("app", [:star("util"), :star("typo")]), ("util", [:declare("u")])])
  expect names_of("app") fails Missing { path: "typo" }
  expect Files.take_loads() == ["app", "typo", "util"]
  Files.save("app", [:star("util")])
  expect report_changes(["app"]) == []
  expect names_of("app") == ["u"] and Files.take_loads() == ["app"]

  Files.delete("util")
  tasks.limit_waits(1s, () => {
    _ = tasks.sleep(1m)
    expect tasks.is_canceled() and report_changes(["util"]) == ["app", "util"]
  })

  expect names_of("app") fails Missing { path: "util" }
  Files.save("util", [:declare("v")])
  expect report_changes(["util"]) == []
  expect names_of("app") == ["v"] and Files.take_loads() == ["util", "util"]
}

test "an answer that's held keeps its names whether it's a list or a set, old or new" {
  size = each(1, 40)
  var held = List<reexports.Exports>()
  for round in 0..4 {
    Files.save("a", List.filled_by(size, n => :declare("n{round}_{n}")) + [:declare("default")])
    expect report_changes(["a"]).size == min(round, 1)
    held.push(exports_of("a", load))
  }

  for round, exports in held {
    expect exports.names() == ["default"] + List.filled_by(size, n => "n{round}_{n}").sorted()
    expect exports.count() == size + 1 and exports.has("default")
    for other in 0..4 { expect exports.has("n{other}_0") == (other == round) }
  }
}

test "a report doesn't withdraw the dependents of another path with the same hash" {
  (one, other) = ("src/17225", "src/80941")
  expect key_of(one) == key_of(other)
  save_all([(one, []), (other, []), ("for one", [:star(one)]), ("for other", [:star(other)])])
  for _ in 0..2 {
    reexports.settle(["for one", "for other"], load)
    expect report_changes([one]) == ["for one", one]
    expect report_changes([other]) == ["for other", other]
  }
}

// Each round changes a few files, and then asks for some of the modules.
test "any edits give the plain model's answers, and cost only what they should" (seed: u32) {
  var rng = random.new(Int(seed))
  paths = Project.random(0, 8).files.keys()
  var ledger = Ledger {}
  for round in 0..12 {
    before = Files.snapshot()
    edits = if seed % 8 == 0 {
      Project.random_and_wide(rng.below(1000), 8)
    } else {
      Project.random(rng.below(1000), 8)
    }

    changed = paths.filter(_ => round == 0 or rng.chance(0.2))
    for path in changed { Files.save(path, edits.files[path]) }
    expect report_changes(changed) == ledger.withdraw(before, changed)
    ledger.loaded.remove_all(Set.of(changed))
    ledger.ask_and_check(paths.filter(_ => rng.chance(0.3)))
  }
}
