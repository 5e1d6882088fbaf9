// Limits the time and the memory of thousands of edits.

import reexports { Exports, Module, exports_of, report_changes, report_saves }
import runtime
import tasks { Limits }
import ./support/rules { insist }

data Missing {}

fn main() {
  with reexports.Evaluator = reexports.new() { edit_many_packages() }
  with reexports.Evaluator = reexports.new() { edit_under_large_sets() }
  with reexports.Evaluator = reexports.new() { edit_lone_file() }
  with reexports.Evaluator = reexports.new() { edit_under_many_dependents() }
  with reexports.Evaluator = reexports.new() { edit_cycle_and_broken_file() }
  with reexports.Evaluator = reexports.new() { save_under_many_dependents() }
  with reexports.Evaluator = reexports.new() { save_lone_file() }
}

// Declares some names, of which the first is new in each version of the file.
fn declare_names(edit module: Module, file: Str, count: Int, version: Int) {
  module.declare("{file}_v{version}")
  for n in 1..count { module.declare("{file}_{n}") }
}

const package_count = 3000

fn load_package(path: Str, edit module: Module, version: Int) {
  package = path.strip_suffix("/index") else return declare_names(edit module, path, 5, version)
  for n in 0..100 { module.reexport_all("{package}/{n}") }
}

fn edit_many_packages() {
  indexes = List.filled_by(package_count, package => "{package}/index")
  reexports.settle(indexes, (path, edit module) => load_package(path, edit module, 0))
  tasks.isolated(
    limits: Limits { cpu: :total(1s) },
    () => for round in 1..=1000 {
      package = 7 * round % package_count
      file = "{package}/{round % 100}"
      insist(report_changes([file]) == [file, indexes[package]], "a report returns two paths")
      var loads = List<Text>()
      exports = exports_of(indexes[package], (path, edit module) => {
        loads.push(path)
        load_package(path, edit module, round)
      })

      insist(loads == [file] and exports.count() == 500, "a round loads one file")
      insist(exports.has("{file}_v{round}") and not exports.has("{file}_v0"), "a name is renamed")
    },
  )
}

// The runtime's count is a sample, which takes a moment to catch up.
fn memory_used() -> Int {
  _ = tasks.sleep(50ms)
  runtime.read(:memory) else panic("a native program has this metric")
}

fn expect_steady_memory(rounds: Int, megabytes: Int, play: fn(Int)) {
  for round in 1..=100 { play(round) }
  before = memory_used()
  for round in 101..=rounds { play(round) }
  growth = (memory_used() - before) >> 20
  insist(growth < megabytes, "{rounds} rounds add under {megabytes} MB, and not {growth}")
}

// A file is only loaded in the first round and in those that edit it.
fn ask_for_app(version: Int) -> Exports {
  exports_of("app", (path, edit module) => match path {
    "app" => for part in ["one", "two"] { module.reexport_all(part) }
    "one" => for n in 0..100 { module.reexport_all("file{n}") }
    "two" => declare_names(edit module, path, 2000, version)
    else => declare_names(edit module, path, 20, version)
  }) catch reexports.Canceled {} {
    panic("nothing cancels this")
  }
}

fn edit_under_large_sets() {
  held = ask_for_app(0)
  first_names = held.names()
  expect_steady_memory(5000, 20, round => {
    file = "file{round % 100}"
    _ = report_changes([file])
    exports = ask_for_app(round)
    insist(exports.count() == 4000 and exports.has("{file}_v{round}"), "app has the new name")
  })

  insist(held.names() == first_names and held.count() == 4000, "a held answer stays")
  insist(held.has("file1_v0") and not held.has("file1_v1"), "a held answer's lookups stay")
}

fn edit_lone_file() {
  expect_steady_memory(500_000, 20, round => {
    _ = report_changes(["lone", "unknown{round}"])
    exports = exports_of("lone", (path, edit module) => {
      declare_names(edit module, path, 20, round)
    }) catch reexports.Canceled {} {
      panic("nothing cancels this")
    }

    insist(exports.count() == 20 and exports.has("lone_v{round}"), "the file has the new name")
  })
}

fn load_user(path: Str, edit module: Module) {
  if path == "library" { module.declare("x") } else { module.reexport_all("library") }
}

// Once a library's users have been withdrawn, its next report only pays for those that came back.
fn edit_under_many_dependents() {
  users = List.filled_by(100_000, n => "users/{n}")
  reexports.settle(users, load_user)
  insist(report_changes(["library"]).size == users.size + 1, "every user is withdrawn")
  tasks.isolated(
    limits: Limits { cpu: :total(1s) },
    () => for user in users[..5000] {
      _ = exports_of(user, load_user)
      insist(report_changes(["library"]) == ["library", user], "one user is withdrawn")
    },
  )
}

// In each round two callers meet in a cycle and hand it over, and a third fails on a missing file.
fn edit_cycle_and_broken_file() {
  rounds = 100_000
  expect_steady_memory(rounds, 3, _ => {
    _ = report_changes(["a", "b"])
    _ = tasks.map(["a", "b"], wanted => {
      _ = exports_of(wanted, (path, edit module) => {
        _ = tasks.sleep(0s)
        module.reexport_all(if path == "a" { "b" } else { "a" })
      }) catch _ {
        panic("nothing cancels this")
      }
    })

    _ = report_changes(["broken"])
    _ = exports_of("broken", (path, edit module) => {
      if path == "missing" { fail Missing {} }
      module.reexport_all("missing")
    }) catch _ {
      return
    }

    panic("a file is missing")
  })

  insist(reexports.handover_count() == rounds, "each round has a handover")
}

fn load_base(path: Str, edit module: Module, version: Int) {
  if path == "base" {
    declare_names(edit module, path, 500, version)
  } else {
    module.reexport_all("base")
  }
}

fn save_under_many_dependents() {
  users = List.filled_by(30_000, n => "users/{n}")
  reexports.settle(users, (path, edit module) => load_base(path, edit module, 0))
  tasks.isolated(
    limits: Limits { cpu: :total(1s) },
    () => for _ in 0..1000 {
      var loads = List<Text>()
      withdrawn = report_saves(["base"], (path, edit module) => {
        loads.push(path)
        load_base(path, edit module, 0)
      })

      insist(withdrawn.is_empty() and loads == ["base"], "a save only loads its file")
    },
  )

  withdrawn = report_saves(["base"], (path, edit module) => load_base(path, edit module, 1))
  insist(withdrawn.size == users.size + 1, "a change withdraws every user")
  reexports.settle(users, (_, edit _module) => panic("nothing is loaded again"))
}

// Every other save changes the file.
fn save_lone_file() {
  _ = exports_of("lone", (path, edit module) => declare_names(edit module, path, 20, 0))
  expect_steady_memory(500_000, 20, round => {
    version = round / 2
    withdrawn = report_saves(["lone", "unknown{round}"], (path, edit module) => {
      declare_names(edit module, path, 20, version)
    })

    exports = exports_of(
      "lone",
      (_, edit _module) => panic("nothing is loaded again"),
    ) catch reexports.Canceled {} {
      panic("nothing cancels this")
    }

    insist(withdrawn.size == 1 - round % 2, "only a change withdraws the file")
    insist(exports.count() == 20 and exports.has("lone_v{version}"), "it has the new name")
  })
}
