// What callers see when several are at work.

import cores
import reexports { Module, exports_of, settled_cycle_of, settled_exports_of }
import sim
import tasks
import ../test/support/projects { Project }
import ../test/support/tally { Counts, Tally }

with reexports.Evaluator = reexports.new(), Tally = Counts.new()

// Takes a second to load most modules, and an hour for the one called "slow".
fn load_slowly(project: Project, path: Str, edit module: Module) {
  _ = Tally.note_load(path)
  _ = tasks.sleep(if path == "slow" { 1h } else { 1s })
  project.load(path, edit module)
}

fn names_of(project: Project, path: Str) -> List<Text> {
  exports_of(path, (file, edit module) => load_slowly(project, file, edit module)).names()
}

test "callers who wait for each other in a ring all get the whole answer" {
  project = Project.of([
    ("a", [:star("b"), :declare("x")]),
    ("b", [:star("c"), :declare("y")]),
    ("c", [:star("a"), :forward("a", "y", "z")]),
  ])

  answers = tasks.map(["a", "b", "c"], path => names_of(project, path))
  expect answers.all(names => names == ["x", "y", "z"])
  expect reexports.handover_count() == 1 and settled_cycle_of("b") == ["a", "b", "c"]
  expect Tally.all_loads() == ["a", "b", "c"]
}

test "a cycle is handed over between units of work, whose values are copied" {
  project = Project.random(each(0..20), 8)
  expected = project.plain_exports()
  answers = tasks.map(expected.keys(), path => tasks.isolated(() => names_of(project, path)))
  expect answers == expected.values() and Tally.all_loads() == expected.keys().sorted()
}

test "a cycle has no answer until its slowest dependency has, and other modules don't wait" {
  project = Project.of([
    ("a", [:star("leaf"), :star("b"), :declare("x")]),
    ("b", [:star("a"), :star("slow")]),
    ("slow", [:declare("late")]),
    ("leaf", [:declare("y")]),
    ("other", [:star("leaf")]),
  ])

  (answers, _) = tasks.all(
    () => tasks.map(["a", "b"], path => names_of(project, path)),
    () => {
      expect names_of(project, "other") == ["y"]
      _ = tasks.sleep(30m)
      expect settled_exports_of("a") is none and settled_exports_of("b") is none
      expect settled_cycle_of("a") is none
    },
  )

  expect answers.all(names => names == ["late", "x", "y"])
}

// Returns how long some callers take, in whole seconds.
fn seconds_to_settle(project: Project, paths: [Text]) -> Int {
  sim.set_max_delay(0ms)
  start = Clock.monotonic()
  _ = tasks.map(paths, path => names_of(project, path))
  (Clock.monotonic() - start).seconds()
}

// Four entries share a barrel of twelve modules.
fn project_with_barrel() -> Project {
  var project = Project.of([("barrel", List.filled_by(12, n => :star("leaf{n}")))])
  for n in 0..12 { project.files["leaf{n}"] = [:declare("name{n}")] }
  for n in 0..4 { project.files["entry{n}"] = [:star("barrel")] }
  project
}

test "callers who wait for one module share out the loading of its dependencies" {
  entries = List.filled_by(4, n => "entry{n}")
  expect seconds_to_settle(project_with_barrel(), entries) == 1 + 1 + 12 / 4
}

test "callers who ask for the same module share out the loading of its dependencies" {
  entries = List<Text>.filled(4, "entry0")
  expect seconds_to_settle(project_with_barrel(), entries) == 1 + 1 + 12 / 4
}

test "callers help through an owner who's waiting too" {
  var project = project_with_barrel()
  project.files["app"] = [:star("entry0")]
  expect seconds_to_settle(project, ["entry0", "app", "app", "app"]) == 1 + 1 + 12 / 4
}

test "a helper goes on to the dependencies of what it loads" {
  var project = project_with_barrel()
  project.files["app"] = [:star("slow"), :star("barrel")]
  project.files["slow"] = []
  _ = tasks.all(
    () => seconds_to_settle(project, ["app", "app"]),
    () => {
      _ = tasks.sleep(1m)
      expect Tally.all_loads().count(path => path.starts_with("leaf")) == 12
    },
  )
}

test "callers who settle the same list share out its modules, and then the rest" {
  project = project_with_barrel()
  sim.set_max_delay(0ms)
  start = Clock.monotonic()
  tasks.each_index(4, _ => {
    reexports.settle(
      ["entry0", "entry1", "entry2", "entry3", "entry0"],
      (file, edit module) => load_slowly(project, file, edit module),
    )

    expect settled_exports_of("entry3")?.count() == 12
  })

  expect Clock.monotonic() - start == 1s + 1s + 12s / 4
  expect Tally.all_loads() == project.files.keys().sorted()
}

test "a caller that's blocked doesn't take on a slow module that its jobs don't all need" {
  project = Project.of([
    ("app", [:star("middle"), :star("slow")]),
    ("middle", [:star("base")]),
    ("base", [:star("b1")]),
    ("b1", [:star("b2")]),
    ("b2", [:star("b3")]),
    ("b3", [:declare("x")]),
    ("slow", []),
  ])

  _ = tasks.all(
    () => tasks.map(["app", "base"], path => names_of(project, path)),
    () => {
      _ = tasks.sleep(3s)
      expect seconds_to_settle(project, ["middle"]) <= 1
    },
  )
}

// Expects each module to have either no answer or its final one, along with its whole cycle.
fn expect_only_final_answers(project: Project, expected: Map<Text, List<Text>>) {
  for path, names in expected {
    exports = settled_exports_of(path) else continue
    expect exports.names() == names
    cycle = project.plain_cycle_of(path)
    expect settled_cycle_of(path) == cycle
    expect cycle.all(other => settled_exports_of(other) is not none)
  }
}

test "threads get the plain model's sets in any order" {
  project = Project.random(each(0..12), 7)
  expected = project.plain_exports()
  simulate(only: [], () => {
    _ = cores.map(expected.keys(), path => {
      exports = exports_of(path, (file, edit module) => {
        _ = Tally.note_load(file)
        project.load(file, edit module)
      })

      expect exports.names() == expected[path]
      expect_only_final_answers(project, expected)
    })
  })

  expect Tally.all_loads() == expected.keys().sorted()
}

test "threads that settle the same list get the plain model's sets in any order" {
  project = Project.random(each(12..20), 7)
  expected = project.plain_exports()
  simulate(only: [], () => {
    cores.each(3, _ => {
      reexports.settle(expected.keys(), (file, edit module) => project.load(file, edit module))
      expect expected.all((path, names) => settled_exports_of(path)?.names() == names)
    })
  })
}

test "tasks whose loads overlap get the plain model's sets" (seed: u32) {
  project = Project.random(seed, 10)
  expected = project.plain_exports()
  _ = tasks.map(expected.keys(), path => {
    expect names_of(project, path) == expected[path]
    expect_only_final_answers(project, expected)
  })

  expect Tally.all_loads() == expected.keys().sorted()
}

// Three large libraries that overlap, a small one, and modules that take from some of them.
fn project_with_libraries() -> Project {
  var project = Project.of([
    ("ab", [:star("a"), :star("b"), :declare("own")]),
    ("ba", [:star("b"), :star("small"), :star("a"), :star("b")]),
    ("ac", [:star("a"), :star("c"), :forward("b", "name1500", "renamed")]),
    ("abc", [:star("a"), :star("b"), :star("c"), :forward("c", "default", "default")]),
    ("all", [:star("ab"), :star("ac")]),
    ("small", List.filled_by(40, n => :declare("small{n}"))),
  ])

  for at, library in ["a", "b", "c"] {
    project.files[library] = List.filled_by(1100, n => :declare("name{1000 * at + n}"))
    project.files[library].push(:declare("default"))
  }

  project
}

test "modules that take the same large sets share one union of them, and keep their own names" {
  set_time_limit(120s)
  project = project_with_libraries()
  expected = project.plain_exports()
  expect tasks.map(expected.keys(), path => names_of(project, path)) == expected.values()
  expect reexports.Evaluator.find_merged.calls.size == 5
  expect reexports.Evaluator.keep_merged.calls.size == 4
}
