// What one caller sees.

import reexports { exports_of, settled_cycle_of, settled_exports_of }
import sim
import tasks
import ../test/support/projects { Project }

with reexports.Evaluator = reexports.new()

fn names_of(project: Project, path: Str) -> List<Text> {
  exports_of(path, (file, edit module) => project.load(file, edit module)).names()
}

test "a star passes on every name but default" {
  project = Project.of([
    ("index", [:star("shapes"), :declare("version")]),
    ("shapes", [:declare("default"), :declare("circle"), :declare("circle")]),
  ])

  expect names_of(project, "index") == ["circle", "version"]
  expect names_of(project, "shapes") == ["circle", "default"]
}

test "a name is re-exported only if it's there" {
  exports = exports_of("index", (path, edit module) => {
    if path == "button" {
      module.declare("default")
      module.declare("size")
    } else {
      module.reexport_as("button", "default", "Button")
      module.reexport("button", "size")
      module.reexport("button", "color")
    }
  })

  expect exports.names() == ["Button", "size"] and exports.count() == 2
  expect exports.has("Button") and not exports.has("default") and not exports.has("color")
  expect not exports.has("never mentioned")
}

test "a module can re-export from itself" {
  project = Project.of([("a", [:star("a"), :forward("a", "x", "y"), :declare("x")])])
  expect names_of(project, "a") == ["x", "y"] and settled_cycle_of("a") == ["a"]
}

test "only what's requested is loaded, and only once" {
  project = Project.of([
    ("a", [:star("b"), :star("c"), :forward("b", "x", "y")]),
    ("b", [:star("c"), :declare("x")]),
    ("c", [:star("b")]),
    ("unused", [:star("a")]),
  ])

  var loads = List<Text>()
  expect settled_exports_of("a") is none and settled_cycle_of("a") is none
  for requested in ["a", "c", "a"] {
    _ = exports_of(requested, (path, edit module) => {
      loads.push(path)
      project.load(path, edit module)
    })
  }

  expect loads == ["a", "b", "c"] and settled_exports_of("unused") is none
  expect settled_cycle_of("a") == ["a"] and settled_cycle_of("c") == ["b", "c"]
}

test "settling no modules does nothing" {
  reexports.settle([], (_, edit _) => panic("nothing is loaded"))
  expect settled_exports_of("") is none
}

test "a module can have very many names" {
  names = List.filled_by(3000, n => "name{n}")
  project = Project.of([("a", [:star("b")]), ("b", names.map(name => :declare(name)))])
  expect names_of(project, "a") == names.sorted()
}

test "another evaluator refuses to read a set" {
  exports = exports_of("a", (_, edit module) => module.declare("x"))
  sim.allow_panics(2)
  with reexports.Evaluator = reexports.new() {
    _ = exports_of("a", (_, edit module) => module.declare("y"))
    expect tasks.isolated(() => exports.names()) fails tasks.StopReport { .. }
    expect tasks.isolated(() => exports.has("y")) fails tasks.StopReport { .. }
  }
}

test "a name that a long list repeats is counted once" {
  names = List.filled_by(each(31, 32, 33, 34), n => "name{n}")
  exports = exports_of("a", (_, edit module) => for name in names + names { module.declare(name) })
  expect exports.count() == names.size and exports.names() == names.sorted()
}

test "a project with sets of all sizes gets the plain model's" {
  project = Project.random_and_wide(each(0..60), 6)
  for path, names in project.plain_exports() {
    exports = exports_of(path, (file, edit module) => project.load(file, edit module))
    expect exports.names() == names and exports.count() == names.size
    for n in 0..150 { expect exports.has("name{n}") == names.has("name{n}") }
  }
}

test "any project gets the plain model's sets and cycles" (seed: u32) {
  project = Project.random(seed, 12)
  for path, names in project.plain_exports() {
    expect names_of(project, path) == names
    expect settled_exports_of(path)?.count() == names.size
    expect settled_cycle_of(path) == project.plain_cycle_of(path)
  }
}
