// What happens when a caller fails, panics or is canceled partway.

import cores
import reexports { Canceled, Module, exports_of, settled_exports_of }
import sim
import tasks
import ../test/support/projects { Missing, Project }

with reexports.Evaluator = reexports.new()

const ring = Project.of([
  ("a", [:declare("x"), :star("b")]),
  ("b", [:declare("y"), :star("a"), :star("c")]),
  ("c", [:declare("z")]),
])

// Takes a second to load each module, and calls `interfere` before it loads "c".
fn names_in_ring<E>(path: Str, interfere: fn() fails E) -> List<Text> fails E | Missing | Canceled {
  exports = exports_of(path, (file, edit module) => {
    _ = tasks.sleep(1s)
    if file == "c" { interfere() }
    ring.load(file, edit module) catch _ { panic("the ring has all of its files") }
  })

  exports.names()
}

test "a failed load settles nothing that needs it, and only it is loaded again" {
  broken = Project.of([("a", ring.files["a"]), ("b", ring.files["b"])])
  expect exports_of("a", (file, edit module) => broken.load(file, edit module)) fails Missing {
    path: "c",
  }

  expect ["a", "b", "c"].all(path => settled_exports_of(path) is none)
  exports = exports_of("b", (file, edit module) => {
    expect file == "c"
    ring.load(file, edit module)
  })

  expect exports.names() == ["x", "y", "z"]
}

test "a request for a broken cycle tries the module that failed, and doesn't go around again" {
  broken = Project.of(List.filled_by(50, n => ("m{n}", [:star("m{(n + 1) % 50}"), :star("lost")])))
  for n in 0..50 {
    expect exports_of("m{n}", (file, edit module) => broken.load(file, edit module)) fails Missing {
      path: "lost",
    }
  }

  expect reexports.Evaluator.visit.calls.size <= 4 * 50
}

// Has some callers share out requests that all depend on "lost", which takes a second to fail.
fn ask_for_broken(project: Project, paths: [Text], callers: Int) {
  _ = tasks.map(paths, max_tasks: callers, path => {
    expect exports_of(path, (file, edit module) => {
      if file == "lost" { _ = tasks.sleep(1s) }
      project.load(file, edit module)
    }) fails Missing { path: "lost" }
  })
}

test "two callers who need a broken barrel don't go through it for each request" {
  leaves = List.filled_by(100, n => "leaf{n}")
  entries = List.filled_by(100, n => "entry{n}")
  var broken = Project.of([("barrel", (leaves + ["lost"]).map(path => :star(path)))])
  for leaf in leaves { broken.files[leaf] = [] }
  for entry in entries { broken.files[entry] = [:star("barrel")] }
  ask_for_broken(broken, entries, 2)
  expect reexports.Evaluator.visit.calls.size <= 20 * 100
}

test "a request that fails costs only a few visits, whatever the project and the callers" {
  (seed, callers) = (each(0..10), each(1..=4))
  var broken = Project.random(seed, 200)
  modules = broken.files.keys()
  broken.files[modules[17 * seed]].push(:star("lost"))
  broken.files["index"] = modules.map(path => :star(path))
  entries = List.filled_by(100, n => "entry{n}")
  for entry in entries { broken.files[entry] = [:star("index")] }
  ask_for_broken(broken, entries, callers)

  // Each failure wakes all the callers who were waiting for that load.
  statements = broken.files.values().sum(file => file.size)
  expect reexports.Evaluator.visit.calls.size <= 3 * statements + 4 * callers * entries.size
}

test "what a loader recorded before it failed is forgotten" {
  expect exports_of("a", (_, edit module) => {
    module.declare("half")
    fail Missing { path: "a" }
  }) fails Missing { .. }

  expect exports_of("a", (_, edit module) => module.declare("whole")).names() == ["whole"]
}

test "every caller who needs a missing module is told" {
  broken = Project.of([("a", ring.files["a"]), ("b", ring.files["b"])])
  _ = tasks.map(["a", "b", "a", "c"], path => {
    expect exports_of(path, (file, edit module) => {
      _ = tasks.sleep(1s)
      broken.load(file, edit module)
    }) fails Missing { path: "c" }
  })
}

test "a caller takes over from one whose loader panics" {
  sim.allow_panics(1)
  (_, names) = tasks.all(
    () => {
      expect tasks.isolated(
        () => names_in_ring("a", () => panic("a bug in the loader"))
      ) fails tasks.StopReport { .. }
    },
    () => {
      _ = tasks.sleep(2500ms)
      names_in_ring("b", () => {})
    },
  )

  expect names == ["x", "y", "z"] and sim.panic_count() == 1
}

test "a caller who runs out of time while waiting doesn't disturb the owner" {
  (names, _) = tasks.all(
    () => names_in_ring("b", () => { _ = tasks.sleep(1h) }),
    () => {
      expect tasks.limit_waits(1m, () => names_in_ring("a", () => {})) fails Canceled {}
    },
  )

  expect names == ["x", "y", "z"]
}

test "a load that a cancel cut short isn't kept, even if the loader doesn't fail" {
  expect tasks.limit_waits(1s, () => exports_of("a", (_, edit module) => {
    if tasks.sleep(1m) is :woke { module.declare("x") }
  })) fails Canceled {}

  expect exports_of("a", (_, edit module) => module.declare("x")).names() == ["x"]
}

test "a caller who's already canceled loads nothing, but still gets settled answers" {
  _ = names_in_ring("c", () => {})
  tasks.limit_waits(1s, () => {
    _ = tasks.sleep(1m)
    expect exports_of("a", (_, edit _) => panic("nothing is loaded")) fails Canceled {}
    expect names_in_ring("c", () => {}) == ["z"]
  })
}

test "threads that retry failed loads get the plain model's sets" {
  project = Project.random(each(0..8), 6)
  expected = project.plain_exports()
  simulate(only: [:error], () => {
    _ = cores.map(
      expected.keys(),
      path => loop {
        exports = exports_of(path, (file, edit module) => {
          if sim.should_fail("load") { fail Missing { path: file } }
          project.load(file, edit module)
        }) catch Missing { .. } {
          continue
        }

        expect exports.names() == expected[path]
        return
      },
    )
  })
}

// The caller for "top" hands b and c to the caller for "p", and then starts x where they were.
test "a caller that helps is given no lead from a module that has been handed over" {
  sim.set_max_delay(0ms)
  project = Project.of([
    ("p", [:star("q")]),
    ("q", [:star("r")]),
    ("r", [:star("s")]),
    ("s", [:star("a")]),
    ("a", [:star("c")]),
    ("top", [:star("b"), :star("x")]),
    ("b", [:star("c"), :star("lost")]),
    ("c", [:star("b"), :star("d")]),
    ("d", [:star("a")]),
    ("x", [:star("y")]),
    ("y", [:declare("n")]),
  ])

  _ = tasks.map([("p", 0s), ("top", 1s), ("x", 3s)], ((path, delay)) => {
    _ = tasks.sleep(delay)
    names = exports_of(path, (file, edit module) => {
      expect project.reached_from(path).has(file)
      if file is "a" | "y" {
        _ = tasks.sleep(if file == "a" { 2s } else { 5s })
      }

      project.load(file, edit module)
    }).names() catch Missing { path: "lost" } {
      expect path != "x"
      return
    }

    expect path == "x" and names == ["n"]
  })
}
