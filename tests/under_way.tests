// What happens to requests that are under way when a report or a save comes.

import cores
import reexports { Canceled, exports_of, report_changes, report_saves, settled_exports_of }
import sim
import tasks
import ../test/support/files { Files, Folder, load, names_of, save_all, saving, slow_saving }
import ../test/support/projects { Missing }

with reexports.Evaluator = reexports.new(), Files = Folder.new()

// A file is read at once. Its load then takes 2 s if its path starts with "slow", and an hour if
// that starts with "stuck".
fn slow_names_of(wanted: Str) -> List<Text> {
  exports_of(wanted, (path, edit module) => {
    load(path, edit module)
    if path.starts_with("slow") { _ = tasks.sleep(2s) }
    if path.starts_with("stuck") { _ = tasks.sleep(1h) }
  }).names()
}

// Runs something after a second, and returns how long it took as well.
fn after_a_second<T: Owned, E>(action: fn() -> T fails E) -> (T, Duration) fails E {
  sim.set_max_delay(0ms)
  _ = tasks.sleep(1s)
  start = Clock.monotonic()
  (action(), Clock.monotonic() - start)
}

test "a load that began before its file was reported reaches no later request" {
  Files.save("slow", [:declare("old")])
  (first, (second, _)) = tasks.all(
    () => slow_names_of("slow"),
    () => after_a_second(() => {
      Files.save("slow", [:declare("new")])
      start = Clock.monotonic()
      expect report_changes(["slow"]) == [] and Clock.monotonic() == start
      slow_names_of("slow")
    }),
  )

  expect (first == ["old"] or first == ["new"]) and second == ["new"]
  expect settled_exports_of("slow")?.names() == ["new"] and Files.take_loads() == ["slow", "slow"]
}

test "a load that edits and reports its own file reaches no later request" {
  Files.save("slow", [:declare("old")])
  var is_first = true
  (first, (second, _)) = tasks.all(
    () => exports_of("slow", (path, edit module) => {
      load(path, edit module)
      if replace(edit is_first, false) {
        Files.save("slow", [:declare("new")])
        expect report_changes(["slow"]) == []
      }

      _ = tasks.sleep(2s)
    }).names(),
    () => after_a_second(() => slow_names_of("slow")),
  )

  expect (first == ["old"] or first == ["new"]) and second == ["new"]
  expect settled_exports_of("slow")?.names() == ["new"] and Files.take_loads() == ["slow", "slow"]
}

test "`settle` doesn't go back to a module that's withdrawn after it has settled" {
  save_all([("a", [:declare("x")]), ("b", [:declare("y")])])
  reexports.settle(["a", "b"], (path, edit module) => {
    load(path, edit module)
    if path == "b" { expect report_changes(["a"]) == ["a"] }
  })

  expect settled_exports_of("a") is none and settled_exports_of("b")?.names() == ["y"]
  expect Files.take_loads() == ["a", "b"]
  expect names_of("a") == ["x"] and Files.take_loads() == ["a"]
}

test "a request fails with its loader's failure, even if a report has made that load needless" {
  Files.save("app", [:star("gone")])
  expect exports_of("app", (path, edit module) => {
    if path == "gone" {
      Files.save("app", [:declare("x")])
      expect report_changes(["app"]) == []
    }

    load(path, edit module)
  }) fails Missing { path: "gone" }

  _ = Files.take_loads()
  expect names_of("app") == ["x"] and Files.take_loads() == ["app"]
}

test "a load that saves its own file is thrown away, and the save loads nothing" {
  Files.save("a", [:declare("x")])
  var is_first = true
  exports = exports_of("a", (path, edit module) => {
    load(path, edit module)
    if replace(edit is_first, false) {
      expect report_saves(["a"], (_, edit _module) => panic("the save loads nothing")) == []
    }
  })

  expect exports.names() == ["x"] and Files.take_loads() == ["a", "a"]
}

test "a request that has read an old answer doesn't mix it with a new one" {
  (is_cycle, is_canceled) = (each(false, true), each(false, true))
  save_all([
    ("top", [:star("left"), :star("slow"), :star("right")]),
    ("left", [:star("base")]),
    ("right", [:star("base")]),
    ("base", [:declare("old")]),
    ("slow", if is_cycle { [:declare("s"), :star("top")] } else { [:declare("s")] }),
  ])

  stop = tasks.Notify.new()
  (_, (second, _)) = tasks.all(
    () => {
      first = tasks.cancel_on_wake(stop, () => slow_names_of("top")) catch Canceled {} {
        expect is_canceled
        return
      }

      expect not is_canceled and (first == ["new", "s"] or first == ["old", "s"])
    },
    () => after_a_second(() => {
      Files.save("base", [:declare("new")])
      expect report_changes(["base"]) == ["base", "left"]
      if is_canceled { stop.wake_all() }
      slow_names_of("top")
    }),
  )

  expect second == ["new", "s"] and settled_exports_of("top")?.names() == second
  once = Files.snapshot().files.keys()
  again: List<Text> = if is_canceled { ["base", "slow"] } else { ["base"] }
  expect Files.take_loads() == (once + again).sorted()
}

test "nobody waits for a dependency that an edit has removed, once that's reported" {
  save_all([("app", [:star("middle")]), ("middle", [:star("stuck")]), ("stuck", [])])
  (_, waiter, later) = tasks.all(
    () => slow_names_of("app"),
    () => after_a_second(() => slow_names_of("app")),
    () => {
      _ = tasks.sleep(1s)
      after_a_second(() => {
        Files.save("middle", [:declare("m")])
        _ = report_changes(["middle"])
        slow_names_of("app")
      })
    },
  )

  expect waiter == (["m"], 1s) and later == (["m"], 0s)
}

// The edit takes "middle" away from "app", and gives it a dependency that's missing.
fn cut_off_middle() {
  save_all([("app", [:declare("new")]), ("middle", [:star("missing")])])
  _ = report_changes(["app", "middle"])
}

test "a request doesn't fail on a file that it needed neither before nor after a report" {
  save_all([("app", [:star("slow"), :star("middle")]), ("slow", []), ("middle", [])])
  (names, _) = tasks.all(() => slow_names_of("app"), () => after_a_second(cut_off_middle))
  expect names == ["new"] and not Files.take_loads().has("missing")
}

test "a request that's only helping another doesn't fail on a file that it never needed" {
  save_all([
    ("app", [:star("stuck"), :star("helped")]),
    ("helped", [:star("slow"), :star("next")]),
    ("next", [:star("middle")]),
    ("stuck", []),
    ("slow", []),
    ("middle", []),
  ])

  (_, helper, _) = tasks.all(
    () => slow_names_of("app"),
    () => after_a_second(() => slow_names_of("app")),
    () => {
      _ = tasks.sleep(1s)
      after_a_second(cut_off_middle)
    },
  )

  expect helper == (["new"], 2s) and not Files.take_loads().has("missing")
}

test "reports of other files don't disturb a request" {
  sim.set_max_delay(0ms)
  Files.save("app", List.filled_by(10, n => :star("slow{n}")))
  for n in 0..10 { Files.save("slow{n}", [:declare("x")]) }
  save_all([("other", [:star("busy")]), ("busy", [])])
  start = Clock.monotonic()
  tasks.cancel_when(
    () => expect slow_names_of("app") == ["x"],
    () => while tasks.sleep(100ms) is :woke {
      _ = names_of("other")
      expect report_changes(["busy"]) == ["busy", "other"]
    },
  )

  expect Clock.monotonic() - start == 20s
  expect Files.take_loads().count(path => path != "busy") == 12
  reports = reexports.Evaluator.announce_withdrawals.calls.size
  expect reexports.Evaluator.enter.calls.size == 1 + reports
}

test "a helper isn't led to what has been withdrawn from its owner's earlier goal" {
  save_all([("barrel", [:star("a"), :star("b")]), ("a", []), ("b", []), ("slow", [])])
  _ = tasks.all(
    () => reexports.settle(["barrel", "slow"], (path, edit module) => {
      load(path, edit module)
      if path == "slow" { _ = tasks.sleep(2s) }
    }),
    () => after_a_second(() => {
      Files.delete("b")
      expect report_changes(["b"]) == ["b", "barrel"]
      expect names_of("slow") == []
    }),
  )
}

test "a save doesn't load a file that's being loaded, and nobody gets or waits for that load" {
  wanted = each("slow", "app")
  save_all([("app", [:star("slow")]), ("slow", [:declare("old")])])
  (first, waiter, later) = tasks.all(
    () => slow_names_of(wanted),
    () => after_a_second(() => names_of(wanted)),
    () => after_a_second(() => {
      _ = tasks.sleep(500ms)
      Files.save("slow", [:declare("new")])
      _ = Files.take_loads()
      expect saving(["slow"]) == [] and Files.take_loads() == []
      names_of(wanted)
    }),
  )

  expect first == ["new"] and waiter == (["new"], 500ms) and later == (["new"], 500ms)
  expect Files.take_loads() == ["slow"]
}

test "a load that ends during a save is compared, and changes along with the other files" {
  save_all([("app", [:star("p"), :star("slow")]), ("p", [:declare("p0")])])
  Files.save("slow", [:declare("s0")])
  is_edited = each(false, true)
  (first, (withdrawn, time)) = tasks.all(
    () => slow_names_of("app"),
    () => after_a_second(() => {
      if is_edited {
        save_all([("p", [:declare("p1")]), ("slow", [:declare("s1")])])
      }

      slow_saving(["slow", "p"], 10s)
    }),
  )

  expect first == ["p0", "s0"] and time == 20s
  expect withdrawn == if is_edited { ["app", "p", "slow"] } else { [] }
  expect names_of("app") == if is_edited { ["p1", "s1"] } else { first }
}

test "no request waits for a save's loader, and a file that's first loaded meanwhile is left alone" {
  save_all([("app", [:star("a"), :star("b")]), ("a", [:declare("x")]), ("b", [])])
  _ = names_of("a")
  (withdrawn, asked) =
    tasks.all(() => slow_saving(["b", "a"], 10s), () => after_a_second(() => names_of("app")))

  expect withdrawn == [] and asked == (["x"], 0s) and Files.take_loads() == ["a", "a", "app", "b"]
}

test "a save's load is thrown away if a report or a later save overtakes it" {
  (latest, is_report) = (each("first", "second", "third"), each(false, true))
  save_all([("app", [:star("a")]), ("a", [:declare("first")])])
  _ = names_of("app")
  Files.save("a", [:declare("second")])
  (withdrawn, (names, _)) = tasks.all(
    () => slow_saving(["a"], 10s),
    () => after_a_second(() => {
      Files.save("a", [:declare(latest)])
      _ = if is_report { report_changes(["a"]) } else { saving(["a"]) }
      names_of("app")
    }),
  )

  expect withdrawn == [] and names == [latest] and settled_exports_of("app")?.names() == names
}

test "a save's load is thrown away if it's overtaken while the save is loading another file" {
  save_all([("app", [:star("a"), :star("b")]), ("a", [:declare("first")]), ("b", [])])
  _ = names_of("app")
  Files.save("a", [:declare("second")])
  (withdrawn, _) = tasks.all(
    () => slow_saving(["a", "b"], 700ms),
    () => after_a_second(() => {
      Files.save("a", [:declare("first")])
      expect saving(["a"]) == []
    }),
  )

  expect withdrawn == [] and settled_exports_of("app")?.names() == ["first"]
}

test "a save whose load fails withdraws its file, even if a later save found that unchanged" {
  save_all([("app", [:star("a")]), ("a", [:declare("x")])])
  _ = names_of("app")
  (first, (second, _)) = tasks.all(
    () => report_saves(["a"], (path, edit _module) => {
      _ = tasks.sleep(2s)
      fail Missing { path }
    }),
    () => after_a_second(() => saving(["a"])),
  )

  expect second == [] and first == ["a", "app"]
  _ = Files.take_loads()
  expect names_of("app") == ["x"] and Files.take_loads() == ["a"]
}

test "a save is compared with what an earlier one has kept in the meantime" {
  latest = each("first", "second")
  save_all([("app", [:star("a")]), ("a", [:declare("first")])])
  _ = names_of("app")
  Files.save("a", [:declare("second")])
  (_, (withdrawn, _)) = tasks.all(
    () => expect slow_saving(["a"], 2s) == ["a", "app"] and names_of("app") == ["second"],
    () => after_a_second(() => {
      Files.save("a", [:declare(latest)])
      slow_saving(["a"], 2s)
    }),
  )

  expect withdrawn == if latest == "second" { [] } else { ["a", "app"] }
  expect names_of("app") == [latest] and Files.take_loads() == ["a", "a", "a", "app"]
}

test "a save doesn't undo a later edit if its file was reported just before its load" {
  sim.set_max_delay(0ms)
  is_report = each(true, false)
  others = List.filled_by(8, n => "other{n}")
  for path in others { Files.save(path, []) }
  save_all([("app", [:star("a")]), ("a", [:declare("v1")])])
  reexports.settle(others + ["app"], load)
  Files.save("a", [:declare("v2")])
  last_began = tasks.Notify.new()
  (_, withdrawn) = tasks.all(
    () => {
      _ = last_began.wait()
      listed = if is_report {
        report_changes(["a"])
      } else {
        report_saves(["a"], (path, edit _module) => fail Missing { path })
      }

      expect listed == ["a", "app"]
      _ = tasks.sleep(100ms)
      Files.save("a", [:declare("v3")])
      expect saving(["a"]) == [] and names_of("app") == ["v3"]
    },
    () => report_saves(others + ["a"], (path, edit module) => {
      if path == "other7" { last_began.wake_all() }
      load(path, edit module)
      if path == "a" { _ = tasks.sleep(200ms) } else { sim.block_core(1ms) }
    }),
  )

  expect withdrawn == [] and settled_exports_of("app")?.names() == ["v3"]
}

// The first caller's load of "a" takes 5 s, and the others each edit a file while it's under way.
fn call_beside_slow_load(caller: Int, compares: Bool) -> (List<Text>, Duration) {
  start = Clock.monotonic()
  names = if caller == 0 {
    exports_of("app", (path, edit module) => {
      load(path, edit module)
      if path == "a" { _ = tasks.sleep(5s) }
    }).names()
  } else {
    _ = tasks.sleep(100ms * caller)
    path = if caller == 1 { "app" } else { "a" }
    Files.save(path, if caller == 1 { [:star("a"), :declare("main")] } else { [:declare("new")] })
    _ = if compares { saving([path]) } else { report_changes([path]) }
    names_of("a")
  }

  (names, Clock.monotonic() - start)
}

test "nobody waits for a load that's thrown away, even if its caller had to start over already" {
  sim.set_max_delay(0ms)
  (compares, has_threads) = (each(false, true), each(false, true))
  save_all([("app", [:star("a")]), ("a", [:declare("old")])])
  answers = if has_threads {
    cores.map([0, 1, 2], caller => call_beside_slow_load(caller, compares))
  } else {
    tasks.map([0, 1, 2], caller => call_beside_slow_load(caller, compares))
  }

  expect answers == [(["main", "new"], 5s), (["new"], 200ms), (["new"], 200ms)]
}

test "nobody stays in a queue behind a caller who's trying a dependency that has been removed" {
  sim.set_max_delay(0ms)
  save_all([("app", [:star("stuck")]), ("stuck", [])])
  (_, _, queued, _) = tasks.all(
    () => expect exports_of("app", (path, edit module) => {
      load(path, edit module)
      if path == "app" { return }
      _ = tasks.sleep(2s)
      fail Missing { path }
    }) fails Missing { .. },
    () => after_a_second(() => slow_names_of("app")),
    () => tasks.map([1, 2], n => {
      _ = tasks.sleep(100ms * n)
      after_a_second(() => slow_names_of("app"))
    }),
    () => {
      _ = tasks.sleep(3s)
      Files.save("app", [:declare("x")])
      _ = report_changes(["app"])
    },
  )

  expect queued == [(["x"], 1900ms), (["x"], 1800ms)]
}
