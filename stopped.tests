// What follows when a limit stops a report, a save or a request that's finishing one of those.

import cores
import random
import sim
import ./test/support/files { Files, Folder, names_of, save_all, saving }
import ./test/support/projects { Project }

with Evaluator = new(), Files = Folder.new()

type Countdown { left: Int }

fn Countdown.tick(edit self) -> Bool {
  @left -= 1
  @left == 0
}

shared port Fuse = Countdown { tick }

// Stops the unit of work that it's in, as a limit would, between two of a report's changes.
type StoppedReports {}

StoppedReports is Interference {
  fn at(self, point: Point) {
    if point is :between_changes_of_report and Fuse.tick() {
      panic("this report is meant to be stopped")
    }
  }
}

type Call = report(List<Text>) | save(List<Text>) | request(Text) | finish(ReportId, List<Text>)

fn Call.make(self) {
  match self {
    :report(changed) => _ = report_changes(changed)
    :save(changed) => _ = saving(changed)
    :request(path) => _ = names_of(path)
    :finish(stopped, changed) => finish_stopped_report(stopped, changed)
  }
}

// Returns false if the call ended first.
fn Call.stop_after(self, changes: Int) -> Bool {
  with Fuse = Countdown { left: changes },
      Interference = StoppedReports {},
      Evaluator = Watched {} {
    tasks.isolated(() => @make()) catch tasks.StopReport(_) { return true }
    false
  }
}

// Module 0 takes 1 and 3, and 1 takes 2. Module 3 takes an hour to load, and after the edit, 0 no
// longer takes it.
fn names_in_version(version: Int) -> List<Text> {
  exports_of(path_of(0), (path, edit module) => match module_at(path) {
    0 => for other in if version == 0 { [u32(1), 3].list() } else { [u32(1)].list() } {
      module.reexport_all(path_of(other))
    }
    1 => module.reexport_all(path_of(2))
    2 => module.declare("v{version}")
    else => _ = tasks.sleep(1h)
  }).names()
}

test "a report that's stopped partway holds nobody up" {
  sim.set_max_delay(0ms)
  sim.allow_panics(1)
  start = Clock.monotonic()
  (changed, changes) = ([path_of(0), path_of(2)], each(1..=14))
  _ = tasks.all(
    () => names_in_version(0),
    () => {
      _ = tasks.sleep(1s)
      expect Call.report(changed).stop_after(changes)
      _ = report_changes(changed)
      expect names_in_version(1) == ["v1"] and Clock.monotonic() - start == 1s
    },
  )

  expect report_changes([path_of(2)]) == [path_of(0), path_of(1), path_of(2)]
}

fn report_or_save(edit rng: random.Rng, changed: [Text]) -> Call {
  if rng.chance(0.5) { :report(changed) } else { :save(changed) }
}

// A report or a save is stopped, and so may be a second try, or a request that's finishing it. Its
// files are then reported or saved, together or one by one.
test "once a stopped call has been made again, no request withdraws an answer" (seed: u32) {
  sim.allow_panics(30)
  var rng = random.new(Int(seed))
  all = Project.random(0, 6).files.keys()
  for round in 0..10 {
    changed = all.filter(_ => round == 0 or rng.chance(0.4))
    edits = Project.random(rng.below(1000), 6)
    for path in changed {
      if round == 0 or rng.chance(0.8) { Files.save(path, edits.files[path]) }
    }

    _ = report_or_save(edit rng, changed).stop_after(1 + rng.below(30))
    for _ in 0..rng.below(3) {
      request = Call.request(all[rng.below(all.size)])
      call = if rng.chance(0.5) { request } else { report_or_save(edit rng, changed) }
      _ = call.stop_after(1 + rng.below([20, 200][rng.below(2)]))
    }

    for part in changed.chunks(1 + rng.below(4)) { report_or_save(edit rng, part).make() }
    expect_requests_withdraw_nothing(edit rng)
  }
}

fn expect_requests_withdraw_nothing(edit rng: random.Rng) {
  project = Files.snapshot()
  var unasked = project.plain_exports().entry_list()
  rng.shuffle(edit unasked)
  for MapEntry { key: path, value: names } in unasked {
    settled = project.files.keys().filter(other => settled_exports_of(other) is not none)
    expect names_of(path) == names and settled_cycle_of(path) == project.plain_cycle_of(path)
    expect settled.filter(other => settled_exports_of(other) is none) == []
  }
}

test "no later request withdraws an answer, even if other threads had to finish stopped calls" {
  set_time_limit(120s)
  sim.allow_panics(3)
  seed = each(0..24)
  first = Project.random(seed, 5)
  all = first.files.keys()
  for path, statements in first.files { Files.save(path, statements) }
  simulate(only: [], () => cores.each(4, thread => {
    var rng = random.stream(seed, thread)
    for _ in 0..if thread == 0 { 3 } else { 6 } {
      path = all[rng.below(all.size)]
      if thread > 0 {
        _ = names_of(path)
        continue
      }

      Files.save(path, Project.random(rng.below(1000), 5).files[path])
      call = report_or_save(edit rng, [path, all[rng.below(all.size)]])
      _ = call.stop_after(1 + rng.below(15))
      call.make()
    }
  }))

  var rng = random.new(seed)
  expect_requests_withdraw_nothing(edit rng)
}

fn settle_ring_and_leaf() {
  save_all([("a", [:star("b")]), ("b", [:star("a")]), ("leaf", [])])
  expect names_of("a") == [] and names_of("leaf") == []
}

test "a save that changes nothing lets go of a stopped report, and withdraws nothing more" {
  sim.allow_panics(1)
  settle_ring_and_leaf()
  expect Call.report(["a", "leaf"]).stop_after(each(1..=3))
  expect saving(["a", "leaf"]) == []
  Files.save("app", [:star("a")])
  _ = Files.take_loads()
  expect names_of("app") == [] and Files.take_loads() == ["app"]
}

// The report has twelve steps, so the last choice stops nothing.
test "a save that changes nothing leaves no cycle half withdrawn by a stopped report" {
  sim.allow_panics(1)
  ring: List<Text> = ["a", "b", "c"]
  save_all([("a", [:star("b"), :declare("x")]), ("b", [:star("c")]), ("c", [:star("a")])])
  _ = names_of("a")
  changes = each(1..=13)
  expect Call.report(["a"]).stop_after(changes) == (changes <= 12)

  listed = saving(["a"])
  settled = ring.filter(path => settled_exports_of(path) is not none)
  expect settled == [] or (settled == ring and listed == [])
  for path in ring {
    expect names_of(path) == ["x"] and settled_cycle_of(path) == ring
  }
}

test "a request that was finishing a report leaves no file to report, once that's been made again" {
  sim.allow_panics(2)
  settle_ring_and_leaf()
  expect Call.report(["a", "leaf"]).stop_after(1)
  stopped = Evaluator.holder_of(key_of("a").shard, "a") else panic("the report holds its file")
  _ = report_changes(["a", "leaf"])
  expect Call.finish(stopped, ["a", "leaf"]).stop_after(each(1..=5))
  expect names_of("leaf") == [] and names_of("a") == [] and settled_exports_of("leaf") is not none
}

test "a request doesn't start over for a file that it doesn't need, even if the report is stopped" {
  sim.allow_panics(1)
  settle_ring_and_leaf()
  (workers, changes) = (Evaluator.enter.calls.size, each(1..=12))
  _ = exports_of("app", (path, edit module) => {
    if path != "app" { return }
    _ = Call.report(["a"]).stop_after(changes)
    module.reexport_all("leaf")
  })

  expect Evaluator.enter.calls.size == workers + 1
}

test "nobody waits for a load that a stopped call has thrown away, once it's been made again" {
  sim.set_max_delay(0ms)
  sim.allow_panics(1)
  save_all([("app", [:star("a")]), ("other", [:star("a")]), ("a", [:declare("old")])])
  (call, changes) = (each(Call.report(["a"]), Call.save(["a"])), each(1..=12))

  // A second save finds "a" unloaded and reports nothing, so "app" may stay with its first caller.
  waiting: List<Text> = if call is :save(_) { ["other", "a"] } else { ["app", "other", "a"] }
  start = Clock.monotonic()
  _ = tasks.all(
    () => exports_of("app", (path, edit module) => {
      files.load(path, edit module)
      if path == "a" { _ = tasks.sleep(1h) }
    }),
    () => tasks.map(waiting, wanted => {
      _ = tasks.sleep(1s)
      expect names_of(wanted) == ["new"] and Clock.monotonic() - start == 2s
    }),
    () => {
      _ = tasks.sleep(2s)
      Files.save("a", [:declare("new")])
      _ = call.stop_after(changes)
      call.make()
    },
  )
}
