// Has real limits stop a large report or save, which is then made again.

import reexports { Module, report_changes, report_saves, settled_exports_of }
import tasks { Limits }
import ./support/rules { insist }

fn main() {
  users = List.filled_by(300_000, n => "users/{n}")
  for is_save in [false, true] {
    with reexports.Evaluator = reexports.new() { save_after_stop(users, is_save) }
  }

  time = with reexports.Evaluator = reexports.new() { time_to_report(users) }
  cpu_limits = [50, 70, 80, 90, 95].map(percent => Limits { cpu: :total(time * percent / 100) })
  memory_limits = [1, 30, 120, 140, 160].map(megabytes => Limits { memory: megabytes << 20 })
  for limits in cpu_limits + memory_limits {
    with reexports.Evaluator = reexports.new() { build_after_stop(users, limits) }
  }
}

const both: List<Text> = ["base", "leaf"]

fn load(path: Str, edit module: Module, name: Str) {
  if both.has(path) { module.declare(name) } else { module.reexport_all("base") }
}

// Returns the paths that were loaded.
fn settle(paths: [Text], name: Str) -> List<Text> {
  var loads = List<Text>()
  reexports.settle(paths, (path, edit module) => {
    loads.push(path)
    load(path, edit module, name)
  })

  loads
}

fn save(paths: [Text], name: Str) -> List<Text> {
  report_saves(paths, (path, edit module) => load(path, edit module, name))
}

fn is_stopped(limits: Limits, is_save: Bool) -> Bool {
  tasks.isolated(limits: limits, () => {
    _ = if is_save { save(both, "old") } else { report_changes(both) }
    false
  }) catch tasks.StopReport(_) {
    true
  }
}

// A limit that stops a report would stop its cleanup too, if that had as much to do.
fn save_after_stop(users: [Text], is_save: Bool) {
  _ = settle(users + both, if is_save { "first" } else { "old" })
  insist(is_stopped(Limits { cpu: :total(50ms) }, is_save), "a call is too large for its limit")
  _ = report_changes(both)
  insist(settle(["leaf"], "old") == ["leaf"], "leaf is loaded again")
  insist(settle(users[..1], "old") == ["base"], "only base is loaded for a user")
  insist(settled_exports_of("leaf")?.names() == ["old"], "leaf is still settled")
  insist(save(["leaf"], "new") == ["leaf"], "a save lists leaf")
  insist(settle(["leaf"], "new") == [], "its new statements are kept")
  insist(settled_exports_of("leaf")?.names() == ["new"], "leaf has its new name")
  insist(tasks.limit_waits(1m, () => settle(users, "old")) == [], "no user is held up or loaded")
}

fn time_to_report(users: [Text]) -> Duration {
  _ = settle(users + both, "old")
  start = Clock.monotonic()
  _ = is_stopped(Limits {}, is_save: false)
  Clock.monotonic() - start
}

// The highest limits may stop nothing.
fn build_after_stop(users: [Text], limits: Limits) {
  all = users + both
  _ = settle(all, "old")
  _ = is_stopped(limits, is_save: false)
  _ = report_changes(both)
  loads = settle(["leaf"], "old") + settle(users, "old")
  insist(loads == ["leaf", "base"], "only the two files are loaded, once each")
  insist(all.all(path => settled_exports_of(path) is not none), "everything is settled")
  insist(report_changes(["base"]) == (users + ["base"]).sorted(), "all but leaf are listed")
}
