// Works out which names each module exports, on demand and from any number of threads, even when
// modules re-export one another in circles.
//
//     with reexports.Evaluator = reexports.new() {
//       names = cores.map(entries, path => reexports.exports_of(path, load).names())
//     }

pub module

part state

import tasks { Notify }
import ./core/packing { find_string, next_string }
import ./core/scheduler { ModuleId, Scheduler, WorkerId }
import ./core/solver { Answer, Input, Job, Member, StoredList }
import ./core/sorted_set { NameSet, Page }
import ./core/source { Source, is_default }
import ./core/text_table { Batch, TextTable }
import ./module

pub type Module = module.Module

// Returns an evaluator that has loaded nothing yet. Provide it as `Evaluator` around the call that
// starts the threads, so that they all share it.
pub fn new() -> State uses tasks { State.new() }

// The caller was canceled, or passed its deadline, before its modules had settled.
pub data Canceled {}

Canceled is Shown {
  fn text(self) -> Text { "canceled before the module's exports were known" }
}

// The settled set of names that a module exports. It's cheap to copy. Its names are kept by the
// evaluator that it came from, so asking for them under another one panics.
pub type Exports { answer: Settled, evaluator: Notify }

pub fn Exports.count(self) -> Int {
  match @answer {
    :list(has_default, _, count) => Int(has_default) + count
    :set(has_default, set) => Int(has_default) + set.total
  }
}

pub fn Exports.has(self, name: Str) -> Bool uses Evaluator {
  if not Evaluator.has_identity(@evaluator) { panic("these Exports are another evaluator's") }
  match @answer {
    :list(has_default, _, _) | :set(has_default, _) if is_default(name) => has_default
    :list(_, page, count) => find_string(page.value, 0, count, name) is not none
    :set(_, set) => set.has(name)
  }
}

// Returns the names in ascending order of their bytes.
pub fn Exports.names(self) -> List<Text> uses Evaluator {
  var at = 0
  var names = match @answer {
    :list(_, page, count) =>
      List.filled_by(count, _ => copy next_string(page.value, edit at)).sorted()
    :set(_, set) => set.list().map(name => copy name)
  }

  if @has("default") {
    names.insert(names.partition_point(name => name < "default"), "default")
  }

  names
}

// Returns what a module exports, working out whatever isn't known yet.
//
// `load` is given a module's path, and records that module's export statements. It runs on the
// caller's thread with no lock held, and may wait. Paths are compared byte for byte, so it has to
// record each in one spelling. It mustn't ask this evaluator to work out a module, since a cycle
// through that call would never be seen.
//
// If `load` fails, so does this call. The failure isn't remembered, so the next caller who needs
// that module loads it again. All that was loaded or settled before then is kept.
pub fn exports_of<E>(path: Str, load: fn(Str, edit Module) fails E) -> Exports fails E | Canceled
    uses Evaluator, tasks {
  if settled_exports_of(path) is some(exports) { return exports }
  settle([path], load)
  settled_exports_of(path) else panic("a module that has settled stays so")
}

// A worker leaves however its call ends, even by a panic, so that nobody is left waiting for it.
unique type Worker { id: WorkerId } cleanup Evaluator.leave(id)

// Works until all of these modules have settled, with `load` as in `exports_of`. Threads that call
// this with the same paths share the work, whether it's under many modules or only one.
pub fn settle<E>(paths: [Text], load: fn(Str, edit Module) fails E) fails E | Canceled
    uses Evaluator, tasks {
  var goals = Batch.new()
  for path in paths { goals.add(path) }
  (id, waker) = Evaluator.enter(goals)
  worker = Worker { id }
  var next = Evaluator.next(worker.id), loaded = Module.new()
  loop {
    work = take next else {
      :ok(work) = waker.wait_for_item(() => Evaluator.next(worker.id)) else fail Canceled {}
      work
    }

    // If `load` never waits, this is where other tasks get their turn and a cancel is noticed.
    if work is not :done and not tasks.yield_now() { fail Canceled {} }
    match take work {
      :load(wanted) => {
        loaded.source.clear()
        load(wanted, edit loaded)

        // A cancel cuts the loader's waits short, so it may have recorded only part of the module.
        if tasks.is_canceled() { fail Canceled {} }
        var paths_named = Batch.new()
        for at in 0..loaded.source.dependencies.size { paths_named.add(loaded.source.path_of(at)) }
        next = Evaluator.finish_load(worker.id, Frozen.of(copy loaded.source), paths_named)
      }
      :solve(members, pages) => {
        next = Evaluator.finish_solve(worker.id, Job { members, pages }.solve().map(to_settled))
      }
      :done => return
    }
  }
}

// Returns what a module exports if that has settled, without loading anything or waiting.
pub fn settled_exports_of(path: Str) -> Exports? uses Evaluator {
  (answer, evaluator) = try Evaluator.find(path)
  Exports { answer, evaluator }
}

// Returns the paths of the modules that were solved together with a settled one, in ascending
// order. They're the module itself, and those that it depends on and that depend on it.
pub fn settled_cycle_of(path: Str) -> List<Text>? uses Evaluator {
  _ = try Evaluator.find(path)
  Evaluator.job_paths(path).sorted()
}

// Returns how many times callers have waited for each other in a cycle, and one has taken it over.
pub fn handover_count() -> Int uses Evaluator { Evaluator.handovers() }
