// Works out which names each module exports, on demand and from any number of threads, even when
// modules re-export one another in circles.
//
//     with reexports.Evaluator = reexports.new() {
//       names = cores.map(entries, path => reexports.exports_of(path, load).names())
//     }

pub module

part caller, report, save, state, stopped, worker

import tasks { Notify }
import ./core/board { Advice, Errand, Waking }
import ./core/broken { not_entered, not_staged, too_many, unknown_page }
import ./core/catalog { Catalog, Kept, Linking, LoadStart, Reading }
import ./core/freshness { Time }
import ./core/hub { Hub, User }
import ./core/module_table {
  Claim, Exported, Handle, LoadState, Names, Place, Published, Seat, Solved, Stage, Statements,
  Visit, Withdrawn, WorkerId,
}
import ./core/packed_source { PackedSource, pack }
import ./core/packing { add_string, next_string, string_at }
import ./core/path_key { Key, key_of, shard_count }
import ./core/solver { Answer, Job, Member, set_of }
import ./core/sorted_set { NameSet, Page, Union }
import ./core/source { NameList, Source, max_listed }
import ./core/stack { Claimed, Need, Stack }
import ./core/stops { Attempt, ReportId }
import ./module

pub type State = List<Shard>
pub type Module = module.Module

// Returns an evaluator that has loaded nothing yet. Provide it as `Evaluator` around the call that
// starts the threads, so that they all share it.
pub fn new() -> State uses tasks { new_shards(shard_count) }

// The caller was canceled, or passed its deadline, before its modules had settled.
pub data Canceled {}

Canceled is Shown {
  fn text(self) -> Text { "canceled before the module's exports were known" }
}

// The settled set of names that a module exports. It's cheap to copy. Its names are kept by the
// evaluator that it came from, so asking for them under another one panics.
pub type Exports { exported: Exported, shard: u8, evaluator: Notify }

pub fn Exports.count(self) -> Int {
  match @exported {
    :list(found) => Int(found.has_default) + found.count
    :set(has_default, set) => Int(has_default) + set.total
  }
}

pub fn Exports.has(self, name: Str) -> Bool uses Evaluator {
  Evaluator.has(@shard, @evaluator, @exported, name)
    else panic("these Exports are another evaluator's")
}

// Returns the names in ascending order of their bytes.
pub fn Exports.names(self) -> List<Text> uses Evaluator {
  others = Evaluator.names(@shard, @evaluator, @exported) else {
    panic("these Exports are another evaluator's")
  }

  var names = match take others {
    :list(list) => list.sorted()
    :set(set) => set.list()
  }

  if @exported.has_default() {
    names.insert(names.partition_point(name => name < "default"), "default")
  }

  names
}

// Returns what a module exports, working out whatever isn't known yet.
//
// `load` is given a module's path, and records that module's export statements. It runs on the
// caller's thread with no lock held, and may wait. Paths are compared byte for byte, so it has to
// record each in one spelling. It mustn't ask this evaluator to work out a module, since a cycle
// through that call would never be seen.
//
// If `load` fails, so does this call. The failure isn't remembered, so the other callers who need
// that module try it in turn. All that was loaded or settled before then is kept.
pub fn exports_of<E>(path: Str, load: fn(Str, edit Module) fails E) -> Exports fails E | Canceled
    uses Evaluator, tasks {
  // A report may withdraw the answer before it has been read.
  loop {
    if settled_exports_of(path) is some(exports) { return exports }
    settle([path], load)
  }
}

// Works until all of these modules have settled, with `load` as in `exports_of`. Threads that call
// this with the same paths share the work, whether it's under many modules or only one.
pub fn settle<E>(paths: [Text], load: fn(Str, edit Module) fails E) fails E | Canceled
    uses Evaluator, tasks {
  make_request(paths, load)
}

// Tells the evaluator that these files have been edited, created or deleted. It withdraws the
// answers of their modules, and of all that depend on those. Returns the paths whose settled
// answers it withdrew, once each, in ascending order of their bytes.
//
// The files are loaded again when a request needs them, and the other modules are solved again from
// the statements that they gave before. Answers that have been handed out don't change.
//
// This loads nothing and never waits, so a loader may call it, and a cancel makes no difference.
pub fn report_changes(paths: [Text]) -> List<Text> uses Evaluator, tasks {
  withdrawn = make_report(Attempt.new(paths), unload)
  sorted_once_each(withdrawn + clear_up_stopped_reports(paths))
}

// Like `report_changes`, but it first loads each of these files whose statements the evaluator has,
// once, and leaves out those whose statements are the same. Their order and repeats don't count.
// The others' new statements are kept, so requests needn't load them. `load` is as in `exports_of`.
//
// This can't fail. A file counts as changed if its load fails, or if the caller is canceled before
// it has been compared. If `load` panics, report the files again.
pub fn report_saves<E>(paths: [Text], load: fn(Str, edit Module) fails E) -> List<Text>
    uses Evaluator, tasks {
  withdrawn = make_save(paths, load)
  sorted_once_each(withdrawn + clear_up_stopped_reports(paths))
}

// Returns what a module exports if that has settled, without loading anything or waiting.
pub fn settled_exports_of(path: Str) -> Exports? uses Evaluator {
  key = key_of(path)
  (exported, evaluator) = Evaluator.find(key.shard, key, path) else {
    (solved, identity) = try find_settled(key, path)
    (solved.exported, identity)
  }

  Exports { exported, shard: key.shard, evaluator }
}

// This is slower than `find`, but also sees a cycle's answers that have yet to be revealed.
fn find_settled(key: Key, path: Str) -> (Solved, Notify)? {
  (solved, staged, evaluator) = try Evaluator.find_solved(key.shard, key, path)
  module = staged else return (solved, evaluator)
  if not has_settled(try solved.cycle) { return none }

  // That could have been a later answer for the cycle's first module, if a report came between.
  (latest, still_staged, _) = try Evaluator.find_solved(key.shard, key, path)
  if still_staged is none or still_staged == module { (latest, evaluator) } else { none }
}

// Returns the paths of the modules that were solved together with a settled one, in ascending
// order. They're the module itself, and those that it depends on and that depend on it.
pub fn settled_cycle_of(path: Str) -> List<Text>? uses Evaluator {
  (solved, _) = try find_settled(key_of(path), path)
  if solved.cycle is some(cycle) { paths_in(cycle).sorted() } else { [path] }
}

fn paths_in(cycle: Page) -> List<Text> {
  var paths = List<Text>(), at = 0
  while at < cycle.size { paths.push(next_string(cycle.value, edit at)) }
  paths
}

// Returns how many times callers have waited for each other in a cycle, and one has taken it over.
pub fn handover_count() -> Int uses Evaluator { Evaluator.handovers(hub_shard) }
