// One report of changed files, on any thread. It never waits, and goes through four phases:
//
// 1. It holds the files' modules, and each that's linked to one that it holds. No new link can be
//    made to or from those, so it finds all that could have read one of them.
// 2. It withdraws them, and only then unloads the files. So nothing that has read an old answer can
//    still be published by the time that there's a new one. Workers who lose claims start over.
// 3. It has the workers who were only helping with those modules, or waiting, start over too.
// 4. It unlinks the modules and lets them go, and the workers that it had paused go on.
//
// Reports that overlap each do all of this, so none relies on another to finish.

part of reexports

data Loaded { path: Text, module: Handle, source: Frozen<Source> }

type Report {
  id: ReportId,
  shards: Set<u8> = Set(),             // Those where it holds a module.
  loaded: Map<Place, Loaded> = Map(),  // The modules that are to be withdrawn and unlinked.
}

// Has a claim's owner and its waiters start over. That's done by a cleanup, so that no limit can
// come between taking a claim and telling them, if this is the very next call.
fn revoke(claim: Claim) { _revoked = Revoked { claim } }

unique type Revoked { claim: Claim } cleanup Evaluator.revoke(board_shard, claim)

// A limit on its caller's time or memory can stop a report anywhere, with modules still held. The
// cleanup has the same limit, so it leaves the rest to whoever reports or saves those files next,
// or else to a worker that the holds pause.
unique type Unfinished { attempt: Attempt } cleanup Evaluator.note_stopped(board_shard, attempt)

// Makes a stopped report again, for the files that nobody else has reported since.
fn finish_stopped_report(id: ReportId, unreported: [Text]) {
  _ = conclude(unreported, make_report(unreported, Map(), finishing: id))
}

// Ends a call that has reported or saved these files, and returns all that it has withdrawn. It
// lets go of each stopped report that has no other files left.
fn conclude(paths: [Text], take listed: List<Text>) -> List<Text> {
  var withdrawn = take listed
  for (id, withdrawing) in Evaluator.cross_off(board_shard, paths) {
    // If a save has found these files unchanged, a cycle may still be half withdrawn.
    withdrawn.append(make_report(withdrawing, Map(), finishing: id, are_changed: false))
    for shard in 0..shard_count { Evaluator.end_holds(shard, id) }
    Evaluator.forget_stopped(board_shard, id)
  }

  withdrawn.sort()

  // A file with no dependencies can settle again while it's held, and so be withdrawn twice.
  withdrawn.dedup()
  withdrawn
}

// Returns the paths whose settled answers were withdrawn. A changed file that has a reading is
// given those statements, and any other has to be loaded again.
fn make_report(
  paths: [Text],
  readings: Map<Text, Reading>,
  finishing: ReportId? = none,
  are_changed: Bool = true,
) -> List<Text> {
  id = Notify.new()
  unfinished = Unfinished { attempt: Attempt { id, paths, finishing, is_withdrawing: false } }
  var report = Report { id }, listed = List<Text>()
  files = Set.of(paths)
  report.hold_all(files)
  halfway = Unfinished { attempt: Attempt { id, paths, finishing, is_withdrawing: true } }
  for _, Loaded { path, module, source } in report.loaded {
    note_withdrawn(edit listed, path, Evaluator.withdraw(module.shard, module, source))
  }

  if are_changed {
    for path in files { note_withdrawn(edit listed, path, renew(path, readings)) }
  }

  affected = files.keys() + report.loaded.map((_, loaded) => loaded.path)
  Evaluator.outdate(board_shard, affected)
  halfway.cancel_cleanup()
  for place, loaded in report.loaded {
    for dependency in loaded.source.dependencies {
      Evaluator.unlink(dependency.key.shard, dependency.key.hash, place)
    }
  }

  for shard in report.shards { Evaluator.end_holds(shard, id) }
  id.wake_all()
  unfinished.cancel_cleanup()
  listed
}

fn renew(path: Str, readings: Map<Text, Reading>) -> Withdrawn {
  key = key_of(path)
  reading = readings.get(path) else return Evaluator.unload(key.shard, key, path)
  Evaluator.reload(key.shard, key, path, reading)
}

fn Report.hold_all(edit self, changed: Set<Text>) {
  var unsearched = changed.keys()
  for path in changed {
    if @hold(path) is some(own) { @loaded[own.module.place()] = own }
  }

  while unsearched.pop() is some(path) {
    key = key_of(path)
    for place in Evaluator.dependents_of(key.shard, key.hash) {
      if @loaded.has(place) { continue }
      other = @hold(Evaluator.path_of(place.shard, place))
      if other is some(dependent) and dependent.source.depends_on(path) {
        unsearched.push(dependent.path)
        @loaded[place] = dependent
      } else if other?.source.depends_on_hash(key.hash) != true {
        // A worker that had yet to start over made this link, from statements that have gone.
        Evaluator.unlink(key.shard, key.hash, place)
      }
    }
  }
}

// Returns the module's statements if they've been kept. Until the hold ends, no others are linked.
fn Report.hold(edit self, path: Str) -> Loaded? {
  key = key_of(path)
  @shards.add(key.shard)
  Evaluator.hold(key.shard, @id, path)
  (module, statements) = try Evaluator.statements_of(key.shard, key, path)
  Loaded { path, module, source: statements.unpack(path) }
}

// A cycle has settled if its first module has been revealed. So whichever report withdraws that
// one lists them all, even those that were only staged.
fn note_withdrawn(edit listed: List<Text>, path: Str, withdrawn: Withdrawn) {
  if withdrawn.owner is some(claim) { revoke(claim) }
  solved = withdrawn.solved else return
  cycle = solved.cycle else return listed.push(path)
  if string_at(cycle.value, 0) == path { listed.append(paths_in(cycle)) }
}
