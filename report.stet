// One report of changed files, on any thread. It never waits, and goes through four phases:
//
// 1. It holds the files' modules, and each that's linked to one that it holds. No new link can be
//    made to or from those, so it finds all that could have read one of them.
// 2. It withdraws them, and only then unloads the files. So nothing that has read an old answer can
//    still be published by the time that there's a new one. Workers who lose claims start over.
// 3. It has the workers who were only helping with those modules, or waiting, start over too.
// 4. It unlinks the modules and lets them go, and the workers that it had paused go on.
//
// Reports that overlap each do all of this, so none relies on another to finish. If a limit stops
// one partway, stopped.stet says what follows.

part of reexports

data Loaded { path: Text, module: Handle, source: Frozen<Source> }

type Report {
  id: ReportId,
  files: Set<Text>,
  shards: Set<u8> = Set(),             // Those where it holds a module.
  loaded: Map<Place, Loaded> = Map(),  // The modules that are to be withdrawn and unlinked.
}

// Returns the paths whose settled answers were withdrawn, in no order. `renew` is called once for
// each file, to unload it or give it new statements.
fn make_report(take attempt: Attempt, renew: fn(Str) -> Withdrawn) -> List<Text> {
  unfinished = Unfinished { attempt }
  var report = Report { id: unfinished.attempt.id, files: Set.of(unfinished.attempt.paths) }
  report.hold_all()

  half_withdrawn = HalfWithdrawn { report: report.id, paths: unfinished.attempt.paths }
  withdrawn = report.withdraw_all(renew)
  report.restart_workers()
  half_withdrawn.cancel_cleanup()

  report.let_go()
  unfinished.cancel_cleanup()
  withdrawn
}

// Has a file loaded again when a request needs it.
fn unload(path: Str) -> Withdrawn {
  key = key_of(path)
  Evaluator.unload(key.shard, key, path)
}

fn Report.hold_all(edit self) {
  var unsearched = @files.keys()
  for path in unsearched {
    if @hold(path) is some(own) { @loaded[own.module.place()] = own }
  }

  while unsearched.pop() is some(path) {
    key = key_of(path)
    for place in Evaluator.dependents_of(key.shard, key.hash) {
      if @loaded.has(place) { continue }
      other = @hold(Evaluator.path_of(place.shard, place))
      if other is some(dependent) and dependent.source.depends_on(path) {
        unsearched.push(dependent.path)
        @loaded[place] = dependent
      } else if other?.source.depends_on_hash(key.hash) != true {
        // A worker that had yet to start over made this link, from statements that have gone.
        Evaluator.unlink(key.shard, key.hash, place)
      }
    }
  }
}

// Returns the module's statements if they've been kept. Until the hold ends, no others are linked.
fn Report.hold(edit self, path: Str) -> Loaded? {
  key = key_of(path)
  @shards.add(key.shard)
  Evaluator.hold(key.shard, @id, path)
  (module, statements) = try Evaluator.statements_of(key.shard, key, path)
  Loaded { path, module, source: statements.unpack(path) }
}

fn Report.withdraw_all(self, renew: fn(Str) -> Withdrawn) -> List<Text> {
  var listed = List<Text>()
  for _, Loaded { path, module, source } in @loaded {
    note_withdrawn(edit listed, path, Evaluator.withdraw(module.shard, module, source))
  }

  for path in @files { note_withdrawn(edit listed, path, renew(path)) }
  listed
}

// A cycle has settled if its first module has been revealed. So whichever report withdraws that
// one lists them all, even those that were only staged.
fn note_withdrawn(edit listed: List<Text>, path: Str, withdrawn: Withdrawn) {
  if withdrawn.owner is some(claim) { revoke(claim) }
  solved = withdrawn.solved else return
  cycle = solved.cycle else return listed.push(path)
  if string_at(cycle.value, 0) == path { listed.append(paths_in(cycle)) }
}

// Has a claim's owner and its waiters start over. That's done by a cleanup, so that no limit can
// come between taking a claim and telling them, if this is the very next call.
fn revoke(claim: Claim) { _revoked = Revoked { claim } }

unique type Revoked { claim: Claim } cleanup Evaluator.revoke(hub_shard, claim)

fn Report.restart_workers(self) {
  affected = @files.keys() + @loaded.map((_, loaded) => loaded.path)
  Evaluator.announce_withdrawals(hub_shard, affected)
}

fn Report.let_go(self) {
  for place, loaded in @loaded {
    for dependency in loaded.source.dependencies {
      Evaluator.unlink(dependency.key.shard, dependency.key.hash, place)
    }
  }

  for shard in @shards { Evaluator.end_holds(shard, @id) }
  @id.wake_all()
}

// A file with no dependencies can settle again while it's held, and so be withdrawn twice.
fn sorted_once_each(take withdrawn: List<Text>) -> List<Text> {
  withdrawn.sort()
  withdrawn.dedup()
  withdrawn
}
