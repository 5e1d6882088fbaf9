// All that one shard knows about its modules. This is plain state, which the evaluator keeps under
// that shard's lock.
//
// The methods here are the operations that take more than one call of a field's method.

import ./broken { too_many }
import ./freshness { Freshness, Time }
import ./links { Links }
import ./module_table { Claim, LoadState, ModuleTable, Names, Place, Statements, Withdrawn }
import ./path_index { PathIndex }
import ./path_key { Key }
import ./source { Source }
import ./stops { ReportId }

pub type Catalog {
  pub modules: ModuleTable = ModuleTable.new(),
  pub links: Links = Links.new(),
  pub holds: PathIndex = PathIndex.new(),  // Nothing is linked to or from what a report holds.
  pub freshness: Freshness = Freshness.new(),
}

pub fn Catalog.new() -> Catalog { Catalog {} }

// How far a module's links have got. The Size is the position of the next dependency.
pub type Linking = reached(Size) | held(ReportId)

// Links a module to its dependencies from `first` on, for as long as they're in this shard.
pub fn Catalog.link(edit self, dependent: Place, source: Source, first: Size) -> Linking {
  claim never panics

  dependencies = source.dependencies
  for upcoming in dependencies[min(first, dependencies.size)..].first_items(32) {
    if upcoming.key.shard != dependencies[first].key.shard { break }
    @links.prefetch(upcoming.key.hash)
  }

  for at in first..dependencies.size {
    key = dependencies[at].key
    if key.shard != dependencies[first].key.shard { return :reached(at) }
    if @holds.any_under(source.path_of(at)) is some(report) { return :held(report) }
    @links.add(key.hash, dependent)
  }

  :reached(dependencies.size)
}

// Has a module loaded again, and overtakes each save's load of it that has begun.
pub fn Catalog.unload(edit self, key: Key, path: Str) -> Withdrawn {
  claim never panics except [too_many]

  @freshness.note_unload(path)
  @modules.unload(key, path)
}

// Whether a save is to load a file, and if so, the time that its load is given.
pub type LoadStart = began(Time) | still_loading | not_loaded

pub fn Catalog.begin_load(edit self, key: Key, path: Str) -> LoadStart {
  // A save leaves no trace on a file that isn't loaded, so it couldn't overtake a load of one.
  claim (result is :began(_)) == ((old @modules).load_state(key, path) is :loaded)
  claim never panics except [too_many]

  match @modules.load_state(key, path) {
    :loaded => :began(@freshness.begin_load(path))
    :loading(_) => :still_loading
    :unloaded | :seized => :not_loaded
  }
}

// Throws away a load that's under way, if there is one, and gives the module a save's claim.
// Returns the state that it found.
pub fn Catalog.seize(edit self, key: Key, path: Str, claim: Claim) -> LoadState {
  claim never panics except [too_many]

  state = @modules.load_state(key, path)
  if state is :loading(_) {
    _ = @modules.unload(key, path)
    _ = @modules.visit(key, path, claim, none)
  }

  state
}

// A settled module with no dependencies keeps only its answer, which is just what it declares. The
// Bool says whether that has `default`.
pub type Kept = statements(Statements) | answer(Bool, Names)

// Returns a loaded module's statements, and how recent they are.
pub fn Catalog.kept(self, key: Key, path: Str) -> (Kept, Time)? {
  time = @freshness.time_of(path)
  if @modules.statements_of(key, path) is some((_, statements)) {
    return (:statements(statements), time)
  }

  exported = try @modules.find(key, path)
  (:answer(exported.has_default(), @modules.names(exported)), time)
}

// The statements that one of a save's loads recorded.
pub data Reading { source: Frozen<Source>, began: Time }

// Gives a module a save's statements, and has it solved again.
pub fn Catalog.reload(edit self, key: Key, path: Str, take reading: Reading) -> Withdrawn {
  // A load that has been overtaken changes no module.
  claim if (old @freshness).time_of(path) > reading.began { identical(@modules, old @modules) }
  claim never panics except [too_many]

  if not @freshness.vouch(path, reading.began, seen: reading.began) { return Withdrawn {} }
  @modules.reload(key, path, reading.source)
}
