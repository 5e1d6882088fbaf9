// All that an evaluator's threads share, as a list of shards that each have their own lock. The
// methods only keep the books. Loading and solving are done with no lock held.
//
// Nothing may hold two locks at once, since only a package that its users trust can use `atomic`.

part of reexports

// Only this shard's hub is used, and it has no modules.
const hub_shard = 0

// Tells one evaluator from every other. It's unique so that an evaluator can't be copied, since
// the two would then read each other's Exports. Nothing waits on the key.
unique type Identity { key: Notify }

pub locked type Shard {
  identity: Identity,
  modules: ModuleTable,
  links: Links = Links.new(),
  // Nothing can be linked to or from a module that a report holds.
  holds: PathIndex = PathIndex.new(),
  freshness: Freshness = Freshness.new(),
  hub: Hub = Hub.new(),
}

fn new_shards(count: Size) -> List<Shard> {
  key = Notify.new()
  List.filled_by(count, _ => Shard { identity: Identity { key }, modules: ModuleTable.new() })
}

// How far a module's links have got. The Size is the position of the next dependency.
type Linking = reached(Size) | held(ReportId)

// Whether a save is to load a file, and if so, the time that its load is given.
type LoadStart = began(Time) | still_loading | not_loaded

// Other packages can provide this port, but can't call it. Each operation's first argument picks
// the shard, and ModuleTable, Links, PathIndex, Freshness, Board and Stops say what the operations
// do.
port Evaluator {
  // Also returns which evaluator the names are kept by.
  find(shard: Int, key: Key, path: Str) -> (Exported, Notify)?
  find_solved(shard: Int, key: Key, path: Str) -> (Solved, Handle?, Notify)?

  // These return none if this isn't the evaluator with that identity, and so can't read the names.
  has(shard: Int, identity: Notify, exported: Exported, name: Str) -> Bool?
  names(shard: Int, identity: Notify, exported: Exported) -> Names?

  // Also starts to fetch what a visit to `upcoming` will read, which a load then has time to hide.
  visit(shard: Int, key: Key, path: Str, claim: Claim, abandoned: Claim?, upcoming: Key) -> Visit
  watch(shard: Int, key: Key, path: Str) -> Claim?
  release(shard: Int, module: Handle)
  keep_source(shard: Int, module: Handle, take source: Frozen<Source>) -> Bool
  share_page(shard: Int, number: Int) -> Page
  publish_leaf(shard: Int, module: Handle, has_default: Bool, names: NameList) -> Published?

  publish_list(
    shard: Int,
    module: Handle,
    has_default: Bool,
    names: NameList,
    cycle: Page?,
    take packed: PackedSource?,
  ) -> Bool?

  publish_set(
    shard: Int,
    module: Handle,
    has_default: Bool,
    set: NameSet,
    cycle: Page?,
    take packed: PackedSource?,
  ) -> Bool?

  reveal_answer(shard: Int, module: Handle) -> Bool?

  // Links a module to its dependencies from `first` on, for as long as they're in the same shard.
  link(shard: Int, dependent: Place, source: Frozen<Source>, first: Size) -> Linking
  unlink(shard: Int, hash: u32, dependent: Place)
  dependents_of(shard: Int, hash: u32) -> List<Place>

  hold(shard: Int, report: ReportId, path: Str)
  holder_of(shard: Int, path: Str) -> ReportId?
  end_holds(shard: Int, report: ReportId)

  path_of(shard: Int, place: Place) -> Text
  statements_of(shard: Int, key: Key, path: Str) -> (Handle, Statements)?
  withdraw(shard: Int, module: Handle, take source: Frozen<Source>) -> Withdrawn
  unload(shard: Int, key: Key, path: Str) -> Withdrawn

  begin_load(shard: Int, key: Key, path: Str) -> LoadStart

  // Throws away a load that's under way, if there is one, and gives the module a save's claim.
  // Returns the state that it found.
  seize(shard: Int, key: Key, path: Str, claim: Claim) -> LoadState

  kept(shard: Int, key: Key, path: Str) -> (Kept, Time)?
  vouch(shard: Int, path: Str, began: Time, seen: Time) -> Bool

  // Does nothing if the reading has been overtaken.
  reload(shard: Int, key: Key, path: Str, take reading: Reading) -> Withdrawn

  // These are the hub's operations, and their first argument is always `hub_shard`.

  enter(shard: Int, worker: WorkerId)
  leave(shard: Int, worker: WorkerId)

  // Returns whether anybody waits for the module that failed to load, which has this claim.
  note_failure(shard: Int, failed: Claim, left_behind: [(Place, Claim)], path: Str) -> Bool

  offer(shard: Int, owner: Seat, take source: Frozen<Source>)
  drop_offers(shard: Int, owner: Seat)
  wake_waiters(shard: Int, owner: Seat)

  block(
    shard: Int,
    worker: WorkerId,
    claim: Claim,
    is_confirmed: Bool,
    stack_size: u32,
    path: Str,
  ) -> Advice

  resume(shard: Int, worker: WorkerId) -> Waking?
  give(shard: Int, giver: Seat, errand: Errand, take share: Stack) -> Stack?
  handovers(shard: Int) -> Int

  revoke(shard: Int, claim: Claim)
  is_outdated(shard: Int, worker: WorkerId) -> Bool
  announce_withdrawals(shard: Int, paths: [Text])

  // These are both `share_union`, before and after a worker has merged the sets itself.
  find_merged(shard: Int, user: User, ids: [Int]) -> NameSet?
  keep_merged(shard: Int, user: User, ids: [Int], take set: NameSet) -> NameSet?

  note_half_withdrawn(shard: Int, report: ReportId, paths: [Text])
  note_stopped(shard: Int, attempt: Attempt)
  stopped_paths(shard: Int, report: ReportId) -> List<Text>?
  cross_off(shard: Int, paths: [Text]) -> List<(ReportId, List<Text>)>
  forget_stopped(shard: Int, report: ReportId)
}

// A panic in a method that edits would end the caller's process, so each says where it could.
pub Shard is Evaluator {
  fn find(self, _shard: Int, key: Key, path: Str) -> (Exported, Notify)? {
    (try @modules.find(key, path), @identity.key)
  }

  fn find_solved(self, _shard: Int, key: Key, path: Str) -> (Solved, Handle?, Notify)? {
    (solved, staged) = try @modules.find_solved(key, path)
    (solved, staged, @identity.key)
  }

  fn has(self, _shard: Int, identity: Notify, exported: Exported, name: Str) -> Bool? {
    if identity != @identity.key { none } else { @modules.has(exported, name) }
  }

  fn names(self, _shard: Int, identity: Notify, exported: Exported) -> Names? {
    if identity != @identity.key { none } else { @modules.names(exported) }
  }

  fn visit(
    edit self,
    _shard: Int,
    key: Key,
    path: Str,
    claim: Claim,
    abandoned: Claim?,
    upcoming: Key,
  ) -> Visit {
    claim never panics except [too_many]

    @modules.prefetch(upcoming)
    @modules.visit(key, path, claim, abandoned)
  }

  fn watch(edit self, _shard: Int, key: Key, path: Str) -> Claim? {
    claim never panics

    @modules.watch(key, path)
  }

  fn release(edit self, _shard: Int, module: Handle) {
    claim never panics

    @modules.release(module)
  }

  fn keep_source(edit self, _shard: Int, module: Handle, take source: Frozen<Source>) -> Bool {
    claim never panics

    @modules.keep_source(module, source)
  }

  fn share_page(edit self, _shard: Int, number: Int) -> Page {
    claim never panics except [too_many, unknown_page]

    @modules.share_page(number)
  }

  fn publish_leaf(
    edit self,
    _shard: Int,
    module: Handle,
    has_default: Bool,
    names: NameList,
  ) -> Published? {
    claim never panics except [too_many]

    @modules.publish_leaf(module, has_default, names)
  }

  fn publish_list(
    edit self,
    _shard: Int,
    module: Handle,
    has_default: Bool,
    names: NameList,
    cycle: Page?,
    take packed: PackedSource?,
  ) -> Bool? {
    claim never panics except [too_many]

    @modules.publish_list(module, has_default, names, cycle, packed)
  }

  fn publish_set(
    edit self,
    _shard: Int,
    module: Handle,
    has_default: Bool,
    set: NameSet,
    cycle: Page?,
    take packed: PackedSource?,
  ) -> Bool? {
    claim never panics

    @modules.publish_set(module, has_default, set, cycle, packed)
  }

  fn reveal_answer(edit self, _shard: Int, module: Handle) -> Bool? {
    claim never panics except [not_staged]

    @modules.reveal_answer(module)
  }

  fn link(
    edit self,
    _shard: Int,
    dependent: Place,
    source: Frozen<Source>,
    first: Size,
  ) -> Linking {
    claim never panics

    dependencies = source.dependencies
    for upcoming in dependencies[min(first, dependencies.size)..].first_items(32) {
      if upcoming.key.shard != dependencies[first].key.shard { break }
      @links.prefetch(upcoming.key.hash)
    }

    for at in first..dependencies.size {
      key = dependencies[at].key
      if key.shard != dependencies[first].key.shard { return :reached(at) }
      if @holds.any_under(source.path_of(at)) is some(report) { return :held(report) }
      @links.add(key.hash, dependent)
    }

    :reached(dependencies.size)
  }

  fn unlink(edit self, _shard: Int, hash: u32, dependent: Place) {
    claim never panics

    @links.remove(hash, dependent)
  }

  fn dependents_of(self, _shard: Int, hash: u32) -> List<Place> { @links.dependents_of(hash) }

  fn hold(edit self, _shard: Int, report: ReportId, path: Str) {
    claim never panics

    @holds.add(report, path)
  }

  fn holder_of(self, _shard: Int, path: Str) -> ReportId? { @holds.any_under(path) }

  fn end_holds(edit self, _shard: Int, report: ReportId) {
    claim never panics

    @holds.remove(report)
  }

  fn path_of(self, _shard: Int, place: Place) -> Text { @modules.path_of(place) }

  fn statements_of(self, _shard: Int, key: Key, path: Str) -> (Handle, Statements)? {
    @modules.statements_of(key, path)
  }

  fn withdraw(edit self, _shard: Int, module: Handle, take source: Frozen<Source>) -> Withdrawn {
    claim never panics except [too_many]

    @modules.withdraw(module, source)
  }

  fn unload(edit self, _shard: Int, key: Key, path: Str) -> Withdrawn {
    claim never panics except [too_many]

    @freshness.note_unload(path)
    @modules.unload(key, path)
  }

  fn begin_load(edit self, _shard: Int, key: Key, path: Str) -> LoadStart {
    // A save leaves no trace on a file that isn't loaded, so it couldn't overtake a load of one.
    claim (result is :began(_)) == ((old @modules).load_state(key, path) is :loaded)
    claim never panics except [too_many]

    match @modules.load_state(key, path) {
      :loaded => :began(@freshness.begin_load(path))
      :loading(_) => :still_loading
      :unloaded | :seized => :not_loaded
    }
  }

  fn seize(edit self, _shard: Int, key: Key, path: Str, claim: Claim) -> LoadState {
    claim never panics except [too_many]

    state = @modules.load_state(key, path)
    if state is :loading(_) {
      _ = @modules.unload(key, path)
      _ = @modules.visit(key, path, claim, none)
    }

    state
  }

  fn kept(self, _shard: Int, key: Key, path: Str) -> (Kept, Time)? {
    time = @freshness.time_of(path)
    if @modules.statements_of(key, path) is some((_, statements)) {
      return (:statements(statements), time)
    }

    exported = try @modules.find(key, path)
    (:answer(exported.has_default(), @modules.names(exported)), time)
  }

  fn vouch(edit self, _shard: Int, path: Str, began: Time, seen: Time) -> Bool {
    claim never panics

    @freshness.vouch(path, began, seen)
  }

  fn reload(edit self, _shard: Int, key: Key, path: Str, take reading: Reading) -> Withdrawn {
    // A load that has been overtaken changes no module.
    claim if (old @freshness).time_of(path) > reading.began { identical(@modules, old @modules) }
    claim never panics except [too_many]

    if not @freshness.vouch(path, reading.began, seen: reading.began) { return Withdrawn {} }
    @modules.reload(key, path, reading.source)
  }

  fn enter(edit self, _shard: Int, worker: WorkerId) {
    claim never panics

    @hub.board.enter(worker)
  }

  fn leave(edit self, _shard: Int, worker: WorkerId) uses tasks {
    claim never panics except [not_entered]

    @hub.board.leave(worker)
  }

  fn note_failure(
    edit self,
    _shard: Int,
    failed: Claim,
    left_behind: [(Place, Claim)],
    path: Str,
  ) -> Bool {
    claim never panics

    @hub.board.note_failure(failed.seat.worker, left_behind, path)
    not @hub.board.waiters_for(failed).is_empty()
  }

  fn offer(edit self, _shard: Int, owner: Seat, take source: Frozen<Source>) uses tasks {
    claim never panics except [not_entered]

    @hub.board.offer(owner, source)
  }

  fn drop_offers(edit self, _shard: Int, owner: Seat) {
    claim never panics

    @hub.board.drop_offers(owner)
  }

  fn wake_waiters(edit self, _shard: Int, owner: Seat) uses tasks {
    claim never panics except [not_entered]

    @hub.board.wake_waiters(owner.worker, owner.position)
  }

  fn block(
    edit self,
    _shard: Int,
    worker: WorkerId,
    claim: Claim,
    is_confirmed: Bool,
    stack_size: u32,
    path: Str,
  ) -> Advice uses tasks {
    claim never panics except [not_entered, too_many]

    @hub.board.block(worker, claim, is_confirmed, stack_size, path)
  }

  fn resume(edit self, _shard: Int, worker: WorkerId) -> Waking? {
    claim never panics except [not_entered]

    @hub.board.resume(worker)
  }

  fn give(edit self, _shard: Int, giver: Seat, errand: Errand, take share: Stack) -> Stack?
      uses tasks {
    claim never panics except [not_entered, too_many]

    @hub.board.give(giver, errand, share)
  }

  fn handovers(self, _shard: Int) -> Int { @hub.board.handovers }

  fn revoke(edit self, _shard: Int, claim: Claim) uses tasks {
    claim never panics

    @hub.board.revoke(claim)
  }

  fn is_outdated(self, _shard: Int, worker: WorkerId) -> Bool { @hub.board.is_outdated(worker) }

  fn announce_withdrawals(edit self, _shard: Int, paths: [Text]) uses tasks {
    claim never panics

    @hub.announce_withdrawals(paths)
  }

  fn find_merged(edit self, _shard: Int, user: User, ids: [Int]) -> NameSet? {
    claim never panics

    @hub.share_union(user, ids, none)
  }

  fn keep_merged(edit self, _shard: Int, user: User, ids: [Int], take set: NameSet) -> NameSet? {
    claim never panics

    @hub.share_union(user, ids, set)
  }

  fn note_half_withdrawn(edit self, _shard: Int, report: ReportId, paths: [Text]) uses tasks {
    claim never panics

    @hub.note_half_withdrawn(report, paths)
  }

  fn note_stopped(edit self, _shard: Int, attempt: Attempt) uses tasks {
    claim never panics

    @hub.note_stopped(attempt)
  }

  fn stopped_paths(self, _shard: Int, report: ReportId) -> List<Text>? {
    @hub.stops.unreported(report)
  }

  fn cross_off(edit self, _shard: Int, paths: [Text]) -> List<(ReportId, List<Text>)> {
    claim never panics

    @hub.stops.cross_off(paths)
  }

  fn forget_stopped(edit self, _shard: Int, report: ReportId) {
    claim never panics

    @hub.stops.forget(report)
  }
}
