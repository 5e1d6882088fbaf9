// All that an evaluator's threads share, as a list of shards that each have their own lock. Shard 0
// guards the hub, and each of the others guards a catalog of modules. This file only passes each
// call to one of those. Loading and solving are done with no lock held.
//
// Nothing may hold two locks at once, since only a package that its users trust can use `atomic`.

part of reexports

const hub_shard = 0

// Tells one evaluator from every other. It's unique so that an evaluator can't be copied, since
// the two would then read each other's Exports. Nothing waits on the key.
unique type Identity { key: Notify }

// Users provide an evaluator as one port, and a port's providers all have one type. So each shard
// has both fields, and one of them stays empty.
pub locked type Shard { identity: Identity, catalog: Catalog = Catalog.new(), hub: Hub = Hub.new() }

fn new_shards(count: Size) -> List<Shard> {
  key = Notify.new()
  List.filled_by(count, _ => Shard { identity: Identity { key } })
}

// Other packages can provide this port, but can't call it. Each operation's first argument picks
// the shard. The method that a shard passes it to says what it does.
port Evaluator {
  // A catalog's operations come first. They go to the shard that a module's key or handle names.

  // Also returns which evaluator the names are kept by.
  find(shard: Int, key: Key, path: Str) -> (Exported, Notify)?
  find_solved(shard: Int, key: Key, path: Str) -> (Solved, Handle?, Notify)?

  // These return none if this isn't the evaluator with that identity, and so can't read the names.
  has(shard: Int, identity: Notify, exported: Exported, name: Str) -> Bool?
  names(shard: Int, identity: Notify, exported: Exported) -> Names?

  // Also starts to fetch what a visit to `upcoming` will read, which a load then has time to hide.
  visit(shard: Int, key: Key, path: Str, claim: Claim, abandoned: Claim?, upcoming: Key) -> Visit
  watch(shard: Int, key: Key, path: Str) -> Claim?
  release(shard: Int, module: Handle)
  keep_source(shard: Int, module: Handle, take source: Frozen<Source>) -> Bool
  share_page(shard: Int, number: Int) -> Page
  publish_leaf(shard: Int, module: Handle, has_default: Bool, names: NameList) -> Published?

  publish_list(
    shard: Int,
    module: Handle,
    has_default: Bool,
    names: NameList,
    cycle: Page?,
    take packed: PackedSource?,
  ) -> Bool?

  publish_set(
    shard: Int,
    module: Handle,
    has_default: Bool,
    set: NameSet,
    cycle: Page?,
    take packed: PackedSource?,
  ) -> Bool?

  reveal_answer(shard: Int, module: Handle) -> Bool?

  link(shard: Int, dependent: Place, source: Frozen<Source>, first: Size) -> Linking
  unlink(shard: Int, hash: u32, dependent: Place)
  dependents_of(shard: Int, hash: u32) -> List<Place>

  hold(shard: Int, report: ReportId, path: Str)
  holder_of(shard: Int, path: Str) -> ReportId?
  end_holds(shard: Int, report: ReportId)

  path_of(shard: Int, place: Place) -> Text
  statements_of(shard: Int, key: Key, path: Str) -> (Handle, Statements)?
  withdraw(shard: Int, module: Handle, take source: Frozen<Source>) -> Withdrawn
  unload(shard: Int, key: Key, path: Str) -> Withdrawn

  begin_load(shard: Int, key: Key, path: Str) -> LoadStart
  seize(shard: Int, key: Key, path: Str, claim: Claim) -> LoadState
  kept(shard: Int, key: Key, path: Str) -> (Kept, Time)?
  vouch(shard: Int, path: Str, began: Time, seen: Time) -> Bool
  reload(shard: Int, key: Key, path: Str, take reading: Reading) -> Withdrawn

  // The rest are the hub's operations, which always go to `hub_shard`.

  enter(shard: Int, worker: WorkerId)
  leave(shard: Int, worker: WorkerId)
  note_failure(shard: Int, failed: Claim, left_behind: [(Place, Claim)], path: Str) -> Bool

  offer(shard: Int, owner: Seat, take source: Frozen<Source>)
  drop_offers(shard: Int, owner: Seat)
  wake_waiters(shard: Int, owner: Seat)

  block(
    shard: Int,
    worker: WorkerId,
    claim: Claim,
    is_confirmed: Bool,
    stack_size: u32,
    path: Str,
  ) -> Advice

  resume(shard: Int, worker: WorkerId) -> Waking?
  give(shard: Int, giver: Seat, errand: Errand, take share: Stack) -> Stack?
  handovers(shard: Int) -> Int

  revoke(shard: Int, claim: Claim)
  is_outdated(shard: Int, worker: WorkerId) -> Bool
  announce_withdrawals(shard: Int, paths: [Text])

  // These are both `share_union`, before and after a worker has merged the sets itself.
  find_merged(shard: Int, user: User, ids: [Int]) -> NameSet?
  keep_merged(shard: Int, user: User, ids: [Int], take set: NameSet) -> NameSet?

  note_half_withdrawn(shard: Int, report: ReportId, paths: [Text])
  note_stopped(shard: Int, attempt: Attempt)
  stopped_paths(shard: Int, report: ReportId) -> List<Text>?
  cross_off(shard: Int, paths: [Text]) -> List<(ReportId, List<Text>)>
  forget_stopped(shard: Int, report: ReportId)
}

// A panic in a method that edits would end the caller's process, so each says where it could.
pub Shard is Evaluator {
  fn find(self, _shard: Int, key: Key, path: Str) -> (Exported, Notify)? {
    (try @catalog.modules.find(key, path), @identity.key)
  }

  fn find_solved(self, _shard: Int, key: Key, path: Str) -> (Solved, Handle?, Notify)? {
    (solved, staged) = try @catalog.modules.find_solved(key, path)
    (solved, staged, @identity.key)
  }

  fn has(self, _shard: Int, identity: Notify, exported: Exported, name: Str) -> Bool? {
    if identity != @identity.key { none } else { @catalog.modules.has(exported, name) }
  }

  fn names(self, _shard: Int, identity: Notify, exported: Exported) -> Names? {
    if identity != @identity.key { none } else { @catalog.modules.names(exported) }
  }

  fn visit(
    edit self,
    _shard: Int,
    key: Key,
    path: Str,
    claim: Claim,
    abandoned: Claim?,
    upcoming: Key,
  ) -> Visit {
    claim never panics except [too_many]

    @catalog.modules.prefetch(upcoming)
    @catalog.modules.visit(key, path, claim, abandoned)
  }

  fn watch(edit self, _shard: Int, key: Key, path: Str) -> Claim? {
    claim never panics

    @catalog.modules.watch(key, path)
  }

  fn release(edit self, _shard: Int, module: Handle) {
    claim never panics

    @catalog.modules.release(module)
  }

  fn keep_source(edit self, _shard: Int, module: Handle, take source: Frozen<Source>) -> Bool {
    claim never panics

    @catalog.modules.keep_source(module, source)
  }

  fn share_page(edit self, _shard: Int, number: Int) -> Page {
    claim never panics except [too_many, unknown_page]

    @catalog.modules.share_page(number)
  }

  fn publish_leaf(
    edit self,
    _shard: Int,
    module: Handle,
    has_default: Bool,
    names: NameList,
  ) -> Published? {
    claim never panics except [too_many]

    @catalog.modules.publish_leaf(module, has_default, names)
  }

  fn publish_list(
    edit self,
    _shard: Int,
    module: Handle,
    has_default: Bool,
    names: NameList,
    cycle: Page?,
    take packed: PackedSource?,
  ) -> Bool? {
    claim never panics except [too_many]

    @catalog.modules.publish_list(module, has_default, names, cycle, packed)
  }

  fn publish_set(
    edit self,
    _shard: Int,
    module: Handle,
    has_default: Bool,
    set: NameSet,
    cycle: Page?,
    take packed: PackedSource?,
  ) -> Bool? {
    claim never panics

    @catalog.modules.publish_set(module, has_default, set, cycle, packed)
  }

  fn reveal_answer(edit self, _shard: Int, module: Handle) -> Bool? {
    claim never panics except [not_staged]

    @catalog.modules.reveal_answer(module)
  }

  fn link(
    edit self,
    _shard: Int,
    dependent: Place,
    source: Frozen<Source>,
    first: Size,
  ) -> Linking {
    claim never panics

    @catalog.link(dependent, source.value, first)
  }

  fn unlink(edit self, _shard: Int, hash: u32, dependent: Place) {
    claim never panics

    @catalog.links.remove(hash, dependent)
  }

  fn dependents_of(self, _shard: Int, hash: u32) -> List<Place> {
    @catalog.links.dependents_of(hash)
  }

  fn hold(edit self, _shard: Int, report: ReportId, path: Str) {
    claim never panics

    @catalog.holds.add(report, path)
  }

  fn holder_of(self, _shard: Int, path: Str) -> ReportId? { @catalog.holds.any_under(path) }

  fn end_holds(edit self, _shard: Int, report: ReportId) {
    claim never panics

    @catalog.holds.remove(report)
  }

  fn path_of(self, _shard: Int, place: Place) -> Text { @catalog.modules.path_of(place) }

  fn statements_of(self, _shard: Int, key: Key, path: Str) -> (Handle, Statements)? {
    @catalog.modules.statements_of(key, path)
  }

  fn withdraw(edit self, _shard: Int, module: Handle, take source: Frozen<Source>) -> Withdrawn {
    claim never panics except [too_many]

    @catalog.modules.withdraw(module, source)
  }

  fn unload(edit self, _shard: Int, key: Key, path: Str) -> Withdrawn {
    claim never panics except [too_many]

    @catalog.unload(key, path)
  }

  fn begin_load(edit self, _shard: Int, key: Key, path: Str) -> LoadStart {
    claim never panics except [too_many]

    @catalog.begin_load(key, path)
  }

  fn seize(edit self, _shard: Int, key: Key, path: Str, claim: Claim) -> LoadState {
    claim never panics except [too_many]

    @catalog.seize(key, path, claim)
  }

  fn kept(self, _shard: Int, key: Key, path: Str) -> (Kept, Time)? { @catalog.kept(key, path) }

  fn vouch(edit self, _shard: Int, path: Str, began: Time, seen: Time) -> Bool {
    claim never panics

    @catalog.freshness.vouch(path, began, seen)
  }

  fn reload(edit self, _shard: Int, key: Key, path: Str, take reading: Reading) -> Withdrawn {
    claim never panics except [too_many]

    @catalog.reload(key, path, reading)
  }

  fn enter(edit self, _shard: Int, worker: WorkerId) {
    claim never panics

    @hub.board.enter(worker)
  }

  fn leave(edit self, _shard: Int, worker: WorkerId) uses tasks {
    claim never panics except [not_entered]

    @hub.board.leave(worker)
  }

  fn note_failure(
    edit self,
    _shard: Int,
    failed: Claim,
    left_behind: [(Place, Claim)],
    path: Str,
  ) -> Bool {
    claim never panics

    @hub.note_failure(failed, left_behind, path)
  }

  fn offer(edit self, _shard: Int, owner: Seat, take source: Frozen<Source>) uses tasks {
    claim never panics except [not_entered]

    @hub.board.offer(owner, source)
  }

  fn drop_offers(edit self, _shard: Int, owner: Seat) {
    claim never panics

    @hub.board.drop_offers(owner)
  }

  fn wake_waiters(edit self, _shard: Int, owner: Seat) uses tasks {
    claim never panics except [not_entered]

    @hub.board.wake_waiters(owner.worker, owner.position)
  }

  fn block(
    edit self,
    _shard: Int,
    worker: WorkerId,
    claim: Claim,
    is_confirmed: Bool,
    stack_size: u32,
    path: Str,
  ) -> Advice uses tasks {
    claim never panics except [not_entered, too_many]

    @hub.board.block(worker, claim, is_confirmed, stack_size, path)
  }

  fn resume(edit self, _shard: Int, worker: WorkerId) -> Waking? {
    claim never panics except [not_entered]

    @hub.board.resume(worker)
  }

  fn give(edit self, _shard: Int, giver: Seat, errand: Errand, take share: Stack) -> Stack?
      uses tasks {
    claim never panics except [not_entered, too_many]

    @hub.board.give(giver, errand, share)
  }

  fn handovers(self, _shard: Int) -> Int { @hub.board.handovers }

  fn revoke(edit self, _shard: Int, claim: Claim) uses tasks {
    claim never panics

    @hub.board.revoke(claim)
  }

  fn is_outdated(self, _shard: Int, worker: WorkerId) -> Bool { @hub.board.is_outdated(worker) }

  fn announce_withdrawals(edit self, _shard: Int, paths: [Text]) uses tasks {
    claim never panics

    @hub.announce_withdrawals(paths)
  }

  fn find_merged(edit self, _shard: Int, user: User, ids: [Int]) -> NameSet? {
    claim never panics

    @hub.share_union(user, ids, none)
  }

  fn keep_merged(edit self, _shard: Int, user: User, ids: [Int], take set: NameSet) -> NameSet? {
    claim never panics

    @hub.share_union(user, ids, set)
  }

  fn note_half_withdrawn(edit self, _shard: Int, report: ReportId, paths: [Text]) uses tasks {
    claim never panics

    @hub.note_half_withdrawn(report, paths)
  }

  fn note_stopped(edit self, _shard: Int, attempt: Attempt) uses tasks {
    claim never panics

    @hub.note_stopped(attempt)
  }

  fn stopped_paths(self, _shard: Int, report: ReportId) -> List<Text>? {
    @hub.stops.unreported(report)
  }

  fn cross_off(edit self, _shard: Int, paths: [Text]) -> List<(ReportId, List<Text>)> {
    claim never panics

    @hub.stops.cross_off(paths)
  }

  fn forget_stopped(edit self, _shard: Int, report: ReportId) {
    claim never panics

    @hub.stops.forget(report)
  }
}
