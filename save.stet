// One call of `report_saves`, on any thread. It loads and compares files with nothing held, so no
// request waits for its loader, and then makes one report of those that changed.

part of reexports

// The statements that one of a save's loads recorded.
data Reading { source: Frozen<Source>, began: Time }

type Save {
  readings: Map<Text, Reading> = Map(),  // Only those that differed from what was kept.
  unreadable: List<Text> = [],           // These failed to load, or a cancel came first.
  loaded: Module = Module.new(),
  steps_since_yield: Int = 0,
}

// Returns false if a request is loading the file, so that there's nothing to compare it with yet.
fn Save.look_at<E>(edit self, path: Str, load: fn(Str, edit Module) fails E) -> Bool {
  key = key_of(path)
  (state, began) = Evaluator.begin_load(key.shard, key, path)
  if began is some(time) { @compare(path, time, load) }
  state is not :loading(_)
}

fn Save.compare<E>(edit self, path: Str, began: Time, load: fn(Str, edit Module) fails E) {
  source = @read(path, load) else return @unreadable.push(path)
  reading = Reading { source, began }
  if reading.is_news(path) { @readings[path] = reading }
}

fn Save.read<E>(edit self, path: Str, load: fn(Str, edit Module) fails E) -> Frozen<Source>? {
  // A save goes on after a cancel, and a unit of work that keeps yielding then may be stopped.
  if tasks.is_canceled() or not may_go_on(edit @steps_since_yield) { return none }
  @loaded.source.clear()
  load(path, edit @loaded) catch _ { return none }

  // A cancel cuts the loader's waits short, so it may have recorded only part of the module.
  if tasks.is_canceled() { return none }
  Frozen.of(copy @loaded.source)
}

// Returns whether this differs from a file's statements, and is more recent than they are. If it's
// the same, it vouches for them, so that no save that began earlier can replace them afterward.
fn Reading.is_news(self, path: Str) -> Bool {
  key = key_of(path)
  loop {
    // If the statements have gone, a report has dealt with the file since this save began.
    (kept, time) = Evaluator.kept(key.shard, key, path) else return false
    if time > @began { return false }
    if not source_of(kept, path).says_same_as(@source.value) { return true }
    if Evaluator.vouch(key.shard, path, @began, seen: time) { return false }
  }
}

// Reports the changed files, and those that requests are loading, since they may have read the old
// text. If one of those loads has finished and has to be compared, this returns none instead, and
// leaves in `loading` the files whose loads it has yet to throw away.
//
// Each of those modules is seized first. It then can't settle before the report, and nor can any
// that depends on it, so no answer is withdrawn for its sake.
fn Save.report(edit self, edit loading: List<Text>) -> List<Text>? {
  // Another call may have brought a file up to date while this one was loading others.
  @readings.retain((path, reading) => reading.is_news(path))
  presence = Presence { id: Notify.new() }
  Evaluator.enter(board_shard, presence.id)
  claim = Claim { seat: Seat { worker: presence.id, position: 0 }, serial: seizing_serial }
  var paths = @readings.keys() + @unreadable
  while loading.pop() is some(path) {
    key = key_of(path)
    match Evaluator.seize(key.shard, key, path, claim) {
      :unloaded => {}
      :loading(owner) => {
        revoke(owner)
        paths.push(path)
      }
      :loaded => {
        loading.push(path)
        return none
      }
    }
  }

  make_report(Attempt.new(paths), path => @renew(path))
}

// A changed file is given its reading's statements, or has to be loaded again if it has none.
fn Save.renew(self, path: Str) -> Withdrawn {
  reading = @readings.get(path) else return unload(path)
  key = key_of(path)
  Evaluator.reload(key.shard, key, path, reading)
}

// A worker's claims count up from zero.
const seizing_serial = -1

fn unless_seized(state: LoadState) -> LoadState {
  if state is :loading(owner) and owner.serial == seizing_serial { :unloaded } else { state }
}

// A settled module with no dependencies keeps only its answer, which is just what it declares. The
// Bool says whether that has `default`.
type Kept = statements(Statements) | answer(Bool, Names)

fn source_of(take kept: Kept, path: Str) -> Frozen<Source> {
  match take kept {
    :statements(statements) => statements.unpack(path)
    :answer(has_default, others) => {
      var source = Source.new()
      if has_default { source.declare("default") }
      for name in others.into_list() { source.declare(name) }
      Frozen.of(source)
    }
  }
}
