// One call of `report_saves`, on any thread. It goes through three phases:
//
// 1. It loads and compares the files that are loaded. It holds nothing meanwhile, so no request
//    waits for its loader.
// 2. It seizes those that requests are still loading, since they may have read the old text. If one
//    of those loads has ended by then, it goes back to compare that file.
// 3. It makes one report of the files that changed, and those that it seized.

part of reexports

type Save {
  readings: Map<Text, Reading> = Map(),  // Only those that differed from what was kept.
  unreadable: List<Text> = [],           // These failed to load, or a cancel came first.
  caller: Caller = Caller {},
}

// Returns the paths whose settled answers were withdrawn, in no order.
fn make_save<E>(paths: [Text], load: fn(Str, edit Module) fails E) -> List<Text> {
  var save = Save {}, unread = Set.of(paths).keys()
  loop {
    loading = save.compare_all(unread, load)

    // Another call may have brought a file up to date while this one was loading others.
    save.readings.retain((path, reading) => compare_and_vouch(path, reading) is :changed)

    seizure = Seizure.begin()
    match take seizure.seize_all(loading) {
      :seized(seized) => return save.report(seized)
      :load_ended(rest) => unread = rest
    }
  }
}

// Compares each of these files that's loaded. Returns those that requests are still loading, which
// have nothing to be compared with yet.
fn Save.compare_all<E>(
  edit self,
  take paths: List<Text>,
  load: fn(Str, edit Module) fails E,
) -> List<Text> {
  var unread = take paths

  // A request that's loading one of the files may finish while this loads another.
  loop {
    var loading = List<Text>()
    for path in unread {
      key = key_of(path)
      match Evaluator.begin_load(key.shard, key, path) {
        :began(time) => @compare(path, time, load)
        :still_loading => loading.push(path)
        :not_loaded => {}
      }
    }

    if loading.size == unread.size { return loading }
    unread = loading
  }
}

fn Save.compare<E>(edit self, path: Str, began: Time, load: fn(Str, edit Module) fails E) {
  source = @read(path, load) else return @unreadable.push(path)
  reading = Reading { source, began }
  if compare_and_vouch(path, reading) is :changed { @readings[path] = reading }
}

fn Save.read<E>(edit self, path: Str, load: fn(Str, edit Module) fails E) -> Frozen<Source>? {
  // A save goes on after a cancel, and a unit of work that keeps yielding then may be stopped.
  if tasks.is_canceled() { return none }
  has_loaded = @caller.load(path, load) catch _ { false }
  if has_loaded { Frozen.of(copy @caller.loaded.source) } else { none }
}

// A reading is `overtaken` if a report or a later save has dealt with its file since it began.
type Comparison = changed | same | overtaken

// Compares a reading with its file's statements. If it's the same, it vouches for them, so that no
// save that began earlier can replace them afterward.
fn compare_and_vouch(path: Str, reading: Reading) -> Comparison {
  key = key_of(path)
  loop {
    (kept, time) = Evaluator.kept(key.shard, key, path) else return :overtaken
    if time > reading.began { return :overtaken }
    if not source_of(kept, path).says_same_as(reading.source.value) { return :changed }
    if Evaluator.vouch(key.shard, path, reading.began, seen: time) { return :same }
  }
}

// A save's claims on the modules whose loads it has thrown away. Those can't settle before its
// report, and nor can any that depends on them, so no answer is withdrawn for their sake.
//
// The save is on the board while this lasts, so that requests can wait for it there. If it leaves
// without reporting the modules, those requests take them over.
unique type Seizure { id: Notify } cleanup Evaluator.leave(hub_shard, id)

fn Seizure.begin() -> Seizure {
  seizure = Seizure { id: Notify.new() }
  Evaluator.enter(hub_shard, seizure.id)
  seizure
}

type Seizing =
  | seized(List<Text>)      // These were still being loaded, and have to be reported.
  | load_ended(List<Text>)  // One has loaded meanwhile. It's among these, which weren't seized.

fn Seizure.seize_all(self, loading: [Text]) -> Seizing {
  var seized = List<Text>()
  for at, path in reverse loading {
    key = key_of(path)
    match Evaluator.seize(key.shard, key, path, Claim.seizure_by(@id)) {
      :loading(owner) => {
        revoke(owner)
        seized.push(path)
      }
      :unloaded | :seized => {}
      :loaded => return :load_ended(copy loading[..=at])
    }
  }

  :seized(seized)
}

fn Save.report(self, seized: [Text]) -> List<Text> {
  make_report(Attempt.new(@readings.keys() + @unreadable + seized), path => @renew(path))
}

// A changed file is given its reading's statements, or has to be loaded again if it has none.
fn Save.renew(self, path: Str) -> Withdrawn {
  reading = @readings.get(path) else return unload(path)
  key = key_of(path)
  Evaluator.reload(key.shard, key, path, reading)
}

fn source_of(take kept: Kept, path: Str) -> Frozen<Source> {
  match take kept {
    :statements(statements) => statements.unpack(path)
    :answer(has_default, others) => {
      var source = Source.new()
      if has_default { source.declare("default") }
      for name in others.into_list() { source.declare(name) }
      Frozen.of(source)
    }
  }
}
