// One call of `report_saves`, on any thread. It loads and compares files with nothing held, so no
// request waits for its loader, and then makes one report of those that changed.

part of reexports

type Save { changed: List<Text> = [], loaded: Module = Module.new(), steps_since_yield: Int = 0 }

fn Save.compare<E>(edit self, path: Str, load: fn(Str, edit Module) fails E) {
  key = key_of(path)
  if Evaluator.kept(key.shard, key, path) is none or not @load(path, load) {
    return @changed.push(path)
  }

  kept = Evaluator.kept(key.shard, key, path) else return @changed.push(path)
  if not source_of(kept, path).says_same_as(@loaded.source) { @changed.push(path) }
}

// Returns whether `loaded` now has all of a file's statements.
fn Save.load<E>(edit self, path: Str, load: fn(Str, edit Module) fails E) -> Bool {
  if not may_go_on(edit @steps_since_yield) { return false }
  @loaded.source.clear()
  load(path, edit @loaded) catch _ { return false }

  // A cancel cuts the loader's waits short, so it may have recorded only part of the module.
  not tasks.is_canceled()
}

// A settled module with no dependencies keeps only its answer, which is just what it declares. The
// Bool says whether that has `default`.
type Kept = statements(Statements) | answer(Bool, Names)

fn source_of(take kept: Kept, path: Str) -> Frozen<Source> {
  match take kept {
    :statements(statements) => statements.unpack(path)
    :answer(has_default, others) => {
      var source = Source.new()
      if has_default { source.declare("default") }
      for name in others.into_list() { source.declare(name) }
      Frozen.of(source)
    }
  }
}
