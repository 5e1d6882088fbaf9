// How a request or a save behaves toward the task that made it. It runs that task's loader, watches
// for its cancel, and lets its core's other tasks have their turns.

part of reexports

type Caller {
  loaded: Module = Module.new(),  // What the last load recorded. Each load reuses its memory.
  steps_since_yield: Int = 0,
}

// Offering other tasks a turn reads the clock, which costs a good part of an instant load.
const steps_per_yield = 8

// Call this before each load or solve. It returns false if the caller has been canceled. If `load`
// never waits, this is also where other tasks get their turn.
inline fn Caller.may_go_on(edit self) -> Bool {
  is_due = @steps_since_yield == 0
  @steps_since_yield = (@steps_since_yield + 1) % steps_per_yield
  if is_due { tasks.yield_now() } else { not tasks.is_canceled() }
}

// Records a module's statements in `loaded`. Returns false if the caller has been canceled.
inline fn Caller.load<E>(edit self, path: Str, load: fn(Str, edit Module) fails E) -> Bool fails E {
  if not @may_go_on() { return false }
  @loaded.source.clear()
  load(path, edit @loaded)

  // A cancel cuts the loader's waits short, so it may have recorded only part of the module.
  not tasks.is_canceled()
}

// Lets the core's other tasks run, whether or not their turn is due.
fn give_way() fails Canceled {
  if tasks.sleep(0s) is not :woke { fail Canceled {} }
}
