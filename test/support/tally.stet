// What a test's callers count together, on any thread: their loads, and how many have finished.

pub type Counts { loads: Map<Text, Int> = Map(), finished: Int = 0 }

pub fn Counts.new() -> Counts { Counts {} }

// Returns how many times the file has now been loaded.
pub fn Counts.note_load(edit self, path: Str) -> Int {
  @loads.increment(path)
  @loads[path]
}

pub fn Counts.loads_of(self, path: Str) -> Int { @loads.get(path) else 0 }

// Returns a path for each load, in ascending order.
pub fn Counts.all_loads(self) -> List<Text> {
  @loads.keys().sorted().flat_map(path => List.filled(@loads[path], path))
}

pub fn Counts.load_count(self) -> Int { @loads.values().sum() }

pub fn Counts.note_finish(edit self) { @finished += 1 }

pub fn Counts.finish_count(self) -> Int { @finished }

pub locked port Tally = Counts {
  note_load,
  loads_of,
  all_loads,
  load_count,
  note_finish,
  finish_count,
}
