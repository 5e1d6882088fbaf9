// How recent one shard's statements are, for each file that a save has loaded. This is plain state,
// which the evaluator keeps under that shard's lock.
//
// A save loads with nothing held, so a report or another save can overtake it. Each of its loads is
// given a time as the save finds the file loaded, and counts only if nothing later is known about
// that file. So whenever a file isn't loaded, all the saves' loads of it have been overtaken.

import ./broken { too_many }

pub type Time = Size

pub type Freshness { now: Time = 0, times: Map<Text, Time> = Map() }
  claim every pub method {
    @now >= old @now and every path, _ in old @times { @times.has(path) }
  }

pub fn Freshness.new() -> Freshness { Freshness {} }

// Returns a time such that a file's statements, and any that a request is loading or will load, are
// what the file has said at some point since then.
pub fn Freshness.time_of(self, path: Str) -> Time { @times.get(path) else 0 }

pub fn Freshness.begin_load(edit self, path: Str) -> Time {
  claim result == @now and result > old @now and @times.has(path)
  claim every other: Text { @time_of(other) == (old self).time_of(other) }
  claim never panics except [too_many]

  if not @times.has(path) { @times[path] = 0 }
  @tick()
}

// Notes that a file's statements are those of a save's load, and returns true, unless something has
// been noted of it that's later than `seen`.
pub fn Freshness.vouch(edit self, path: Str, began: Time, seen: Time) -> Bool {
  claim result == ((old self).time_of(path) <= seen)
  claim every other: Text {
    @time_of(other) == if result and other == path { began } else { (old self).time_of(other) }
  }

  claim never panics

  if @time_of(path) > seen { return false }
  @times[path] = began
  true
}

// Only a file that a save has loaded is noted, so reports alone take no memory here.
pub fn Freshness.note_unload(edit self, path: Str) {
  // Each load of it that has begun is overtaken.
  claim if (old @times).has(path) { @time_of(path) > old @now } else { identical(self, old self) }
  claim every other: Text {
    other == path or @time_of(other) == (old self).time_of(other)
  }

  claim never panics except [too_many]

  if @times.has(path) { @times[path] = @tick() }
}

fn Freshness.tick(edit self) -> Time {
  @now = Time.of(@now + 1) else too_many()
  @now
}
