// Which reports, or which workers, have been noted under each path. A path can have several, and
// each of those can be under several paths.

import tasks { Notify }

// A ReportId or a WorkerId.
pub type Id = Notify

pub type PathIndex { ids: Map<Text, Set<Id>> = Map(), paths: Map<Id, List<Text>> = Map() }
  claim every path, ids in @ids {
    not ids.is_empty() and every id in ids { @paths.get(id) is some(paths) and paths.has(path) }
  }

pub spec fn PathIndex.has(self, id: Id, path: Text) -> Bool {
  @ids.get(path) is some(ids) and ids.has(id)
}

pub fn PathIndex.new() -> PathIndex { PathIndex {} }

pub inline fn PathIndex.any_under(self, path: Str) -> Id? {
  claim if result is some(id) {
    @has(id, path)
  } else {
    every id: Id { not @has(id, path) }
  }

  claim never panics

  if @ids.is_empty() { none } else { (try @ids.get(path)).key_at(0) }
}

pub fn PathIndex.all_under(self, path: Str) -> List<Id> {
  claim every id: Id { result.has(id) == @has(id, path) }
  claim never panics

  if @ids.get(path) is some(ids) { ids.keys() } else { [] }
}

pub fn PathIndex.add(edit self, id: Id, path: Str) {
  claim every other: Id {
    every noted: Text {
      @has(other, noted) == ((old self).has(other, noted) or (other == id and noted == path))
    }
  }

  claim never panics

  if @ids.get_or_insert(path, Set()).add(id) { @paths.get_or_insert(id, []).push(path) }
}

// Removes one id from all of its paths, and no other.
pub fn PathIndex.remove(edit self, id: Id) {
  claim every other: Id {
    every noted: Text {
      @has(other, noted) == ((old self).has(other, noted) and other != id)
    }
  }

  claim never panics

  paths = @paths.swap_remove(id) else return
  for at, path in paths {
    invariant every noted, ids in @ids {
      not ids.is_empty() and every other in ids {
        (old self).has(other, noted) and not (other == id and paths[..at].has(noted))
      }
    }

    invariant every noted, ids in old @ids {
      every other in ids {
        other == id or (@ids.get(noted) is some(now) and now.has(other))
      }
    }

    edit ids = @ids.get(path) else continue
    ids.swap_remove(id)
    if ids.is_empty() { @ids.swap_remove(path) }
  }
}
