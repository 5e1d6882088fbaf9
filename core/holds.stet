// Which paths each report, or each worker, has a hold on. Several can hold the same one, so they
// never wait for each other. This is plain state, which the evaluator keeps under a shard's lock.

import tasks { Notify }

pub type Holder = Notify

pub type Holds { holders: Map<Text, Set<Holder>> = Map(), paths: Map<Holder, List<Text>> = Map() }
  claim every path, holders in @holders {
    not holders.is_empty()
      and every holder in holders { @paths.get(holder) is some(paths) and paths.has(path) }
  }

pub spec fn Holds.has(self, holder: Holder, path: Text) -> Bool {
  @holders.get(path) is some(holders) and holders.has(holder)
}

pub fn Holds.new() -> Holds { Holds {} }

// Returns any one of a path's holders.
pub inline fn Holds.holder_of(self, path: Str) -> Holder? {
  claim if result is some(holder) {
    @has(holder, path)
  } else {
    every holder: Holder { not @has(holder, path) }
  }

  claim never panics

  if @holders.is_empty() { none } else { (try @holders.get(path)).key_at(0) }
}

pub fn Holds.holders_of(self, path: Str) -> List<Holder> {
  claim every holder: Holder { result.has(holder) == @has(holder, path) }
  claim never panics

  if @holders.get(path) is some(holders) { holders.keys() } else { [] }
}

pub fn Holds.add(edit self, holder: Holder, path: Str) {
  claim every other: Holder {
    every held: Text {
      @has(other, held) == ((old self).has(other, held) or (other == holder and held == path))
    }
  }

  claim never panics

  if @holders.get_or_insert(path, Set()).add(holder) { @paths.get_or_insert(holder, []).push(path) }
}

// Ends all of a holder's holds, and no other's.
pub fn Holds.release(edit self, holder: Holder) {
  claim every other: Holder {
    every held: Text {
      @has(other, held) == ((old self).has(other, held) and other != holder)
    }
  }

  claim never panics

  paths = @paths.swap_remove(holder) else return
  for at, path in paths {
    invariant every held, holders in @holders {
      not holders.is_empty() and every other in holders {
        (old self).has(other, held) and not (other == holder and paths[..at].has(held))
      }
    }

    invariant every held, holders in old @holders {
      every other in holders {
        other == holder or (@holders.get(held) is some(now) and now.has(other))
      }
    }

    edit holders = @holders.get(path) else continue
    holders.swap_remove(holder)
    if holders.is_empty() { @holders.swap_remove(path) }
  }
}
