// Unions of large sets, which modules share if they take the same ones. Each is kept for as long as
// one of those modules hasn't been withdrawn.

import ./sorted_set { NameSet }

type Shared { set: NameSet, users: Set<Text> }

// A union is known by the sorted ids of its sets, and a user by its path.
pub type Unions { shared: Map<List<Int>, Shared> = Map(), used: Map<Text, List<Int>> = Map() }

pub fn Unions.new() -> Unions { Unions {} }

// Returns the union if there is one, or else keeps and returns the one that's given, if any.
pub fn Unions.share(edit self, user: Str, ids: [Int], take made: NameSet?) -> NameSet? {
  claim never panics

  if @used.get(user) != ids { @release(user) }
  if take made is some(set) and not @shared.has(ids) {
    @shared.put(copy ids, Shared { set, users: Set() })
  }

  edit union = try @shared.get(ids)
  union.users.add(user)
  @used[user] = ids
  union.set
}

pub fn Unions.release(edit self, user: Str) {
  claim never panics

  ids = @used.swap_remove(user) else return
  edit union = @shared.get(ids) else return
  union.users.swap_remove(user)
  if union.users.is_empty() { @shared.swap_remove(ids) }
}
