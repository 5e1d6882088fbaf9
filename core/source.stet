// What one module says about its exports.

import ./packing { add_string, find_string, hash_of, string_at }
import ./path_key { Key, key_of }

// `export *` doesn't pass this name on, so it's kept as a flag and never among the other names.
pub inline fn is_default(name: Str) -> Bool { name == "default" }

// Up to this many names are kept as a plain list, which is quicker to search than a set.
pub const max_listed = 32

// Packed names in the order they came. There are no repeats among the first `max_listed`.
pub type NameList {
  pub readonly text: Text = "",
  pub readonly count: Size = 0,
  seen: [u64; 4] = [0; 4],  // A bit for each name's hash, so that few names need a search.
}

pub fn NameList.new() -> NameList { NameList {} }

pub inline fn NameList.add(edit self, name: Str) {
  hash = hash_of(name)
  bit = u64(1) << (hash % 64)
  if @seen[hash >> 62] & bit != 0 and @is_listed(name) { return }
  @seen[hash >> 62] |= bit
  add_string(edit @text, name)
  @count += 1
}

// Returns whether the list is short, and has this name.
pub fn NameList.is_listed(self, name: Str) -> Bool {
  @count <= max_listed and find_string(@text, 0, @count, name) is not none
}

// These refer to strings by where they are in the Source's `strings`.
pub data Dependency { path: Size, key: Key, is_star: Bool }
pub data Forward { dependency: u32, name: Size, alias: Size }

pub type Source {
  pub readonly has_default: Bool = false,
  pub readonly declared: NameList = NameList {},
  pub readonly dependencies: List<Dependency> = [],
  pub readonly forwards: List<Forward> = [],
  strings: Text = "",
}

pub fn Source.new() -> Source { Source {} }

pub inline fn Source.string(self, position: Size) -> Str { string_at(@strings, position) }

pub inline fn Source.path_of(self, dependency: Int) -> Str {
  @string(@dependencies[dependency].path)
}

pub inline fn Source.declare(edit self, name: Str) {
  if is_default(name) { @has_default = true } else { @declared.add(name) }
}

pub fn Source.add_star(edit self, path: Str) { @dependencies[@add_dependency(path)].is_star = true }

pub fn Source.add_forward(edit self, path: Str, name: Str, alias: Str) {
  dependency = @add_dependency(path)
  name_at = @add(name)
  @forwards.push(Forward {
    dependency,
    name: name_at,
    alias: if alias == name { name_at } else { @add(alias) },
  })
}

// Statements in a row that name the same module share one dependency.
inline fn Source.add_dependency(edit self, path: Str) -> u32 {
  if @dependencies.is_empty() or @path_of(@dependencies.size - 1) != path {
    @dependencies.push(Dependency { path: @add(path), key: key_of(path), is_star: false })
  }

  u32(@dependencies.size - 1)
}

inline fn Source.add(edit self, string: Str) -> Size {
  position = @strings.size
  add_string(edit @strings, string)
  position
}

// Empties the source, and keeps its memory for the next module.
pub fn Source.clear(edit self) {
  @has_default = false
  @declared.text.clear()
  @declared.count = 0
  @declared.seen = [0; 4]
  @dependencies.clear()
  @forwards.clear()
  @strings.clear()
}
