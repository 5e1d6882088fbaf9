// What one module says about its exports.

import ./packing {
  add_string, after_string, after_strings, find_string, hash_of, holds_string, is_among,
  next_string, string_at, string_in, string_stays, strings_stay,
}
import ./path_key { Key, key_of }

// `export *` doesn't pass this name on, so it's kept as a flag and never among the other names.
pub inline fn is_default(name: Str) -> Bool { name == "default" }

// Up to this many names are kept as a plain list, which is quicker to search than a set.
pub const max_listed = 32

// Packed names in the order they came. There are no repeats among the first `max_listed`.
pub type NameList {
  pub readonly text: Text = "",
  pub readonly count: Size = 0,
  seen: [u64; 4] = [0; 4],  // A bit for each name's hash, so that few names need a search.
}
  claim after_strings(@text, 0, @count) == @text.size
  claim every k in 0..@count {
    after_string(@text, after_strings(@text, 0, k)) <= @text.size
  }
  claim every k in 0..@count { is_marked(@seen, hash_of(name_in(@text, k))) }
  claim every k in 0..min(@count, max_listed) { not is_among(@text, 0, k, name_in(@text, k)) }

spec fn name_in(text: Str, k: Int) -> [u8] {
  claim result.size <= text.size

  string_in(text, after_strings(text, 0, k))
}

spec fn is_marked(seen: [u64; 4], hash: u64) -> Bool {
  seen[hash >> 62] & (u64(1) << (hash % 64)) != 0
}

pub spec fn NameList.has(self, name: [u8]) -> Bool { is_among(@text, 0, @count, name) }

pub fn NameList.new() -> NameList {
  claim result.count == 0

  NameList {}
}

pub inline fn NameList.add(edit self, name: Str) {
  claim every other: List<u8> { @has(other) == (other == name or (old self).has(other)) }
  claim old @count <= @count <= old @count + 1

  hash = hash_of(name)
  bit = u64(1) << (hash % 64)
  if @seen[hash >> 62] & bit != 0 and @is_listed(name) { return }
  @seen[hash >> 62] |= bit
  add_string(edit @text, name)
  proof strings_stay(old @text, @text, 0, @count)
  prove every k in 0..@count { name_in(@text, k) == name_in(old @text, k) }
  @count += 1
}

// Returns whether the list is short, and has this name.
pub fn NameList.is_listed(self, name: Str) -> Bool {
  claim result == (@count <= max_listed and @has(name))

  @count <= max_listed and find_string(@text, 0, @count, name) is not none
}

// These refer to strings by where they are in the Source's `strings`.
pub data Dependency { path: Size, key: Key, is_star: Bool }
pub data Forward { dependency: u32, name: Size, alias: Size }

pub type Source {
  pub readonly has_default: Bool = false,
  pub readonly declared: NameList = NameList {},
  pub readonly dependencies: List<Dependency> = [],
  pub readonly forwards: List<Forward> = [],
  strings: Text = "",
}
  claim not @declared.has("default")
  claim every dependency in @dependencies { holds_string(@strings, dependency.path) }
  claim every forward in @forwards {
    forward.dependency < @dependencies.size
      and holds_string(@strings, forward.name)
      and holds_string(@strings, forward.alias)
  }

pub spec fn Source.spelling(self, position: Int) -> [u8] { string_in(@strings, position) }

// These three say which statements a source has.
pub spec fn Source.declares(self, name: [u8]) -> Bool {
  if name == "default" { @has_default } else { @declared.has(name) }
}

pub spec fn Source.has_star(self, path: [u8]) -> Bool {
  any dependency in @dependencies { dependency.is_star and @spelling(dependency.path) == path }
}

pub spec fn Source.has_forward(self, path: [u8], name: [u8], alias: [u8]) -> Bool {
  any forward in @forwards {
    @spelling(@dependencies[forward.dependency].path) == path
      and @spelling(forward.name) == name
      and @spelling(forward.alias) == alias
  }
}

spec fn Source.has_all_of(self, other: Source) -> Bool {
  (every name: List<u8> { not other.declares(name) or @declares(name) })
    and (every path: List<u8> { not other.has_star(path) or @has_star(path) })
    and every path: List<u8> {
      every name: List<u8> {
        every alias: List<u8> {
          not other.has_forward(path, name, alias) or @has_forward(path, name, alias)
        }
      }
    }
}

// Every string that the earlier source had is still where it was.
spec fn keeps_strings(before: [u8], after: [u8]) -> Bool {
  every at: Size {
    if holds_string(before, at) {
      string_in(after, at) == string_in(before, at) and holds_string(after, at)
    }
  }
}

pub fn Source.new() -> Source { Source {} }

pub inline fn Source.string(self, position: Size) -> Str {
  claim result == @spelling(position)

  string_at(@strings, position)
}

pub inline fn Source.path_of(self, dependency: Int) -> Str {
  @string(@dependencies[dependency].path)
}

pub fn Source.depends_on(self, path: Str) -> Bool {
  @dependencies.any(dependency => @string(dependency.path) == path)
}

pub fn Source.depends_on_hash(self, hash: u32) -> Bool {
  @dependencies.any(dependency => dependency.key.hash == hash)
}

// Returns whether two sources have the same statements, whatever their order and repeats.
pub fn Source.says_same_as(self, other: Source) -> Bool {
  claim result == (@has_all_of(other) and other.has_all_of(self))

  @has_default == other.has_default
    and are_same_strings(@declared.as_set(), other.declared.as_set())
    and are_same_strings(@star_set(), other.star_set())
    and are_same_forwards(@forward_set(), other.forward_set())
}

// These two claim what `==` means for sets, in the terms that the proof above needs.
fn are_same_strings(one: Set<Str>, other: Set<Str>) -> Bool {
  claim result == every string: List<u8> { one.keys().has(string) == other.keys().has(string) }

  one == other
}

fn are_same_forwards(one: Set<(Str, Str, Str)>, other: Set<(Str, Str, Str)>) -> Bool {
  claim result == every forward: (List<u8>, List<u8>, List<u8>) {
    one.keys().has(forward) == other.keys().has(forward)
  }

  one == other
}

fn NameList.as_set(self) -> Set<Str> {
  claim every name: List<u8> { result.keys().has(name) == @has(name) }

  var names = Set<Str>(), at = 0
  for done in 0..@count {
    invariant at == after_strings(@text, 0, done)
    invariant every name: List<u8> { names.keys().has(name) == is_among(@text, 0, done, name) }

    names.add(next_string(@text, edit at))
  }

  names
}

fn Source.star_set(self) -> Set<Str> {
  claim every path: List<u8> { result.keys().has(path) == @has_star(path) }

  var paths = Set<Str>()
  for dependency in @dependencies {
    if dependency.is_star { paths.add(@string(dependency.path)) }
  }

  paths
}

spec fn Source.spelled(self, forward: Forward) -> ([u8], [u8], [u8]) {
  path = @dependencies.get(forward.dependency)?.path else 0
  (@spelling(path), @spelling(forward.name), @spelling(forward.alias))
}

// Each has a path, a name and an alias.
fn Source.forward_set(self) -> Set<(Str, Str, Str)> {
  claim every path: List<u8> {
    every name: List<u8> {
      every alias: List<u8> {
        result.keys().has((path, name, alias)) == @has_forward(path, name, alias)
      }
    }
  }

  var forwards = Set<(Str, Str, Str)>()
  for done, forward in @forwards {
    invariant every statement: (List<u8>, List<u8>, List<u8>) {
      forwards.keys().has(statement) == any at in 0..done { @spelled(@forwards[at]) == statement }
    }

    forwards.add((@path_of(forward.dependency), @string(forward.name), @string(forward.alias)))
  }

  forwards
}

// Whether there are dependencies that other workers could help with.
pub inline fn Source.has_leads(self) -> Bool { @dependencies.size > 1 }

pub inline fn Source.declare(edit self, name: Str) {
  claim every other: List<u8> {
    @declares(other) == (other == name or (old self).declares(other))
  }

  claim identical(self, Source { ..old self, has_default: @has_default, declared: @declared })

  if is_default(name) { @has_default = true } else { @declared.add(name) }
}

pub fn Source.add_star(edit self, path: Str) {
  claim every other: List<u8> {
    @has_star(other) == (other == path or (old self).has_star(other))
  }

  claim every from: List<u8> {
    every name: List<u8> {
      every alias: List<u8> {
        @has_forward(from, name, alias) == (old self).has_forward(from, name, alias)
      }
    }
  }

  claim @has_default == old @has_default and identical(@declared, old @declared)

  @dependencies[@add_dependency(path)].is_star = true
}

pub fn Source.add_forward(edit self, path: Str, name: Str, alias: Str) {
  claim every from: List<u8> {
    every a: List<u8> {
      every b: List<u8> {
        @has_forward(from, a, b)
          == ((from == path and a == name and b == alias) or (old self).has_forward(from, a, b))
      }
    }
  }

  claim every other: List<u8> { @has_star(other) == (old self).has_star(other) }
  claim @has_default == old @has_default and identical(@declared, old @declared)

  dependency = @add_dependency(path)
  name_at = @add(name)
  @forwards.push(Forward {
    dependency,
    name: name_at,
    alias: if alias == name { name_at } else { @add(alias) },
  })
}

// Statements in a row that name the same module share one dependency.
inline fn Source.add_dependency(edit self, path: Str) -> u32 {
  claim result < @dependencies.size and @spelling(@dependencies[result].path) == path
  claim @dependencies == old @dependencies
    or (@dependencies == old @dependencies + [@dependencies[result]]
      and not @dependencies[result].is_star)
  claim keeps_strings(old @strings, @strings)
  claim @forwards == old @forwards
  claim @has_default == old @has_default and identical(@declared, old @declared)

  if @dependencies.is_empty() or @path_of(@dependencies.size - 1) != path {
    @dependencies.push(Dependency { path: @add(path), key: key_of(path), is_star: false })
  }

  u32(@dependencies.size - 1)
}

inline fn Source.add(edit self, string: Str) -> Size {
  claim @spelling(result) == string and holds_string(@strings, result)
  claim keeps_strings(old @strings, @strings)
  claim identical(self, Source { ..old self, strings: @strings })

  position = @strings.size
  add_string(edit @strings, string)
  prove every at: Size {
    if holds_string(old @strings, at) {
      string_in(@strings, at) == string_in(old @strings, at) and holds_string(@strings, at)
    }
  } by {
    string_stays(old @strings, @strings, at)
  }

  position
}

// Empties the source, and keeps its memory for the next module.
pub fn Source.clear(edit self) {
  claim identical(self, Source {})

  @has_default = false
  @declared.text.clear()
  @declared.count = 0
  @declared.seen = [0; 4]
  @dependencies.clear()
  @forwards.clear()
  @strings.clear()
}
