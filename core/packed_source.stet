// A module's statements as one text, which is how they're kept once the module has been solved.
// That takes less than half the memory of a Source.

import ./packing { add_number, add_string, next_number, next_string }
import ./source { Source }

pub type PackedSource { text: Text }

// The text has the declarations, and then each dependency with the names that are taken from it. A
// path is stored as how many bytes it shares with the one before, and the rest. The first is
// compared with the module's own path.
pub fn pack(source: Source, path: Str, edit scratch: Text) -> PackedSource {
  scratch.clear()
  add_number(edit scratch, 2 * source.declared.count + Int(source.has_default))
  scratch.add(source.declared.text)
  var previous = path, rest = source.forwards[..]
  for at, dependency in source.dependencies {
    current = source.path_of(at)
    shared = shared_size(previous, current)
    add_number(edit scratch, shared)
    add_string(edit scratch, current[shared..])
    previous = current

    count = rest.find_where(forward => forward.dependency != at) else rest.size
    add_number(edit scratch, 2 * count + Int(dependency.is_star))
    for forward in rest[..count] {
      is_renamed = forward.alias != forward.name
      add_number(edit scratch, Int(is_renamed))
      add_string(edit scratch, source.string(forward.name))
      if is_renamed { add_string(edit scratch, source.string(forward.alias)) }
    }

    rest = rest[count..]
  }

  PackedSource { text: scratch }
}

// Returns the size of the longest text that both begin with.
fn shared_size(one: Str, other: Str) -> Size {
  limit = min(one.size, other.size)
  var size = 0
  while size + 8 <= limit and one.bytes.load_le64(size) == other.bytes.load_le64(size) { size += 8 }
  while size < limit and one[size] == other[size] { size += 1 }
  other.first_bytes(size).size
}

// `path` has to be the one that the source was packed with.
pub fn PackedSource.unpack(self, path: Str) -> Source {
  var source = Source.new(), at = 0
  (declared_count, has_default) = next_count_and_flag(@text, edit at)
  if has_default { source.declare("default") }
  for _ in 0..declared_count { source.declare(next_string(@text, edit at)) }

  var current = copy path
  while at < @text.size {
    current.truncate(next_number(@text, edit at))
    current.add(next_string(@text, edit at))
    (forward_count, is_star) = next_count_and_flag(@text, edit at)
    if is_star { source.add_star(current) }
    for _ in 0..forward_count {
      is_renamed = next_number(@text, edit at) != 0
      name = next_string(@text, edit at)
      source.add_forward(current, name, if is_renamed { next_string(@text, edit at) } else { name })
    }
  }

  source
}

inline fn next_count_and_flag(text: Str, edit at: Int) -> (Int, Bool) {
  number = next_number(text, edit at)
  (number / 2, number % 2 == 1)
}
