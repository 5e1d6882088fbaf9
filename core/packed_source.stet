// A module's statements as one text, which is how they're kept once the module has been solved.
// Most of the names in them are in the module's answer too, and are stored as positions in that.

import ./packing { add_number, add_string, next_number, next_string }
import ./sorted_set { NameSet }
import ./source { Source }

pub type PackedSource { text: Text, answer: NameSet? }

// The text has the declarations, and then each dependency with the names that are taken from it. A
// path is stored as how many bytes it shares with the one before, and the rest. The first is
// compared with the module's own path.
pub fn pack(source: Source, path: Str, take answer: NameSet?, edit scratch: Text) -> PackedSource {
  scratch.clear()
  add_number(edit scratch, 2 * source.declared.count + Int(source.has_default))
  var next = 0
  for _ in 0..source.declared.count {
    add_name(edit scratch, next_string(source.declared.text, edit next), answer)
  }

  var previous = path, rest = source.forwards[..]
  for at, dependency in source.dependencies {
    current = source.path_of(at)
    shared = shared_size(previous, current)
    add_number(edit scratch, shared)
    add_string(edit scratch, current[shared..])
    previous = current

    count = rest.find_where(forward => forward.dependency != at) else rest.size
    add_number(edit scratch, 2 * count + Int(dependency.is_star))
    for forward in rest[..count] {
      is_renamed = forward.alias != forward.name
      add_number(edit scratch, Int(is_renamed))
      add_name(edit scratch, source.string(forward.name), answer)
      if is_renamed { add_name(edit scratch, source.string(forward.alias), answer) }
    }

    rest = rest[count..]
  }

  PackedSource { text: scratch, answer }
}

// A name is a position and a set flag, or a size, a clear flag and that many bytes.
inline fn add_name(edit text: Text, name: Str, answer: NameSet?) {
  if answer is some(set) and set.quick_position_of(name) is some(position) {
    add_number(edit text, 2 * position + 1)
  } else {
    add_number(edit text, 2 * name.size)
    text.add(name)
  }
}

fn PackedSource.next_name(self, edit at: Int) -> Str {
  from self

  (number, is_position) = next_count_and_flag(@text, edit at)
  if is_position and @answer is some(set) { return set.own_name(number) }
  at += number
  @text[at - number..at]
}

// Returns the size of the longest text that both begin with.
fn shared_size(one: Str, other: Str) -> Size {
  limit = min(one.size, other.size)
  var size = 0
  while size + 8 <= limit and one.bytes.load_le64(size) == other.bytes.load_le64(size) { size += 8 }
  while size < limit and one[size] == other[size] { size += 1 }
  other.first_bytes(size).size
}

// `path` has to be the one that the source was packed with.
pub fn PackedSource.unpack(self, path: Str) -> Source {
  var source = Source.new(), at = 0
  (declared_count, has_default) = next_count_and_flag(@text, edit at)
  if has_default { source.declare("default") }
  for _ in 0..declared_count { source.declare(@next_name(edit at)) }

  var current = copy path
  while at < @text.size {
    current.truncate(next_number(@text, edit at))
    current.add(next_string(@text, edit at))
    (forward_count, is_star) = next_count_and_flag(@text, edit at)
    if is_star { source.add_star(current) }
    for _ in 0..forward_count {
      is_renamed = next_number(@text, edit at) != 0
      name = @next_name(edit at)
      source.add_forward(current, name, if is_renamed { @next_name(edit at) } else { name })
    }
  }

  source
}

inline fn next_count_and_flag(text: Str, edit at: Int) -> (Int, Bool) {
  number = next_number(text, edit at)
  (number / 2, number % 2 == 1)
}
