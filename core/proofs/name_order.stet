// Why names can be compared a word at a time.

part of name_sort

// A name's byte plus 1, or 0 past its end.
pub spec fn digit_of(name: [u8], at: Int) -> Int {
  if 0 <= at < name.size { Int(name[at]) + 1 } else { 0 }
}

// The number that `width` of those make, from `depth` on.
pub spec fn word_of(name: [u8], depth: Int, width: Int) -> Int {
  decreases max(width, 0)
  claim result >= 0

  if width <= 0 {
    0
  } else {
    256 * word_of(name, depth, width - 1) + digit_of(name, depth + width - 1)
  }
}

pub spec fn has_room(name: [u8]) -> Bool {
  every byte in name { byte < 255 }
}

pub proof fn text_has_room(name: Str) {
  claim has_room(name)

  prove is_utf8(name)
}

// Whether two names are the same in their first `depth` digits.
pub spec fn ties(a: [u8], b: [u8], depth: Int) -> Bool {
  every at in 0..depth { digit_of(a, at) == digit_of(b, at) }
}

pub proof fn words_decide(a: [u8], b: [u8], depth: Int, width: Int) {
  require has_room(a), has_room(b), depth >= 0, width >= 0, ties(a, b, depth)
  decreases width
  claim if word_of(a, depth, width) < word_of(b, depth, width) { a.less(b) }
  claim if word_of(a, depth, width) == word_of(b, depth, width) { ties(a, b, depth + width) }

  if width > 0 { words_decide(a, b, depth, width - 1) }
}

pub proof fn ended_tie_is_a_repeat(a: [u8], b: [u8], depth: Int) {
  require ties(a, b, depth), a.size < depth
  claim a == b

  prove digit_of(a, a.size) == digit_of(b, a.size)
  prove digit_of(a, b.size) == digit_of(b, b.size)
}
