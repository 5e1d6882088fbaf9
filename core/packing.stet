// Stores numbers and strings end to end in a Text, and hashes strings.
//
// A number is written in ASCII, so the whole stays valid text, and a string can be lent or copied
// out of it without checking its UTF-8 again.

// A number has six bits in each byte, lowest first, and all but its last byte have this bit too.
const more_digits = 64

pub inline fn add_number(edit text: Text, number: Size) {
  var rest = number
  while rest >= more_digits {
    text.push(Ascii(more_digits + rest % more_digits))
    rest /= more_digits
  }

  text.push(Ascii(rest))
}

// Returns the number at a position, and moves past it.
pub inline fn next_number(text: Str, edit at: Int) -> Int {
  var digit = Int(text[at]), number = digit % more_digits, scale = 1
  at += 1
  while digit >= more_digits {
    digit = Int(text[at])
    at += 1
    scale *= more_digits
    number += digit % more_digits * scale
  }

  number
}

pub inline fn add_string(edit text: Text, string: Str) {
  add_number(edit text, string.size)
  text.add(string)
}

// Returns the string at a position, and moves past it.
pub inline fn next_string(text: Str, edit at: Int) -> Str {
  from text

  size = next_number(text, edit at)
  at += size
  text[at - size..at]
}

pub inline fn string_at(text: Str, position: Int) -> Str {
  var at = position
  next_string(text, edit at)
}

// Returns where `wanted` is among the `count` strings that begin at `start`.
pub inline fn find_string(text: Str, start: Int, count: Int, wanted: Str) -> Int? {
  var at = start
  for _ in 0..count {
    position = at
    size = next_number(text, edit at)
    if size == wanted.size and text.bytes[at..at + size] == wanted.bytes { return position }
    at += size
  }

  none
}

inline fn fold(a: u64, b: u64) -> u64 { a.mul_high(b) ^ (a *% b) }

// This has no secret key, so strings that were made to collide would be slow to look up.
pub inline fn hash_of(bytes: [u8], seed: u64 = 0) -> u64 {
  var state = seed +% u64(bytes.size + 1) *% 0x9e37_79b9_7f4a_7c15
  if bytes.size < 8 {
    return fold(bytes.load_le64_padded() ^ 0xa076_1d64_78bd_642f, state)
  }

  var at = 0
  while bytes.size - at > 24 {
    state = fold(bytes.load_le64(at) ^ 0xa076_1d64_78bd_642f, bytes.load_le64(at + 8) ^ state)
    at += 16
  }

  // Three words that may overlap cover the rest, so the usual sizes need no branch.
  last = bytes.size - 8
  first_word = bytes.load_le64(at) ^ 0xa076_1d64_78bd_642f
  state = fold(first_word, bytes.load_le64(min(at + 8, last)) ^ state)
  fold(bytes.load_le64(last) ^ state, 0xe703_7ed1_a0b4_28db)
}
