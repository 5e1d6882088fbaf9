// Stores numbers and strings end to end in a Text, and hashes strings.
//
// A number is written in ASCII, so the whole stays valid text, and a string can be lent or copied
// out of it without checking its UTF-8 again.

part proofs/packing

// A number has six bits in each byte, lowest first, and all but its last byte have this bit too.
const more_digits = 64

// The number at a position.
pub spec fn number_in(text: [u8], at: Int) -> Int {
  decreases max(text.size - at, 0)
  claim result >= 0

  if not (0 <= at < text.size) { return 0 }
  digit = Int(text[at])
  if digit < more_digits {
    digit
  } else {
    digit % more_digits + more_digits * number_in(text, at + 1)
  }
}

// Where that number ends. It's past the text's end if the number is cut off.
pub spec fn after_number(text: [u8], at: Int) -> Int {
  decreases max(text.size - at, 0)
  claim result > at and result > 0
  claim if at < 0 { result > text.size }

  if not (0 <= at < text.size) { return max(at, text.size) + 1 }
  if text[at] < more_digits { at + 1 } else { after_number(text, at + 1) }
}

// A string is its size and then its bytes.
pub spec fn after_string(text: [u8], at: Int) -> Int {
  after_number(text, at) + number_in(text, at)
}

pub spec fn string_in(text: [u8], at: Int) -> [u8] {
  opaque
  if after_string(text, at) > text.size {
    []
  } else {
    text[after_number(text, at)..after_string(text, at)]
  }
}

// Whether a number, or a string, can be read at a position with no panic. Ten digits hold any Size.
pub spec fn holds_number(text: [u8], at: Int) -> Bool {
  after_number(text, at) <= min(text.size, at + 10)
}

pub spec fn holds_string(text: [u8], at: Int) -> Bool {
  holds_number(text, at) and after_string(text, at) <= text.size and is_utf8(string_in(text, at))
}

// Where `count` strings in a row end.
pub spec fn after_strings(text: [u8], start: Int, count: Int) -> Int {
  decreases max(count, 0)
  claim result >= start

  if count <= 0 { start } else { after_string(text, after_strings(text, start, count - 1)) }
}

// Whether a string is among `count` in a row.
pub spec fn is_among(text: [u8], start: Int, count: Int, string: [u8]) -> Bool {
  any k in 0..count {
    at = after_strings(text, start, k)
    after_string(text, at) <= text.size and string_in(text, at) == string
  }
}

pub inline fn add_number(edit text: Text, number: Size) {
  claim (old text).bytes.is_prefix_of(text.bytes)
  claim number_in(text, old text.size) == number and after_number(text, old text.size) == text.size
  claim holds_number(text, old text.size)

  var rest = number
  while rest >= more_digits {
    invariant text.bytes + digits_of(rest) == (old text).bytes + digits_of(number)

    text.push(Ascii(more_digits + rest % more_digits))
    rest /= more_digits
  }

  text.push(Ascii(rest))
  proof digits_read_back(old text, number)
  prove digits_of(number).size <= 10
}

// Returns the number at a position, and moves past it.
pub inline fn next_number(text: Str, edit at: Int) -> Int {
  claim result == number_in(text, old at) and at == after_number(text, old at) and at <= text.size

  var digit = Int(text[at]), number = digit % more_digits, scale = 1
  at += 1
  while digit >= more_digits {
    invariant 0 < at <= text.size and digit == text[at - 1]
    invariant old at < at and scale > 0 and 0 <= number < more_digits * scale
    invariant at - old at > 10 or scale == 1 << (6 * (at - old at - 1))
    invariant after_number(text, old at) == after_number(text, at - 1)
    invariant number_in(text, old at)
      == if digit < more_digits {
        number
      } else {
        number + scale * more_digits * number_in(text, at)
      }

    digit = Int(text[at])
    at += 1
    scale *= more_digits
    number += digit % more_digits * scale
  }

  number
}

pub inline fn add_string(edit text: Text, string: Str) {
  claim (old text).bytes.is_prefix_of(text.bytes)
  claim string_in(text, old text.size) == string and after_string(text, old text.size) == text.size
  claim holds_string(text, old text.size)

  add_number(edit text, string.size)
  spec sized = text
  text.add(string)
  proof number_stays(sized, text, old text.size)
}

// Returns the string at a position, and moves past it.
pub inline fn next_string(text: Str, edit at: Int) -> Str {
  from text
  claim result == string_in(text, old at) and at == after_string(text, old at) and at <= text.size

  size = next_number(text, edit at)
  proof string_is_whole(text, old at)
  at += size
  text[at - size..at]
}

pub inline fn string_at(text: Str, position: Int) -> Str {
  claim result == string_in(text, position) and after_string(text, position) <= text.size

  var at = position
  next_string(text, edit at)
}

// Returns where `wanted` is among the `count` strings that begin at `start`.
pub inline fn find_string(text: Str, start: Int, count: Int, wanted: Str) -> Int? {
  claim if result is some(position) {
    string_in(text, position) == wanted and after_string(text, position) <= text.size
  }

  claim (result is not none) == is_among(text, start, count, wanted)

  var at = start
  for done in 0..count {
    invariant at == after_strings(text, start, done)

    position = at
    size = next_number(text, edit at)
    if size == wanted.size and text.bytes[at..at + size] == wanted.bytes { return position }
    at += size
  }

  none
}

inline fn fold(a: u64, b: u64) -> u64 { a.mul_high(b) ^ (a *% b) }

// This has no secret key, so strings that were made to collide would be slow to look up.
pub inline fn hash_of(bytes: [u8], seed: u64 = 0) -> u64 {
  claim never panics
  claim terminates

  var state = seed +% u64(bytes.size + 1) *% 0x9e37_79b9_7f4a_7c15
  if bytes.size < 8 {
    return fold(bytes.load_le64_padded() ^ 0xa076_1d64_78bd_642f, state)
  }

  var at = 0
  while bytes.size - at > 24 {
    state = fold(bytes.load_le64(at) ^ 0xa076_1d64_78bd_642f, bytes.load_le64(at + 8) ^ state)
    at += 16
  }

  // Three words that may overlap cover the rest, so the usual sizes need no branch.
  last = bytes.size - 8
  first_word = bytes.load_le64(at) ^ 0xa076_1d64_78bd_642f
  state = fold(first_word, bytes.load_le64(min(at + 8, last)) ^ state)
  fold(bytes.load_le64(last) ^ state, 0xe703_7ed1_a0b4_28db)
}
