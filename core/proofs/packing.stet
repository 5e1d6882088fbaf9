// Why what's packed can be read back, however much is added after it.

part of packing

spec fn digits_of(number: Int) -> [u8] {
  require number >= 0
  decreases number

  if number < more_digits { return [u8(number)] }
  [u8(more_digits + number % more_digits)] + digits_of(number / more_digits)
}

proof fn digits_read_back(before: [u8], number: Int) {
  require number >= 0
  decreases number

  spec text = before + digits_of(number)
  claim number_in(text, before.size) == number and after_number(text, before.size) == text.size

  if number >= more_digits {
    longer = before + [u8(more_digits + number % more_digits)]
    digits_read_back(longer, number / more_digits)
  }
}

proof fn string_is_whole(text: Str, at: Int) {
  claim if holds_string(text, at) {
    text.is_boundary(after_number(text, at)) and text.is_boundary(after_string(text, at))
  }
}

pub proof fn number_stays(text: [u8], longer: [u8], at: Int) {
  require text.is_prefix_of(longer), after_number(text, at) <= text.size
  decreases max(text.size - at, 0)
  claim number_in(longer, at) == number_in(text, at)
  claim after_number(longer, at) == after_number(text, at)

  if text[at] >= more_digits { number_stays(text, longer, at + 1) }
}

pub proof fn string_stays(text: [u8], longer: [u8], at: Int) {
  require text.is_prefix_of(longer), after_string(text, at) <= text.size
  claim string_in(longer, at) == string_in(text, at)
  claim after_string(longer, at) == after_string(text, at)
  claim holds_string(longer, at) == holds_string(text, at)

  number_stays(text, longer, at)
}

pub proof fn strings_stay(text: [u8], longer: [u8], start: Int, count: Int) {
  require text.is_prefix_of(longer), after_strings(text, start, count) <= text.size
  decreases max(count, 0)
  claim after_strings(longer, start, count) == after_strings(text, start, count)
  claim every k in 0..count {
    after_string(text, after_strings(text, start, k)) <= text.size
      and after_string(longer, after_strings(longer, start, k)) <= text.size
      and string_in(longer, after_strings(longer, start, k))
        == string_in(text, after_strings(text, start, k))
  }

  if count > 0 {
    strings_stay(text, longer, start, count - 1)
    string_stays(text, longer, after_strings(text, start, count - 1))
  }
}

pub proof fn all_strings_stay(text: [u8], longer: [u8]) {
  require text.is_prefix_of(longer)
  claim every at: Size {
    if after_string(text, at) <= text.size {
      string_in(longer, at) == string_in(text, at)
        and after_string(longer, at) == after_string(text, at)
    }
  } by {
    string_stays(text, longer, at)
  }
}

proof fn number_moves(before: [u8], text: [u8], at: Int) {
  require after_number(text, at) <= text.size
  decreases max(text.size - at, 0)
  claim number_in(before + text, before.size + at) == number_in(text, at)
  claim after_number(before + text, before.size + at) == before.size + after_number(text, at)

  if text[at] >= more_digits { number_moves(before, text, at + 1) }
}

// Strings read the same when they're copied to the end of another text.
pub proof fn strings_move(before: [u8], text: [u8], count: Int) {
  require after_strings(text, 0, count) <= text.size
  decreases max(count, 0)
  claim after_strings(before + text, before.size, count)
    == before.size + after_strings(text, 0, count)
  claim every string: List<u8> {
    is_among(before + text, before.size, count, string) == is_among(text, 0, count, string)
  }

  if count > 0 {
    at = after_strings(text, 0, count - 1)
    strings_move(before, text, count - 1)
    number_moves(before, text, at)
  }
}
