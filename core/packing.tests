test "numbers and strings are read back as they were written" (items: List<(Size, Text)>) {
  var text = "", at = 0
  for (number, string) in items {
    add_number(edit text, number)
    add_string(edit text, string)
  }

  for (number, string) in items {
    expect next_number(text, edit at) == number and next_string(text, edit at) == string
  }

  expect at == text.size
}

test "a string is found whatever its size" {
  strings = [0, 1, 63, 64, 4095, 4096].map(size => "x".repeat(size)) + ["é"]
  var text = "header"
  for string in strings { add_string(edit text, string) }
  for string in strings {
    expect string_at(text, try find_string(text, 6, strings.size, string)) == string
  }

  expect find_string(text, 6, strings.size, "y") is none
  expect find_string(text, 6, strings.size - 1, "é") is none
}

test "every byte counts toward a hash" {
  var hashes = Set<u64>()
  for size in 0..70 {
    expect hashes.add(hash_of(List.filled(size, u8(0))))
    for changed in 0..size {
      expect hashes.add(hash_of(List.filled_by(size, at => u8(Int(at == changed)))))
    }
  }
}
