// Expects a table to number some batches of texts as a Set orders them.
fn expect_same_as_set(batches: [List<Text>]) {
  var table = TextTable.new(), model = Set<Text>(), batch = Batch.new()
  for texts in batches {
    batch.clear()
    for text in texts {
      expect table.number_of(text).map(Int) == model.position(text)
    }

    positions = texts.map(text => batch.add(text))
    numbers = table.add_all(batch)
    model.extend(texts)
    for at, text in texts { expect model.position(text) == Int(numbers[positions[at]]) }
  }

  expect table.size() == model.size
  for number, text in model.keys() {
    expect table.text_of(u32(number)) == text and table.number_of(text) == u32(number)
  }
}

test "a table agrees with a Set" (batches: List<List<Text>>) { expect_same_as_set(batches) }

test "repeated and empty texts get one number each" {
  expect_same_as_set([["", "", "é", "a", "é"], [], ["a", "a", "ab", ""]])
}

test "texts keep their numbers as the table grows" {
  expect_same_as_set(List.filled_by(30, k => List.filled_by(20 * k, n => "text {n * k}")))
}

test "two texts with the same hash stay apart" {
  expect hash_of("name 31331") == hash_of("name 61517")
  expect_same_as_set([["name 31331"], ["name 61517", "name 31331"]])
}
