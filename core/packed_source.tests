import ./sorted_set { Union }

type Word = u8 where it < 9

// Some begin alike, and "é" and "è" even share the first byte of a character.
const words: List<Text> = [
  "", "default", "a", "src/é", "src/è", "src/è/a", "a/long/folder/one", "a/long/folder/two", "src",
]

type Line = declare(Word) | star(Word) | forward(Word, Word, Word)

// Packs a source with no answer, and with one that has these names.
fn expect_round_trip(source: Source, path: Str, names: [Text]) {
  var scratch = "left from another module", union = Union.new(names.size)
  for name in names { union.add(name) }
  expect pack(source, path, none, edit scratch).unpack(path) == source
  expect pack(source, path, union.finish([], 0), edit scratch).unpack(path) == source
}

test "any statements come back as they were, in the same order" (
  lines: List<Line>,
  own: Word,
  answer: List<Word>,
) {
  var source = Source.new()
  for line in lines {
    match line {
      :declare(name) => source.declare(words[name])
      :star(path) => source.add_star(words[path])
      :forward(path, name, alias) => source.add_forward(words[path], words[name], words[alias])
    }
  }

  expect_round_trip(source, words[own], answer.map(name => words[name]))
}

test "any paths and names come back as they were packed" (
  own: Text,
  paths: List<Text>,
  names: List<Text>,
) {
  var source = Source.new()
  for name in names { source.declare(name) }
  for path in paths {
    source.add_star(own + path)
    for name in names { source.add_forward(path, name, path) }
  }

  expect_round_trip(source, own, names)
}

test "long lists of statements, with repeats, come back as they were packed" {
  var source = Source.new()
  for n in 0..5000 {
    source.declare("name{n % 100}")
    source.add_forward("{"folder/".repeat(20)}{n / 1000}", "name{n}", "name{n}")
  }

  expect_round_trip(source, "folder/".repeat(30), List.filled_by(each(2048, 2049), n => "name{n}"))
}
