type Word = u8 where it < 4

const words: List<Text> = ["", "default", "a", "b"]

type Line = declare(Word) | star(Word) | forward(Word, Word, Word)

fn source_of(lines: [Line]) -> Source {
  var source = Source.new()
  for line in lines {
    match line {
      :declare(name) => source.declare(words[name])
      :star(path) => source.add_star(words[path])
      :forward(path, name, alias) => source.add_forward(words[path], words[name], words[alias])
    }
  }

  source
}

test "sources are the same just if they have the same lines" (lines: List<Line>, extra: Line) {
  source = source_of(lines)
  expect source.says_same_as(source_of(lines.reversed() + lines))
  longer = source_of([extra] + lines)
  expect source.says_same_as(longer) == lines.has(extra)
  expect longer.says_same_as(source) == lines.has(extra)
}

test "no two statements are taken for each other" {
  lines: List<Line> = [
    :declare(0),
    :declare(1),
    :declare(2),
    :star(2),
    :star(3),
    :forward(2, 2, 2),
    :forward(3, 2, 2),
    :forward(2, 3, 2),
    :forward(2, 2, 3),
  ]

  for one in lines {
    for other in lines {
      expect source_of([one]).says_same_as(source_of([other])) == (one == other)
    }
  }
}

test "repeats don't count in a list that's too long to have dropped them" {
  var once = Source.new(), twice = Source.new()
  for n in 0..100 { once.declare("n{n}") }
  for n in reverse 0..200 { twice.declare("n{n % 100}") }
  expect once.says_same_as(twice) and twice.declared.count == 200
  twice.declare("other")
  expect not once.says_same_as(twice)
}
