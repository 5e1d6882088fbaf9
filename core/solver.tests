const member_count = 5

type Place = u32 where it < member_count
type SmallName = u32 where it < 4  // One of the four is `default`.

type Line =
  | declare(Place, SmallName)
  | star(Place, Place)
  | forward(Place, Place, SmallName, SmallName)

// Solves the lines as one job, in which every member lists every member as a dependency.
fn solve_lines(lines: [Line]) -> List<List<Name>> {
  var sources = List.filled(member_count, Source {})
  for line in lines {
    match line {
      :declare(module, name) => sources[module].declared.push(name)
      :star(module, from) => sources[module].stars.push(from)
      :forward(module, from, name, alias) => {
        sources[module].forwards.push(Forward { dependency: from, name, alias })
      }
    }
  }

  inputs = List.filled_by(member_count, at => Input.member(u32(at)))
  solve(sources.map(source => Member { source: Frozen.of(source), inputs })).map(Answer.list)
}

// The plain version starts from nothing, and applies every line until none adds a name.
fn solve_plainly(lines: [Line]) -> List<List<Name>> {
  var exports = Set<(u32, u32)>()
  loop {
    size_before = exports.size
    for line in lines {
      match line {
        :declare(module, name) => exports.add((module, name))
        :star(module, from) => for name in [u32(1), 2, 3] {
          if exports.has((from, name)) { exports.add((module, name)) }
        }
        :forward(module, from, name, alias) => {
          if exports.has((from, name)) { exports.add((module, alias)) }
        }
      }
    }

    if exports.size == size_before { break }
  }

  List.filled_by(member_count, at => [u32(0), 1, 2, 3].filter(name => exports.has((u32(at), name))))
}

test "any job gets the plain version's sets" (lines: List<Line>) {
  expect solve_lines(lines) == solve_plainly(lines)
}

test "a cycle of stars shares every name but default" {
  answers = solve_lines([:star(0, 1), :star(1, 0), :declare(0, 0), :declare(0, 1), :declare(1, 2)])
  expect answers == [[0, 1, 2], [1, 2], [], [], []]
}

test "a name that only a cycle vouches for isn't exported" {
  expect solve_lines([:forward(0, 1, 1, 1), :forward(1, 0, 1, 1)]) == [[], [], [], [], []]
}

test "a name is renamed each time around a cycle" {
  answers = solve_lines([
    :forward(0, 2, 3, 0),
    :forward(0, 2, 2, 3),
    :forward(0, 2, 1, 2),
    :star(2, 1),
    :star(1, 0),
    :declare(0, 1),
  ])

  expect answers == [[0, 1, 2, 3], [1, 2, 3], [1, 2, 3], [], []]
}

test "a default that's gained in a cycle of stars stays with its module" {
  answers = solve_lines([
    :star(0, 1),
    :star(1, 0),
    :declare(0, 1),
    :forward(0, 1, 1, 0),
    :forward(2, 0, 0, 2),
    :forward(3, 1, 0, 3),
  ])

  expect answers == [[0, 1], [1], [2], [], []]
}

test "a module takes names from a settled one" {
  settled = solve([Member { source: Frozen.of(Source { declared: [0, 1] }), inputs: [] }])[0]
  source = Source {
    stars: [0],
    forwards: [
      Forward { dependency: 0, name: 0, alias: 2 },
      Forward { dependency: 0, name: 3, alias: 3 },
    ],
  }

  answers = solve([Member { source: Frozen.of(source), inputs: [:settled(settled)] }])
  expect answers[0].list() == [1, 2] and answers[0].size() == 2 and settled.size() == 2
}
