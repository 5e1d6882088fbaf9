const member_count = 5

type Position = u32 where it < member_count
type Name = u32 where it < 4

const spellings: List<Text> = ["default", "a", "b", "c"]

type Line =
  | declare(Position, Name)
  | star(Position, Position)
  | forward(Position, Position, Name, Name)

fn sources_of(lines: [Line]) -> List<Source> {
  var sources = List.filled(member_count, Source.new())
  for line in lines {
    match line {
      :declare(module, name) => sources[module].declare(spellings[name])
      :star(module, from) => sources[module].add_star("{from}")
      :forward(module, from, name, alias) => {
        sources[module].add_forward("{from}", spellings[name], spellings[alias])
      }
    }
  }

  sources
}

fn numbers_of(answer: Answer) -> List<u32> {
  var at = 0
  others = match answer.others {
    :list(list) => List.filled_by(list.count, _ => copy next_string(list.text, edit at))
    :set(set) => set.list()
  }

  numbers = others.map(name => u32(spellings.find(name) else panic("a name is spelled")))
  (if answer.has_default { [u32(0)] + numbers } else { numbers }).sorted()
}

// Solves the lines as one job.
fn solve_lines(lines: [Line]) -> List<List<u32>> {
  sources = sources_of(lines)
  members = List.filled_by(member_count, id => Member {
    id,
    source: Frozen.of(sources[id]),
    inputs: List.filled_by(sources[id].dependencies.size, at => {
      Input.member(u32(sources[id].path_of(at).to_int() else panic("a path is a number")))
    }),
  })

  Job { members, pages: [] }.solve().map(numbers_of)
}

// The plain version starts from nothing, and applies every line until none adds a name.
fn solve_plainly(lines: [Line]) -> List<List<u32>> {
  var exports = Set<(u32, u32)>()
  loop {
    size_before = exports.size
    for line in lines {
      match line {
        :declare(module, name) => exports.add((module, name))
        :star(module, from) => for name in [u32(1), 2, 3] {
          if exports.has((from, name)) { exports.add((module, name)) }
        }
        :forward(module, from, name, alias) => {
          if exports.has((from, name)) { exports.add((module, alias)) }
        }
      }
    }

    if exports.size == size_before { break }
  }

  List.filled_by(member_count, at => [u32(0), 1, 2, 3].filter(name => exports.has((u32(at), name))))
}

test "any job gets the plain version's sets" (lines: List<Line>) {
  expect solve_lines(lines) == solve_plainly(lines)
}

test "a cycle of stars shares every name but default" {
  answers = solve_lines([:star(0, 1), :star(1, 0), :declare(0, 0), :declare(0, 1), :declare(1, 2)])
  expect answers == [[0, 1, 2], [1, 2], [], [], []]
}

test "a name that only a cycle vouches for isn't exported" {
  expect solve_lines([:forward(0, 1, 1, 1), :forward(1, 0, 1, 1)]) == [[], [], [], [], []]
}

test "a name is renamed each time around a cycle" {
  answers = solve_lines([
    :forward(0, 2, 3, 0),
    :forward(0, 2, 2, 3),
    :forward(0, 2, 1, 2),
    :star(2, 1),
    :star(1, 0),
    :declare(0, 1),
  ])

  expect answers == [[0, 1, 2, 3], [1, 2, 3], [1, 2, 3], [], []]
}

test "a default that's gained in a cycle of stars stays with its module" {
  answers = solve_lines([
    :star(0, 1),
    :star(1, 0),
    :declare(0, 1),
    :forward(0, 1, 1, 0),
    :forward(2, 0, 0, 2),
    :forward(3, 1, 0, 3),
  ])

  expect answers == [[0, 1], [1], [2], [], []]
}

test "a module takes names from a settled one, which may be a list or a set" {
  var names = NameList.new(), union = Union.new(1), source = Source.new()
  names.add("a")
  union.add("a")
  source.add_star("settled")
  source.add_forward("settled", "default", "b")
  source.add_forward("settled", "c", "c")
  list = Input.list(true, StoredList { page: 0, start: 0, count: 1 })
  input = each(list, Input.set(true, union.finish([], 0)))
  members = [Member { id: 1, source: Frozen.of(source), inputs: [input] }]
  expect Job { members, pages: [Frozen.of(names.text)] }.solve().map(numbers_of) == [[1, 2]]
}
