import random

// A set, and the names that it should have.
data Pair { set: NameSet, model: Set<Text> }

fn page_of(names: [Text]) -> Page {
  var text = "header"
  for name in names { add_string(edit text, name) }
  Frozen.of(text)
}

// Adds the union of some earlier sets, some names on a page and some loose names, and expects it to
// agree with a plain Set.
fn add_union(edit pairs: List<Pair>, earlier: [Int], paged: [Text], loose: [Text]) {
  pages = [page_of(paged)]
  var union = Union.new(0), model = Set.of(paged + loose)
  union.add_from_page(pages, 0, 6, paged.size)
  for name in loose { union.add(name) }
  var sets = List<read NameSet>()
  for at in earlier {
    sets.push(pairs[at].set)
    model.add_all(pairs[at].model)
  }

  set = union.finish(sets, pairs.size)
  expect set.total == model.size
  expect set.list() == model.keys().sorted()
  for name in model {
    expect set.has(name) and set.has("{name}1") == model.has("{name}1")
  }

  pairs.push(Pair { set, model })
}

fn numbered(first: Int, count: Size) -> List<Text> { List.filled_by(count, n => "n{first + n}") }

fn run_count(set: NameSet) -> Int {
  if set.base is some(base) { 1 + run_count(base) } else { 1 }
}

test "an empty set has nothing" {
  set = Union.new(0).finish([], 0)
  expect set.total == 0 and set.list().is_empty() and not set.has("")
}

test "a union of any names agrees with a Set" (lists: List<List<Text>>, loose: List<Text>) {
  var pairs = List<Pair>()
  for names in lists { add_union(edit pairs, [], names, []) }
  add_union(edit pairs, List.filled_by(pairs.size, at => at), [], loose)
}

test "unions of unions of all sizes agree with a Set" (seed: u32) {
  var rng = random.new(Int(seed)), pairs = List<Pair>()
  add_union(edit pairs, [], numbered(0, 150), [])
  for _ in 0..8 {
    earlier = List.filled_by(rng.below(4), _ => rng.below(pairs.size))
    paged = numbered(rng.below(300), rng.below(1 << rng.below(6)))
    add_union(edit pairs, earlier, paged, numbered(rng.below(300), rng.below(3)))
  }
}

test "a set is shared if nothing is added to it" {
  var pairs = List<Pair>()
  add_union(edit pairs, [], numbered(0, each(3, 100)), [])
  add_union(edit pairs, [0, 0], numbered(1, 2), ["n0"])
  expect pairs[1].set.id == 0
}

test "a chain of sets that each add a name has few runs, and lists each name few times" {
  var pairs = List<Pair>()
  add_union(edit pairs, [], [], [])
  for n in 0..300 { add_union(edit pairs, [n], [], numbered(n, 1)) }
  expect pairs.all(pair => run_count(pair.set) <= 3)
  expect pairs.sum(pair => pair.set.tags.size) <= 15 * 300
}

test "a set that's too large to scan is searched, and long names are kept" {
  var pairs = List<Pair>()
  add_union(edit pairs, [], numbered(0, 5000) + ["x".repeat(70_000), "y"], ["z".repeat(300)])
  add_union(edit pairs, [0], numbered(4990, 20), [])
}

test "large sets that overlap are merged as they're added" {
  var pairs = List<Pair>()
  for n in 0..12 { add_union(edit pairs, [], numbered(n, 200), []) }
  add_union(edit pairs, List.filled_by(12, n => n), [], [])

  var union = Union.new(0)
  for pair in pairs { union.add_run(pair.set.value) }
  expect union.sorted.sum(items => items.size) <= 2 * 211
}

test "names that only differ after a long way, or by zero bytes, are merged in order" {
  prefix = "p".repeat(each(0..20))
  names = List.filled_by(30, n => prefix + "\u{0}".repeat(n))
  var pairs = List<Pair>()
  add_union(edit pairs, [], names.filter(name => name.size % 2 == 0), [])
  add_union(edit pairs, [], [], names.filter(name => name.size % 3 == 0))
  add_union(edit pairs, [0, 1], [], names.filter(name => name.size % 5 == 0))
}
