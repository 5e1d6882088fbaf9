type Few = u8 where it < 3
type Change = add(Few, Few) | remove(Few)

test "an index agrees with a plain Set, and leaves nothing behind" (changes: List<Change>) {
  ids = List.filled_by(3, _ => Notify.new())
  var index = PathIndex.new(), plain = Set<(Id, Text)>()
  for change in changes {
    match change {
      :add(at, path) => {
        index.add(ids[at], "{path}")
        plain.add((ids[at], "{path}"))
      }
      :remove(at) => {
        index.remove(ids[at])
        plain.retain(pair => pair.0 != ids[at])
      }
    }

    for path in ["0", "1", "2"] {
      expected = plain.keys().filter(pair => pair.1 == path).map(pair => pair.0)
      expect Set.of(index.all_under(path)) == Set.of(expected)
      expect if index.any_under(path) is some(one) { expected.has(one) } else { expected == [] }
    }
  }

  for id in ids { index.remove(id) }
  expect index == PathIndex.new()
}
