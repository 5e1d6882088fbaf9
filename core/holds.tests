type Few = u8 where it < 3
type Change = add(Few, Few) | release(Few)

test "holds agree with a plain Set, and leave nothing behind" (changes: List<Change>) {
  ids = List.filled_by(3, _ => Notify.new())
  var holds = Holds.new(), plain = Set<(Holder, Text)>()
  for change in changes {
    match change {
      :add(holder, path) => {
        holds.add(ids[holder], "{path}")
        plain.add((ids[holder], "{path}"))
      }
      :release(holder) => {
        holds.release(ids[holder])
        plain.retain(hold => hold.0 != ids[holder])
      }
    }

    for path in ["0", "1", "2"] {
      expected = plain.keys().filter(hold => hold.1 == path).map(hold => hold.0)
      expect Set.of(holds.holders_of(path)) == Set.of(expected)
      expect if holds.holder_of(path) is some(one) { expected.has(one) } else { expected == [] }
    }
  }

  for id in ids { holds.release(id) }
  expect holds == Holds.new()
}
