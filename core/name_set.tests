fn of_names(names: [Name]) -> NameSet {
  var union = Union.new()
  for name in names { union.add(name) }
  union.finish()
}

// Expects the union of some sets and some loose names to agree with a plain Set.
fn expect_union(sets: [List<Name>], loose: [Name]) {
  var union = Union.new(), model = Set.of(loose)
  for names in sets {
    union.add_all(of_names(names))
    model.extend(names)
  }

  for name in loose { union.add(name) }
  set = union.finish()
  expect set.list() == model.keys().sorted()
  expect set.size == model.size
  for name in model {
    for near in [name, name +% 1, name -% 1, name +% 32, name -% 32] {
      expect set.has(near) == model.has(near)
    }
  }
}

test "an empty set has nothing" {
  set = of_names([])
  expect set.size == 0 and set.list().is_empty() and not set.has(0)
}

test "names at the ends of blocks and of the range are kept" {
  expect_union([[0, 31], [32, 63, 0xffff_ffff], []], [64, 0xffff_ffe0, 31])
}

test "a union of nearby names agrees with a Set" (sets: List<List<u8>>, loose: List<u8>) {
  expect_union(sets.map(names => names.map(u32)), loose.map(u32))
}

test "a union of scattered names agrees with a Set" (sets: List<List<Name>>, loose: List<Name>) {
  expect_union(sets, loose)
}

test "large sets that overlap are compacted as they're added" {
  stride = each(40, 4000)
  sets = List.filled_by(12, k => List.filled_by(1500, n => u32((n + 100 * k) * stride + k % 2)))
  expect_union(sets, [7])

  var union = Union.new()
  set = of_names(sets[0])
  for _ in 0..50 { union.add_all(set) }
  expect union.loose.size <= min_blocks_to_compact
}
