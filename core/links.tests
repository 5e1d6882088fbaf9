type Few = u32 where it < 3
type Change = add(Few, Few) | remove(Few, Few)

fn place(entry: u32) -> Place { Place { shard: 1, entry } }

test "links agree with a plain Set, and leave nothing behind" (changes: List<Change>) {
  var links = Links.new(), plain = Set<(u32, u32)>()
  for change in changes {
    match change {
      :add(hash, entry) => {
        links.add(hash, place(entry))
        plain.add((hash, entry))
      }
      :remove(hash, entry) => {
        links.remove(hash, place(entry))
        plain.swap_remove((hash, entry))
      }
    }

    for hash in [u32(0), 1, 2] {
      expected = plain.keys().filter(pair => pair.0 == hash).map(pair => place(pair.1))
      expect Set.of(links.dependents_of(hash)) == Set.of(expected)
    }
  }

  for pair in plain { links.remove(pair.0, place(pair.1)) }
  expect links == Links.new()
}

test "links are still found once there are many buckets, and those are used again" {
  var links = Links.new()
  for round in 0..20 {
    for n in 0..1000 { links.add(u32(7 * n + round), place(u32(n))) }
    for n in 0..1000 {
      expect links.dependents_of(u32(7 * n + round)) == [place(u32(n))]
    }

    for n in 0..1000 { links.remove(u32(7 * n + round), place(u32(n))) }
  }

  expect links.buckets.size == 128 and links.buckets.all(bucket => bucket.is_empty())
}
