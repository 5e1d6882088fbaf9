import random

fn expect_plain_order(names: [Text]) {
  order = sorted_distinct(names.map(name => name[..]))
  expect order.map(position => names[position]) == Set.of(names).keys().sorted()
}

test "any names are sorted as strings are" (names: List<Text>) { expect_plain_order(names) }

test "a name that ends isn't confused with one that goes on with zero bytes" {
  prefix = "p".repeat(each(0..20))
  expect_plain_order(List.filled_by(40, n => prefix + "\u{0}".repeat(n * 7 % 19)))
}

test "names with long ties and many repeats are sorted" (seed: u32, count: u8) {
  var rng = random.new(Int(seed))
  pieces: List<Text> = ["", "a", "b", "\u{0}", "é", "\u{10ffff}", "a long common part"]
  expect_plain_order(List.filled_by(3 * Int(count), _ => {
    List.filled_by(rng.below(5), _ => pieces[rng.below(pieces.size)]).join("")
  }))
}

test "very many names are sorted" {
  expect_plain_order(List.filled_by(20_000, n => "name {n * 7919 % 15_000} of many"))
}
