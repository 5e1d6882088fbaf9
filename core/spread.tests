type Small = u32 where it < 4

// Starts from the first facts, and applies every rule and import until none adds one.
fn fire_plainly(network: Network) -> List<Bool> {
  var facts = Set.of(network.first)
  loop {
    before = copy facts
    for fact in before {
      for rule in network.rules {
        if rule.needs == fact and rule.gives is some(given) { facts.add(given) }
      }

      if fact.name == default_number { continue }
      for holder in network.importers[fact.holder] { facts.add(Fact { name: fact.name, holder }) }
    }

    if facts.size == before.size { return network.rules.map(rule => facts.has(rule.needs)) }
  }
}

fn fact_of(pair: [Small; 2]) -> Fact { Fact { name: pair[0], holder: pair[1] } }

test "any network fires the rules that a plain version does" (
  first: List<[Small; 2]>,
  rules: [([Small; 2], [Small; 2]?); 6],
  importers: [List<Small>; 4],
) {
  network = Network {
    first: first.map(fact_of),
    rules: rules.map(((needs, gives)) => Rule { needs: fact_of(needs), gives: gives.map(fact_of) }),
    importers: importers.map(list => list.map(holder => u32(holder))),
  }

  expect network.fired_rules() == fire_plainly(network)
}
