// Why a flow fires exactly the rules whose needs are true, though it skips what nobody waits for.

part of spread

spec fn unfired(rules: [Rule], fired: [Bool], name: Int) -> Int {
  range_list(0, min(rules.size, fired.size))
    .count(k => rules[k].needs.name == name and not fired[k])
}

// Each list has only rules that need its fact, and has each once.
spec fn lists_rules(waiting: Map<Fact, List<Size>>, rules: [Rule], count: Int) -> Bool {
  count <= rules.size and every fact, list in waiting {
    every j in 0..list.size {
      list[j] < count and rules[list[j]].needs == fact and every i in 0..j { list[i] < list[j] }
    }
  }
}

spec fn Flow.counts_rules(self, network: Network) -> Bool {
  @fired.size == network.rules.size
    and every name, count in @waiting_counts { count == unfired(network.rules, @fired, name) }
}

spec fn Flow.keeps_books(self, network: Network) -> Bool {
  @counts_rules(network)
    and lists_rules(@waiting, network.rules, network.rules.size)
    and (every _, list in @waiting {
      every at in list { not @fired[at] }
    })
    and every at, rule in network.rules {
      @fired[at] or (@waiting.get(rule.needs) is some(list) and list.has(at))
    }
}

spec fn Flow.is_sound(self, network: Network) -> Bool {
  @fired.size == network.rules.size
    and (every fact in @news { network.is_true(fact) })
    and (every holder in @reached { network.is_true(Fact { name: @name, holder }) })
    and every at, rule in network.rules {
      not @fired[at]
        or (network.is_true(rule.needs)
          and (rule.gives is not some(_) or any fact in @news { rule.gives == fact }))
    }
}

spec fn Flow.is_moot(self, name: u32) -> Bool { @waiting_counts.get(name) == 0 }

// Whether a fact has been spread, is being spread or needn't be.
spec fn Flow.has_met(self, fact: Fact) -> Bool {
  @is_moot(fact.name) or @visited.has(fact) or (fact.name == @name and @reached.has(fact.holder))
}

spec fn Flow.is_thorough(self, network: Network) -> Bool {
  @next <= @news.size
    and @last_names.size == network.importers.size
    and @fired.size == network.rules.size
    and (every fact in network.first { @news.has(fact) })
    and (every at in 0..@next { @has_met(@news[at]) })
    and (every fact in @visited {
      fact.name == default_number
        or (fact.holder < network.importers.size
          and every holder in network.importers[fact.holder] {
            @has_met(Fact { name: fact.name, holder })
          })
    })
    and (every at, rule in network.rules { @fired[at] or not @visited.has(rule.needs) })
    and every holder in 0..min(@last_names.size, 1 << 32) {
      @last_names[holder] == default_number
        or @visited.has(Fact { name: @last_names[holder], holder: u32(holder) })
    }
}

spec fn Flow.is_valid(self, network: Network) -> Bool {
  @keeps_books(network) and @is_sound(network) and @is_thorough(network)
}

// What firing rules may change.
spec fn Flow.has_grown_from(self, before: Flow, network: Network) -> Bool {
  @next == before.next
    and @name == before.name
    and @reached == before.reached
    and @last_names == before.last_names
    and @visited == before.visited
    and before.news.is_prefix_of(@news)
    and @facts_to_come() <= before.facts_to_come()
    and @fired.size == before.fired.size
    and @fired.size == network.rules.size
    and (every at in 0..@fired.size { @fired[at] or not before.fired[at] })
    and @waiting_counts.size == before.waiting_counts.size
    and every name, count in @waiting_counts { count <= before.waiting_counts[name] }
}

spec fn Flow.facts_to_come(self) -> Int {
  @news.size - @next + @fired.count(is_fired => not is_fired)
}

spec fn Flow.holders_to_come(self) -> Int { @last_names.count(name => name != @name) }

spec fn Flow.is_further_than(self, before: Flow) -> Bool {
  @facts_to_come() < before.facts_to_come()
    or (@facts_to_come() == before.facts_to_come()
      and (@holders_to_come() < before.holders_to_come()
        or (@holders_to_come() == before.holders_to_come()
          and @reached.size < before.reached.size)))
}

proof fn firing_counts(rules: [Rule], fired: [Bool], at: Int, name: Int) {
  require fired.size == rules.size, 0 <= at < rules.size, not fired[at]
  claim unfired(rules, fired.with_item_at(at, true), name)
    == unfired(rules, fired, name) - Int(rules[at].needs.name == name)
}

pub proof fn first_is_true(network: Network, fact: Fact) {
  require network.first.has(fact)
  claim network.is_true(fact)
}

pub proof fn given_is_true(network: Network, at: Int) {
  require 0 <= at < network.rules.size, network.is_true(network.rules[at].needs)
  claim if network.rules[at].gives is some(fact) { network.is_true(fact) }

  if network.rules[at].gives is some(fact) {
    unfold network.is_true(network.rules[at].needs)
    prove every steps: Steps {
      if network.follows(network.rules[at].needs, steps.count) { network.is_true(fact) }
    } by {
      follows_is_true(network, fact, Steps { count: max(steps.count, 0) + 1 })
    }
  }
}

pub proof fn importer_is_true(network: Network, name: u32, holder: u32, importer: u32) {
  require name != default_number, network.is_true(Fact { name, holder })
  require holder < network.importers.size, network.importers[holder].has(importer)
  claim network.is_true(Fact { name, holder: importer })

  unfold network.is_true(Fact { name, holder })
  prove every steps: Steps {
    if network.follows(Fact { name, holder }, steps.count) {
      network.is_true(Fact { name, holder: importer })
    }
  } by {
    follows_is_true(
      network,
      Fact { name, holder: importer },
      Steps { count: max(steps.count, 0) + 1 },
    )
  }
}

proof fn follows_is_true(network: Network, fact: Fact, steps: Steps) {
  require network.follows(fact, steps.count)
  claim network.is_true(fact)
}

proof fn moot_has_fired(network: Network, flow: Flow, at: Int) {
  require flow.counts_rules(network), 0 <= at < network.rules.size
  claim if flow.is_moot(network.rules[at].needs.name) { flow.fired[at] }

  prove range_list(0, network.rules.size)[at] == at
}

proof fn all_that_follows_is_met(network: Network, flow: Flow, fact: Fact, steps: Int) {
  require flow.is_valid(network), flow.next == flow.news.size, flow.reached.is_empty()
  decreases max(steps, 0)
  claim if network.follows(fact, steps) { flow.has_met(fact) }

  if steps > 0 {
    prove every at, rule in network.rules {
      if rule.gives == fact and network.follows(rule.needs, steps - 1) { flow.has_met(fact) }
    } by {
      all_that_follows_is_met(network, flow, rule.needs, steps - 1)
    }

    prove every holder in 0..min(network.importers.size, 1 << 32) {
      if network.follows(Fact { name: fact.name, holder: u32(holder) }, steps - 1) {
        flow.has_met(Fact { name: fact.name, holder: u32(holder) })
      }
    } by {
      all_that_follows_is_met(
        network,
        flow,
        Fact { name: fact.name, holder: u32(holder) },
        steps - 1,
      )
    }
  }
}

proof fn nothing_is_missed(network: Network, flow: Flow, at: Int) {
  require flow.is_valid(network), flow.next == flow.news.size, flow.reached.is_empty()
  require 0 <= at < network.rules.size
  claim if network.is_true(network.rules[at].needs) { flow.fired[at] }

  moot_has_fired(network, flow, at)
  prove every steps: Steps {
    if network.follows(network.rules[at].needs, steps.count) { flow.fired[at] }
  } by {
    all_that_follows_is_met(network, flow, network.rules[at].needs, steps.count)
  }
}
