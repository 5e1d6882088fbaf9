// Spreads names through a cycle until nothing changes. Names and their holders are only numbers
// here, so this knows nothing about modules.

part proofs/spread

// Says that a holder exports a name.
pub data Fact { name: u32, holder: u32 }

// This name doesn't pass from a holder to its importers.
pub const default_number: u32 = 0

// A re-export by name. It gives nothing if no rule needs the name that it adds.
pub data Rule { needs: Fact, gives: Fact? }

// `importers` has a list for each holder. No name's number is above the number of rules.
pub data Network { first: List<Fact>, rules: List<Rule>, importers: List<List<u32>> }

pub spec data Steps { count: Int }

// A fact is true if it comes from a first one in some number of steps. So one that only a cycle
// vouches for isn't.
pub spec fn Network.is_true(self, fact: Fact) -> Bool {
  opaque

  any steps: Steps { @follows(fact, steps.count) }
}

pub spec fn Network.follows(self, fact: Fact, steps: Int) -> Bool {
  decreases max(steps, 0)

  if steps <= 0 { return @first.has(fact) }
  (any rule in @rules { rule.gives == fact and @follows(rule.needs, steps - 1) })
    or any holder in 0..min(@importers.size, 1 << 32) {
      fact.name != default_number
        and @importers[holder].has(fact.holder)
        and @follows(Fact { name: fact.name, holder: u32(holder) }, steps - 1)
    }
}

// Returns, for each rule, whether the fact that it needs is true.
pub fn Network.fired_rules(self) -> List<Bool> {
  claim result.size == @rules.size
  claim every at, rule in @rules { result[at] == @is_true(rule.needs) }
  claim terminates

  var flow = Flow.new(self)
  while flow.next < flow.news.size or not flow.reached.is_empty() {
    decreases (flow.facts_to_come(), flow.holders_to_come(), flow.reached.size)

    flow.step(self)
  }

  prove every at, rule in @rules { flow.fired[at] == @is_true(rule.needs) } by {
    nothing_is_missed(self, flow, at)
  }

  flow.fired
}

// A holder remembers only the last name that passed through it, so facts are taken one by one, and
// each spreads as far as it can before the next.
type Flow {
  news: List<Fact>,
  next: Size = 0,  // The news before this has been taken.
  name: u32 = default_number,
  reached: List<u32> = [],  // The holders that `name` has reached, and has yet to pass through.
  last_names: List<u32>,
  waiting: Map<Fact, List<Size>> = Map(),  // The rules that haven't fired, by what they need.
  waiting_counts: List<Int>,  // For each name. One that no rule waits for isn't spread.
  fired: List<Bool>,
  visited: ProofOnly<List<Fact>> = proof_only([]),
}

fn Flow.new(network: Network) -> Flow {
  claim result.is_valid(network)

  var waiting = Map<Fact, List<Size>>(), waiting_counts = List.filled(network.rules.size + 1, 0)
  for at, rule in network.rules {
    invariant lists_rules(waiting, network.rules, at)
    invariant every k in 0..at {
      waiting.get(network.rules[k].needs) is some(list) and list.has(k)
    }

    invariant every name, count in waiting_counts {
      count == range_list(0, at).count(k => network.rules[k].needs.name == name)
    }

    waiting.get_or_insert(rule.needs, []).push(at)
    waiting_counts[rule.needs.name] += 1
  }

  var news = copy network.first
  news.sort_by_int(fact => Int(fact.name))
  prove every fact in news { network.is_true(fact) } by { first_is_true(network, fact) }
  Flow {
    news,
    last_names: List.filled(network.importers.size, default_number),
    waiting,
    waiting_counts,
    fired: List.filled(network.rules.size, false),
  }
}

inline fn Flow.step(edit self, network: Network) {
  proved require @is_valid(network), @next < @news.size or not @reached.is_empty()
  claim @is_valid(network) and @is_further_than(old self)

  holder = @reached.pop() else {
    @name = @news[@next].name
    @reached.push(@news[@next].holder)
    @next += 1
    return
  }

  if @waiting_counts[@name] == 0 { return }
  if @name != default_number {
    if replace(edit @last_names[holder], @name) == @name { return }
    @reached.extend(network.importers[holder])
    prove every importer in network.importers[holder] {
      network.is_true(Fact { name: @name, holder: importer })
    } by {
      importer_is_true(network, @name, holder, importer)
    }
  }

  fact = Fact { name: @name, holder }
  @fire_rules(network, fact)
  @visited = proof_only(@visited + [fact])
}

// Fires the rules that wait for a fact.
inline fn Flow.fire_rules(edit self, network: Network, fact: Fact) {
  proved require @keeps_books(network), @is_sound(network), network.is_true(fact)
  claim @keeps_books(network) and @is_sound(network) and @has_grown_from(old self, network)
  claim every at, rule in network.rules { rule.needs != fact or @fired[at] }

  ready = @waiting.swap_remove(fact) else []
  for done, at in ready {
    invariant @counts_rules(network) and @is_sound(network) and @has_grown_from(old self, network)
    invariant every k in 0..@fired.size { @fired[k] == ((old @fired)[k] or ready[..done].has(k)) }

    spec before = self
    @waiting_counts[fact.name] -= 1
    @fired[at] = true
    prove every name, count in @waiting_counts {
      count == unfired(network.rules, @fired, name)
    } by {
      firing_counts(network.rules, before.fired, at, name)
    }

    if network.rules[at].gives is some(given) {
      proof given_is_true(network, at)
      @news.push(given)
    }
  }
}
