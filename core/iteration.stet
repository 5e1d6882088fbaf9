// Finds which of a cycle's re-exports by name succeed. Each one that does gives its module a name,
// which can let others succeed, so this repeats until nothing changes.

part of solver

// The names that re-exports are waiting for, numbered from 1. Number 0 is `default`.
type Wanted {
  numbers: Map<Str, u32> = Map(),
  filter: List<u64>,  // A bit for each one's hash, since most names that are looked up aren't here.
  names: ProofOnly<List<List<u8>>>,  // By their numbers.
}
  claim @names.size == @numbers.size + 1 and @names[0] == "default" and @filter.size > 0
  claim every at, entry in @numbers.entry_list() {
    entry.value == at + 1
      and @names[at + 1] == entry.key
      and entry.key != "default"
      and is_marked(@filter, entry.key)
  }

fn Wanted.new(capacity: Size) -> Wanted {
  Wanted { filter: List.filled(max(capacity, 8), 0), names: proof_only(["default".bytes]) }
}

inline fn bit_of(name: Str, word_count: Size) -> (Int, u64) {
  claim result.1 != 0

  hash = hash_of(name)
  (Int(hash.mul_high(u64(word_count))), u64(1) << (hash % 64))
}

fn Wanted.add(edit self, name: Str) -> u32 {
  from name
  claim (old @names).is_prefix_of(@names) and result < @names.size and @names[result] == name
  claim (result == default_number) == (name == "default")

  if is_default(name) { return default_number }
  if @numbers.get(name) is some(number) { return number }
  (word, bit) = bit_of(name, @filter.size)
  number = u32(@numbers.size + 1)
  @filter[word] |= bit
  proof bit_is_set(old @filter, @filter, word, bit)
  @numbers[name] = number
  @names = proof_only(@names + [name.bytes])
  number
}

inline fn Wanted.number_of(self, name: Str) -> u32? {
  claim if result is some(number) { 0 < number < @names.size and @names[number] == name }
  claim every number in 1..@names.size { @names[number] != name or result == number }

  (word, bit) = bit_of(name, @filter.size)
  if @filter[word] & bit == 0 { none } else { @numbers.get(name) }
}

// A name's holder is a whole group, except that the holder of `default` is one member.
fn Wanted.fact_about(self, member: u32, name: Str, labels: [u32]) -> Fact? {
  claim stands_for(result, @names, labels, member, name)

  if is_default(name) { return Fact { name: default_number, holder: member } }
  Fact { name: try @number_of(name), holder: labels[member] }
}

// A member's re-export from another member, the `target`.
data Link { member: u32, target: u32, forward: Forward }

// Returns, for each member, the aliases of its re-exports from members that succeed.
fn Job.follow_forwards(self, groups: Components) -> List<List<Size>> {
  claim if @is_well_formed() and @are_star_groups(groups) {
    @exports_all(result) and @misses_no_forward(groups.labels, result)
  }

  (plain, open) = @split_forwards()
  if open.is_empty() { return plain }
  (wanted, rules) = @rules_for(open, groups.labels)
  network = Network {
    first: @first_facts(wanted, groups.labels, plain),
    rules,
    importers: @star_importers(groups),
  }

  spec before = plain
  fired = network.fired_rules()
  gained = with_fired(plain, open, fired)
  proof if @is_well_formed() and @are_star_groups(groups) {
    firing_finds_forwards(self, groups.labels, wanted.names, before, open, network, fired, gained)
  }

  gained
}

// Returns the aliases of the re-exports that plainly succeed, and the others that are from members.
fn Job.split_forwards(self) -> (List<List<Size>>, List<Link>) {
  claim result.0.size == @members.size and @exports_all(result.0) and @are_open(result.1)
  claim every at, member in @members {
    every forward in member.source.forwards { @is_filed(at, forward, result.0, result.1) }
  }

  var gained = List.filled(@members.size, List<Size>()), open = List<Link>()
  for at, member in @members {
    invariant gained.size == @members.size and @exports_all(gained) and @are_open(open)
    invariant every k in 0..at {
      every forward in @members[k].source.forwards { @is_filed(k, forward, gained, open) }
    }

    for done, forward in member.source.forwards {
      invariant gained.size == @members.size and @exports_all(gained) and @are_open(open)
      invariant every k in 0..at {
        every other in @members[k].source.forwards { @is_filed(k, other, gained, open) }
      }

      invariant every k in 0..done { @is_filed(at, member.source.forwards[k], gained, open) }

      :member(target) = member.inputs[forward.dependency] else continue
      if plainly_declares(@members[target].source.value, member.source.string(forward.name)) {
        proof said_is_exported(self, target, [], member.source.spelling(forward.name))
        proof forward_is_exported(self, at, forward, target)
        gained[at].push(forward.alias)
      } else {
        open.push(Link { member: u32(at), target, forward })
      }
    }
  }

  (gained, open)
}

fn plainly_declares(source: Source, name: Str) -> Bool {
  if is_default(name) { source.has_default } else { source.declared.is_listed(name) }
}

fn Job.rules_for(self, open: [Link], labels: [u32]) -> (Wanted, List<Rule>) {
  from self
  claim @are_rules(result.1, open, result.0.names, labels)

  var wanted = Wanted.new(open.size), rules = List<Rule>()
  for at, link in open {
    invariant rules.size == at
    invariant every k in 0..at { @is_need(rules[k].needs, open[k], wanted.names, labels) }

    name = wanted.add(@members[link.member].source.string(link.forward.name))
    holder = if name == default_number { link.target } else { labels[link.target] }
    rules.push(Rule { needs: Fact { name, holder }, gives: none })
  }

  for at, link in open {
    invariant every k in 0..at { @is_gift(rules[k].gives, open[k], wanted.names, labels) }

    alias = @members[link.member].source.string(link.forward.alias)
    rules[at].gives = wanted.fact_about(link.member, alias, labels)
  }

  (wanted, rules)
}

fn with_fired(take plain: List<List<Size>>, open: [Link], fired: [Bool]) -> List<List<Size>> {
  claim adds_fired(plain, open, fired, open.size, result)

  var gained = take plain
  for at, link in open {
    if fired[at] { gained[link.member].push(link.forward.alias) }
  }

  gained
}

// Returns where the wanted names enter the job, before any has passed from one group to another.
fn Job.first_facts(self, wanted: Wanted, labels: [u32], gained: [List<Size>]) -> List<Fact> {
  claim if @is_well_formed() {
    @are_first(result, wanted.names, labels, gained, @members.size)
  }

  var facts = List<Fact>(), in_sets = SetFacts {}
  for at in 0..@members.size {
    invariant if @is_well_formed() {
      @are_first(facts, wanted.names, labels, gained, at)
        and in_sets.agrees(@input_labels(), wanted.names, facts)
    }

    @add_said_facts(u32(at), wanted, labels, gained[at], edit facts)
    @add_starred_facts(u32(at), wanted, labels[at], edit in_sets, edit facts)
  }

  facts
}

// Adds facts for the wanted names that a member declares or re-exports by name. A re-export of a
// `default` that's declared has plainly succeeded, so nothing waits for that.
fn Job.add_said_facts(
  self,
  at: u32,
  wanted: Wanted,
  labels: [u32],
  gained: [Size],
  edit facts: List<Fact>,
) {
  claim at < @members.size and at < labels.size
  claim every fact: Fact {
    facts.has(fact)
      == ((old facts).has(fact) or @is_said_fact(at, gained, wanted.names, labels, fact))
  }

  member = @members[at]
  source = member.source
  wanted.add_facts(source.declared.text, 0, source.declared.count, labels[at], edit facts)
  spec declared = facts
  for done, alias in gained {
    invariant every fact: Fact {
      facts.has(fact)
        == (declared.has(fact)
          or (is_about(fact, wanted.names, labels, at)
            and spells(member, gained[..done], wanted.names[fact.name])))
    }

    if wanted.fact_about(at, source.string(alias), labels) is some(fact) { facts.push(fact) }
  }

  spec plain = facts
  for done, forward in source.forwards {
    invariant every fact: Fact {
      facts.has(fact)
        == (plain.has(fact)
          or (is_about(fact, wanted.names, labels, at) and any k in 0..done {
            @forwards(member, source.forwards[k], wanted.names[fact.name])
          }))
    }

    fact = wanted.fact_about(at, source.string(forward.alias), labels) else continue
    if @is_supplied(member, forward) { facts.push(fact) }
  }
}

// Adds facts for the wanted names that a member takes from settled modules by `export *`.
fn Job.add_starred_facts(
  self,
  at: u32,
  wanted: Wanted,
  holder: u32,
  edit in_sets: SetFacts,
  edit facts: List<Fact>,
) {
  spec is_usable =
    @is_well_formed() and (old in_sets).agrees(@input_labels(), wanted.names, old facts)
  claim if is_usable { in_sets.agrees(@input_labels(), wanted.names, facts) }
  claim if is_usable {
    every fact: Fact {
      facts.has(fact)
        == ((old facts).has(fact)
          or (is_held(fact, wanted.names, holder) and @is_starred(at, wanted.names[fact.name])))
    }
  }

  member = @members[at]
  for position, dependency in member.source.dependencies {
    invariant if is_usable { in_sets.agrees(@input_labels(), wanted.names, facts) }
    invariant if is_usable {
      every fact: Fact {
        facts.has(fact)
          == ((old facts).has(fact)
            or (is_held(fact, wanted.names, holder)
              and any k in 0..position { @stars(member, k, wanted.names[fact.name]) }))
      }
    }

    if not dependency.is_star { continue }
    match member.inputs[position] {
      :list(_, list) =>
        wanted.add_facts(@pages[list.page].value, list.start, list.count, holder, edit facts)
      :set(_, set) =>
        in_sets.add_facts(wanted, set, holder, edit facts, proof_only(@input_labels()))
      :member(_) => {}
    }
  }
}

// By a set's id, the wanted names that it has, and the groups that have been given them.
type SetFacts { numbers: Map<Int, List<u32>> = Map(), given: Set<(u32, Int)> = Set() }

fn SetFacts.add_facts(
  edit self,
  wanted: Wanted,
  set: NameSet,
  holder: u32,
  edit facts: List<Fact>,
  known: ProofOnly<List<Label>>,
) {
  spec is_usable = labels_agree(known)
    and is_listed(set, known)
    and (old self).agrees(known, wanted.names, old facts)
  claim if is_usable { @agrees(known, wanted.names, facts) }
  claim if is_usable {
    every fact: Fact {
      facts.has(fact)
        == ((old facts).has(fact)
          or (is_held(fact, wanted.names, holder) and set.names().has(wanted.names[fact.name])))
    }
  }

  prove set.lineage().has(Label { id: set.id, names: set.names() })
  if not @given.add((holder, set.id)) { return }
  if not @numbers.has(set.id) { @numbers[set.id] = wanted.numbers_in(set) }
  numbers = @numbers[set.id]
  prove if is_usable { are_numbers_in(numbers, wanted.names, set.names()) }
  for done, name in numbers {
    invariant every fact: Fact {
      facts.has(fact)
        == ((old facts).has(fact) or (fact.holder == holder and numbers[..done].has(fact.name)))
    }

    facts.push(Fact { name, holder })
  }
}

// Adds a fact for each wanted name among some packed ones.
fn Wanted.add_facts(self, text: Str, start: Int, count: Int, holder: u32, edit facts: List<Fact>) {
  claim every fact: Fact {
    facts.has(fact)
      == ((old facts).has(fact)
        or (is_held(fact, @names, holder) and is_among(text, start, count, @names[fact.name])))
  }

  var at = start
  for done in 0..count {
    invariant at == after_strings(text, start, done)

    if @number_of(next_string(text, edit at)) is some(name) { facts.push(Fact { name, holder }) }
  }
}

fn Wanted.numbers_in(self, set: NameSet) -> List<u32> {
  claim are_numbers_in(result, @names, set.names())

  var numbers = List<u32>()
  if set.total < 8 * @numbers.size {
    listed = set.list()
    for done, name in listed {
      invariant are_numbers_in(numbers, @names, listed[..done])

      if @number_of(name) is some(number) { numbers.push(number) }
    }
  } else {
    for done, entry in @numbers.entry_list() {
      invariant every number: u32 {
        numbers.has(number) == (0 < number <= done and set.names().has(@names[number]))
      }

      if set.has(entry.key) { numbers.push(entry.value) }
    }
  }

  numbers
}

// Returns, for each group, the other groups that `export *` from it.
fn Job.star_importers(self, groups: Components) -> List<List<u32>> {
  claim @are_importers(result, groups.labels, @members.size, 0)

  var importers = List.filled(groups.count, List<u32>())
  for at, member in @members {
    invariant @are_importers(importers, groups.labels, at, 0)

    for position, dependency in member.source.dependencies {
      invariant @are_importers(importers, groups.labels, at, position)

      if dependency.is_star
          and member.inputs[position] is :member(target)
          and groups.labels[target] != groups.labels[at] {
        importers[groups.labels[target]].push(groups.labels[at])
      }
    }
  }

  importers
}
